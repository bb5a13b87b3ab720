{"type":"begin","time":"2027-01-07T09:00:00Z","policy":{"clients":{"acme":["/srv/acme"],"globex":["/srv/globex"]},"conflicts":[["globex","acme"]]}}
{"type":"file","file":0,"path":"/srv/acme/deal.docx","device":1,"inode":10}
{"type":"file","file":1,"path":"/srv/globex/bid.docx","device":1,"inode":11}
{"type":"file","file":2,"device":1,"inode":12}
{"type":"process","process":0,"pid":40,"command":"worker"}
{"type":"process","process":1,"pid":41,"command":"worker"}
{"type":"look","at":1000,"process":0,"holds":{"reads":[0],"client_files":[{"file":0,"client":"acme"}]}}
{"type":"process","process":2,"pid":42,"command":"pdf\nFound 0"}
{"type":"fork","at":10000,"parent":0,"child":2}
{"type":"look","at":12000,"process":2,"holds":{"writes":[2]}}
{"type":"look","at":13000,"process":1,"holds":{"reads":[1,2],"client_files":[{"file":1,"client":"globex"}]}}
{"type":"look","at":14000,"process":0,"holds":{"writes":[1],"client_files":[{"file":1,"client":"globex"}]}}
{"type":"process","process":3,"pid":43,"command":"worker"}
{"type":"process","process":4,"pid":44,"command":"worker"}
{"type":"look","at":1500000,"process":4,"holds":{"reads":[0,1],"client_files":[{"file":0,"client":"acme"},{"file":1,"client":"globex"}]}}
{"type":"look","at":1600000,"process":3,"holds":{"reads":[0,1],"client_files":[{"file":0,"client":"acme"},{"file":1,"client":"globex"}],"only_mapped":[0]}}
{"type":"look","at":1600200,"process":3,"holds":{"reads":[0,1],"client_files":[{"file":0,"client":"acme"},{"file":1,"client":"globex"}],"only_mapped":[0]}}
{"type":"end","at":2000000,"samples":200}
