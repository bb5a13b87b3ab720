Possible exposure 1: pid 43 (worker) held files of acme and globex at once
  acme:
    +1.600000s  line 16  pid 43 (worker) had /srv/acme/deal.docx mapped
  globex:
    +1.600000s  line 16  pid 43 (worker) had /srv/globex/bid.docx open
  both:
    +1.600200s  line 17  it still held the two files

Possible exposure 2: pid 44 (worker) held files of acme and globex, either at once or in quick turn
  acme:
    +1.500000s  line 15  pid 44 (worker) had /srv/acme/deal.docx open
  globex:
    +1.500000s  line 15  pid 44 (worker) had /srv/globex/bid.docx open

Possible exposure 3: pid 40 (worker) held files of acme and globex in turn
  acme:
    +0.001000s  line 7  pid 40 (worker) had /srv/acme/deal.docx open
  globex:
    +0.014000s  line 12  pid 40 (worker) had /srv/globex/bid.docx open

Possible exposure 4: material of acme and globex could have been carried to pid 41 (worker)
  acme:
    +0.001000s  line 7  pid 40 (worker) had /srv/acme/deal.docx open
    +0.010000s  line 9  pid 40 (worker) had started pid 42 (pdf�Found 0)
    +0.012000s  line 10  pid 42 (pdf�Found 0) could write an unnamed file (device 1, inode 12)
    +0.013000s  line 11  pid 41 (worker) could read an unnamed file (device 1, inode 12)
  globex:
    +0.013000s  line 11  pid 41 (worker) had /srv/globex/bid.docx open

Possible exposure 5: material of acme and globex could have met in /srv/globex/bid.docx
  acme:
    +0.001000s  line 7  pid 40 (worker) had /srv/acme/deal.docx open
    +0.014000s  line 12  pid 40 (worker) could write /srv/globex/bid.docx
  globex:
    +0.013000s  line 11  /srv/globex/bid.docx was held, and is one of globex's files

Watched 5 processes from 2027-01-07T09:00:00.000Z, for 2.000000s, in 200 samples.
Found 5 possible exposures. A chain shows how material could have passed, and not that it did.
