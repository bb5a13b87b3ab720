stet 55 sha384:26ddffcae810c9e652173bd82c143449b901fbec22662ef3d37be99e9c436ea6b13803723d2f2c6d0cbd96cded67af8a

// A worker's descriptors can lead to any file, so reading can't be narrowed to a list.
//
// Keep it from editing files. In a program that can, the runtime follows each link in several steps,
// and denies a descriptor in /proc that a worker closes and opens again between them.
limits src/main.stet
  may read anything
