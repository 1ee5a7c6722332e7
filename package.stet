stet 55 sha384:26ddffcae810c9e652173bd82c143449b901fbec22662ef3d37be99e9c436ea6b13803723d2f2c6d0cbd96cded67af8a

// The only program that's started is the pager, which is whatever the user's PAGER names.
// /dev/stdout is only looked at, to tell a pipe from a file.
limits src/main.stet
  may read /dev/stdout
  may run anything
  only src/dialog may use programs
