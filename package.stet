stet 55 sha384:26ddffcae810c9e652173bd82c143449b901fbec22662ef3d37be99e9c436ea6b13803723d2f2c6d0cbd96cded67af8a

// The search path can name any folder and any tool, and a stand-in is told where its log is.
limits src/main.stet
  may read anything
  may edit anything
  may run anything
  only src/launch may use exec.any_program
  only src/launch, src/supervisor may use programs
  only src/call_log, src/inventory, src/session, src/wrapper may use files except files.read
