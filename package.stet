stet 55 sha384:26ddffcae810c9e652173bd82c143449b901fbec22662ef3d37be99e9c436ea6b13803723d2f2c6d0cbd96cded67af8a

// The rules use no ports, and can't import the engine or the command.
folder src/rules restricted

// The engine keeps the files, and can't import the command.
folder src/engine trusted

// The command reads arguments and words the output.
folder src/command trusted

// All that this program may access.
limits src/main.stet
  may edit $--data, data
  only src/engine/ may use files

// These tests write long logs themselves, and run the built program on them.
limits test/large.stet
  may edit data
  may run $PROGRAM *
  only test/logs, src/engine/ may use files

limits test/absences.stet
  may edit data
  may run $PROGRAM *
  only test/absences, test/logs, src/engine/ may use files
