stet 55 sha384:26ddffcae810c9e652173bd82c143449b901fbec22662ef3d37be99e9c436ea6b13803723d2f2c6d0cbd96cded67af8a

// All that this program may access. If its code needs more, stet check says what to add.
limits src/main.stet
  // The reader may be anywhere on the PATH, and its #! line may name any interpreter.
  may read anything
  may edit args
  may run $--reader *
  only src/reader may use programs
  only src/reader may use exec.any_program
  only src/first_line may use system.any_path
