stet 55 sha384:26ddffcae810c9e652173bd82c143449b901fbec22662ef3d37be99e9c436ea6b13803723d2f2c6d0cbd96cded67af8a

// All that this program may access. If its code needs more, stet check says what to add.
limits src/main.stet
  may read $1

  // Machine's claims are about what it asks of its works, so no move may go around them.
  only src/works may use src/dispenser.Dispenser
  only src/works, src/paper may use src/paper.stet except src/paper.old_choice

foreign src/dispenser sandboxed
