stet 55 sha384:26ddffcae810c9e652173bd82c143449b901fbec22662ef3d37be99e9c436ea6b13803723d2f2c6d0cbd96cded67af8a

// All that this program may access. If its code needs more, stet check says what to add.
limits src/main.stet
  may listen on $--listen
  may read $BACKUP_SENT, $--members
  may edit $--data, data

  // This gets a guess out of its seal, and contest.stet only asks for the sender's.
  only src/contest may use src/guesses.Guesses.held_by

  // These unseal every guess. Elsewhere, they could be given the peak of a made-up pillow.
  only src/contest may use src/guesses.Guesses.rank
  only src/contest may use src/guesses.Guesses.middle
