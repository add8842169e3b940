stet 55 sha384:26ddffcae810c9e652173bd82c143449b901fbec22662ef3d37be99e9c436ea6b13803723d2f2c6d0cbd96cded67af8a

// All that this program may access. If its code needs more, stet check says what to add.
limits src/main.stet
  may listen on ($HOST or 127.0.0.1):($PORT or 8080)
  may read $BACKUP_SENT
  // `including` lets an operator link a subfolder to another disk, which they name in MORE_DATA.
  may edit ($DATA or data) including $MORE_DATA
  nobody may use saved_state.Tx.skip_proof

  // Whatever depends on a secret's text is closed to other modules, even if it's added later. A
  // limit can't be split over lines, so here is why each exception is safe:
  // - shown, placeholders and numbers_hidden_in tell only of the masked text.
  // - origins, text_count, clears_of and is_cleared give counts, and what's known of a secret
  //   besides its text.
  // - unmasked_secret gives a secret away, and secret_number and exposed_by could test a guess.
  //   Claims in src/main.stet say who may call them.
  // - add_secrets, add_text, replace_subject, clear and hide_again change what's masked. Claims in
  //   src/main.stet say who may call these too.
  only src/state may use src/threads.stet except Threads.shown, Threads.placeholders, Threads.origins, Threads.text_count, Threads.clears_of, Threads.is_cleared, Threads.numbers_hidden_in, Threads.unmasked_secret, Threads.secret_number, Threads.exposed_by, Threads.add_secrets, Threads.add_text, Threads.replace_subject, Threads.clear, Threads.hide_again

  only src/texts may use src/threads.Threads.add_text, src/threads.Threads.replace_subject
  only src/oldest_data may use src/threads.Threads.numbers_hidden_in
  only src/threads may use src/masking.stet except src/masking.placeholder
  only src/accounts may use members.set_role
  only src/privacy may use src/messages.add_message, src/renaming.rename_case, src/secrets.add_mark
