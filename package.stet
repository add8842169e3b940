stet 55 sha384:26ddffcae810c9e652173bd82c143449b901fbec22662ef3d37be99e9c436ea6b13803723d2f2c6d0cbd96cded67af8a

// All that this program may access. If its code needs more, stet check says what to add.
limits src/main.stet
  may listen on ($HOST or 127.0.0.1):($PORT or 8080)
  may read $BACKUP_SENT
  // `including` lets an operator link a subfolder to another disk, which they name in MORE_DATA.
  may edit ($DATA or data) including $MORE_DATA
  nobody may use saved_state.Tx.skip_proof

  // Whatever depends on a secret's text is closed to other modules, even if it's added later. The
  // first seven exceptions give only the masked text, and what's known of a secret besides its text.
  // Claims in src/main.stet say who may call the other eight.
  only src/state may use src/threads.stet except src/threads.Threads.shown, src/threads.Threads.placeholders, src/threads.Threads.numbers_hidden_in, src/threads.Threads.origins, src/threads.Threads.text_count, src/threads.Threads.clears_of, src/threads.Threads.is_cleared, src/threads.Threads.unmasked_secret, src/threads.Threads.secret_number, src/threads.Threads.add_secrets, src/threads.Threads.add_text, src/threads.Threads.replace_subject, src/threads.Threads.exposed_by, src/threads.Threads.clear, src/threads.Threads.hide_again
  only src/oldest_data may use src/threads.Threads.numbers_hidden_in
  only src/threads may use src/masking.stet except src/masking.placeholder
  only src/accounts may use members.set_role
  only src/privacy may use src/messages.add_message, src/renaming.rename_case, src/secrets.add_mark
