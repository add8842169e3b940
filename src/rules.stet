// The rules that `State.rules` checks at every change, with a function for each table.
part of state

// Whether the change is made by the case's customer or its engineer.
fn is_writer(case: Case, tx: Tx) -> Bool { case.customer.id == tx.user_id or is_engineer(case, tx) }

fn is_engineer(case: Case, tx: Tx) -> Bool {
  tx.role >= staff_role and case.engineer is some(engineer) and engineer.id == tx.user_id
}

inline fn guard_cases(before: State, after: State, edit tx: Tx) {
  keeps_customer = after.cases.all_changes(before.cases, (_, was, now) => {
    now is some(case) and case.customer.id == (was?.customer.id else tx.user_id)
  })

  kept_keeps_customer =
    tx.keeps_rule("a case stays with the customer who opened it", keeps_customer)
  proved require kept_keeps_customer

  staff_assign = after.cases.all_changes(before.cases, (_, was, now) => {
    was?.engineer == now?.engineer or tx.role >= staff_role
  })

  kept_staff_assign = tx.keeps_rule("only staff choose a case's engineer", staff_assign)
  proved require kept_staff_assign

  engineer_hands_over = after.cases.all_changes(before.cases, (_, was, now) => {
    earlier = was else return true
    earlier.engineer == now?.engineer
      or (earlier.closed_at is none
        and (earlier.engineer is none or is_engineer(earlier, tx) or tx.role >= admin_role))
  })

  kept_engineer_hands_over = tx.keeps_rule(
    "only its engineer or an admin takes a case from its engineer, and only while it's open",
    engineer_hands_over,
  )
  proved require kept_engineer_hands_over

  shifts_end = after.cases.all_changes(before.cases, (_, was, now) => {
    earlier = was else return true
    now is some(case)
      and (case.shift > earlier.shift
        or (case.shift == earlier.shift and case.engineer == earlier.engineer))
  })

  kept_shifts_end = tx.keeps_rule("a change of engineer ends a shift, for good", shifts_end)
  proved require kept_shifts_end

  customer_invites = after.cases.all_changes(before.cases, (_, was, now) => {
    invited = was?.guests else []
    now is some(case)
      and (case.customer.id == tx.user_id or case.guests.all(guest => invited.has(guest)))
  })

  kept_customer_invites = tx.keeps_rule("only the customer invites a guest", customer_invites)
  proved require kept_customer_invites

  stays_closed = after.cases.all_changes(before.cases, (_, was, now) => {
    was?.closed_at is none or was?.closed_at == now?.closed_at
  })

  kept_stays_closed = tx.keeps_rule("a closed case stays closed", stays_closed)
  proved require kept_stays_closed

  writer_closes = after.cases.all_changes(before.cases, (_, was, now) => {
    earlier = was else return true
    earlier.closed_at == now?.closed_at or is_writer(earlier, tx)
  })

  kept_writer_closes = tx.keeps_rule("only its customer or engineer closes a case", writer_closes)
  proved require kept_writer_closes
}

inline fn guard_messages(before: State, after: State, edit tx: Tx) {
  writer_posts = after.messages.all_changes(before.messages, ((case_id, _), _, now) => {
    now?.author.id == tx.user_id
      and after.cases.get(case_id) is some(case)
      and case.closed_at is none
      and is_writer(case, tx)
  })

  kept_writer_posts = tx.keeps_rule(
    "only an open case's customer or engineer adds a message, in their own name",
    writer_posts,
  )
  proved require kept_writer_posts

  messages_are_final = after.messages.all_old_rows(before.messages, _ => false)
  kept_messages_are_final =
    tx.keeps_rule("a message is never changed or removed", messages_are_final)
  proved require kept_messages_are_final
}

inline fn guard_renames(before: State, after: State, edit tx: Tx) {
  writer_renames = after.renames.all_changes(before.renames, ((case_id, _), was, now) => {
    was is none
      and now?.id == tx.user_id
      and before.cases.get(case_id) is some(case)
      and case.closed_at is none
      and is_writer(case, tx)
  })

  kept_writer_renames = tx.keeps_rule(
    "only an open case's customer or engineer renames it, in their own name and for good",
    writer_renames,
  )
  proved require kept_writer_renames

  renames_are_listed = after.threads.only_adds_versions(before.threads, (case_id, version) => {
    after.renames.has((case_id, version)) and not before.renames.has((case_id, version))
  })

  kept_renames_are_listed =
    tx.keeps_rule("a subject is replaced only by a rename, and is then kept", renames_are_listed)
  proved require kept_renames_are_listed
}

inline fn guard_reveals(before: State, after: State, edit tx: Tx) {
  writer_reveals = after.reveals.all_changes(before.reveals, ((case_id, _), _, now) => {
    now is some(row)
      and row.by.id == tx.user_id
      and before.cases.get(case_id) is some(case)
      and if case.customer.id == tx.user_id {
        before.is_open_to_customer(case_id, row.secret)
      } else {
        case.closed_at is none and is_engineer(case, tx)
      }
  })

  kept_writer_reveals = tx.keeps_rule(
    "only an open case's engineer, or a customer it's open to, reveals a secret, in their own name",
    writer_reveals,
  )
  proved require kept_writer_reveals

  reveals_are_final = after.reveals.all_old_rows(before.reveals, _ => false)
  kept_reveals_are_final = tx.keeps_rule("a reveal is never changed or removed", reveals_are_final)
  proved require kept_reveals_are_final
}

inline fn guard_secrets(before: State, after: State, edit tx: Tx) {
  writer_adds_secrets = after.threads.only_changes_secrets_of(before.threads, case_id => {
    after.cases.get(case_id) is some(case) and is_writer(case, tx)
  })

  kept_writer_adds_secrets =
    tx.keeps_rule("only its customer or engineer adds to a case's secrets", writer_adds_secrets)
  proved require kept_writer_adds_secrets

  secrets_are_final = after.threads.keeps_secrets_of(before.threads)
  kept_secrets_are_final =
    tx.keeps_rule("a secret stays on its case's list, and keeps its number", secrets_are_final)
  proved require kept_secrets_are_final
}

inline fn guard_repeat_markers(before: State, after: State, edit tx: Tx) {
  markers_are_final = after.repeat_markers.all_changes(before.repeat_markers, (_, was, now) => {
    now is some(names) and names.starts_with(was else [])
  })

  kept_markers_are_final =
    tx.keeps_rule("whoever marked a secret again stays on its entry", markers_are_final)
  proved require kept_markers_are_final

  marks_hide_again = after.repeat_markers.all_changes(
    before.repeat_markers,
    ((case_id, number), _, _) => { not after.threads.is_cleared(case_id, number) },
  )

  kept_marks_hide_again = tx.keeps_rule("a mark hides a cleared secret again", marks_hide_again)
  proved require kept_marks_hide_again
}

inline fn guard_shares(before: State, after: State, edit tx: Tx) {
  engineer_shares = after.shares.all_changes(before.shares, ((case_id, _), was, now) => {
    was is none
      and now?.id == tx.user_id
      and before.cases.get(case_id) is some(case)
      and is_engineer(case, tx)
  })

  kept_engineer_shares = tx.keeps_rule(
    "only a case's engineer shares its secrets, in their own name and for good",
    engineer_shares,
  )
  proved require kept_engineer_shares
}

inline fn guard_clears(before: State, after: State, edit tx: Tx) {
  customer_clears = after.threads.only_clears(before.threads, (case_id, number) => {
    before.cases.get(case_id)?.customer.id == tx.user_id
      and before.is_open_to_customer(case_id, number)
      and not after.is_marked(case_id, number)
  })

  kept_customer_clears = tx.keeps_rule(
    "only the customer clears a secret, and only one that's open to them and was never marked",
    customer_clears,
  )
  proved require kept_customer_clears
}
