// The stored data, and the rules that every change to it follows.
import server/saved_state { Tx }
import server/store
import ./threads { Threads }

// Everyone joins at role 0, and a higher role includes the lower ones.
pub const staff_role = 1
pub const admin_role = 2

// A member's name never changes, so rows keep it beside the id.
pub data Person { id: Text, name: Text }

// `size` counts the bytes of the messages and of every subject that it has had. `shift` goes up
// whenever the engineer is replaced or leaves the staff.
pub data Case {
  customer: Person,
  engineer: Person? = none,
  guests: List<Person> = [],
  opened_at: Moment,
  active_at: Moment,            // the time of its last message, or of its close
  revealed_at: Moment? = none,  // the time of its last reveal
  closed_at: Moment? = none,
  size: Size = 0,
  shift: Int = 0,
}

// The reader under whom every case is indexed. No member has this id.
pub const all_staff = ""

// The reader under whom `activity` has a member's own cases, as they see them while on the staff.
pub fn on_staff(member_id: Str) -> Text { "staff:{member_id}" }

// `activity` is by reader and time. A reveal counts only for those who may list it, and that leaves
// out an engineer who has left the staff.
pub data CaseIndexes {
  customer: store.Index<Text>,
  reader: store.Index<Text>,
  activity: store.Index<(Text, Moment)>,
}

pub CaseIndexes is store.Indexes<Text, Case> {
  fn add_keys(edit self, _id: Text, case: Case) {
    @customer.add(case.customer.id)
    var readers: List<Text> = [all_staff, case.customer.id]
    if case.engineer is some(engineer) { readers.push(engineer.id) }
    for guest in case.guests { readers.push_unique(guest.id) }
    with_reveals = max(case.active_at, case.revealed_at else case.active_at)
    for reader in readers {
      @reader.add(reader)
      at = if reader == case.customer.id { with_reveals } else { case.active_at }
      @activity.add((reader, at))
      if reader == all_staff { continue }
      @activity.add((on_staff(reader), if case.engineer?.id == reader { with_reveals } else { at }))
    }
  }
}

// Its text is in `State.threads`, under the same key. `quote` is the number of an earlier message.
pub data Message { author: Person, sent_at: Moment, quote: Int? }

// `secret` is the secret's number. An engineer's reveal works only in the case's `shift` that it
// was made in.
pub data Reveal { secret: Int, by: Person, revealed_at: Moment, shift: Int = 0 }
pub Reveal is store.Row { by as "engineer" }

pub type State {
  pub cases: store.Table<Text, Case, store.InMemory, CaseIndexes> = store.Table(),
  pub messages: store.Table<(Text, Int), Message> = store.Table(),  // by case and number, from 1
  pub reveals: store.Table<(Text, Int), Reveal> = store.Table(),    // likewise
  pub threads: Threads = Threads(),

  // The names of those who marked a text that was secret already, by case and secret's number.
  pub repeat_markers: store.Table<(Text, Int), List<Text>> = store.Table(),

  // The engineer who first shared a secret with the customer, likewise.
  pub shares: store.Table<(Text, Int), Person> = store.Table(),

  // Who wrote each subject after the first, by case and version.
  pub renames: store.Table<(Text, Int), Person> = store.Table(),
}

pub State is store.Tables

pub fn State.update_case(edit self, id: Str, change: fn(edit Case)) {
  if not @cases.update(id, change) { panic("cases are never removed") }
}

// Whether the customer added the secret with this number, or an engineer has shared it.
pub fn State.is_open_to_customer(self, case_id: Str, number: Int) -> Bool {
  case = @cases.get(case_id) else return false
  origins = @threads.origins(case_id)
  1 <= number <= origins.size
    and (origins[number - 1].added_by == case.customer.name or @shares.has((case_id, number)))
}

// Whether anyone has marked the secret with this number, first or again.
pub fn State.is_marked(self, case_id: Str, number: Int) -> Bool {
  origins = @threads.origins(case_id)
  @repeat_markers.has((case_id, number))
    or (1 <= number <= origins.size and origins[number - 1].kind is :marked)
}

// Whether the change is made by the case's customer or its engineer.
fn is_writer(case: Case, tx: Tx) -> Bool { case.customer.id == tx.user_id or is_engineer(case, tx) }

fn is_engineer(case: Case, tx: Tx) -> Bool {
  tx.role >= staff_role and case.engineer is some(engineer) and engineer.id == tx.user_id
}

// Nothing that anyone has marked is cleared, so `is_masked` covers it.
spec fn State.hides_marks(self) -> Bool {
  every case_id: Text, number: Int {
    if @threads.is_cleared(case_id, number) {
      @repeat_markers.row((case_id, number)) is none
        and @threads.all_origins(case_id).get(number - 1)?.kind is not some(:marked)
    }
  }
}

pub proof fn new_state_is_valid() {
  claim State {}.threads.is_masked() and State {}.threads.has_no_repeats()
  claim State {}.hides_marks()
}

pub const database = saved_state.Database<State>.new()

pub State is saved_state.Stored {
  keeps_members = true

  // This runs after every change, whichever route made it. If a rule is broken, nothing is saved.
  fn rules(before: State, after: State, edit tx: Tx) {
    State { cases, messages, reveals, threads, repeat_markers, shares, renames } = after

    keeps_customer = cases.all_changes(before.cases, (_, was, now) => {
      now is some(case) and case.customer.id == (was?.customer.id else tx.user_id)
    })

    kept_keeps_customer =
      tx.keeps_rule("a case stays with the customer who opened it", keeps_customer)
    proved require kept_keeps_customer

    staff_assign = cases.all_changes(before.cases, (_, was, now) => {
      was?.engineer == now?.engineer or tx.role >= staff_role
    })

    kept_staff_assign = tx.keeps_rule("only staff choose a case's engineer", staff_assign)
    proved require kept_staff_assign

    engineer_hands_over = cases.all_changes(before.cases, (_, was, now) => {
      earlier = was else return true
      earlier.engineer == now?.engineer
        or (earlier.closed_at is none
          and (earlier.engineer is none or is_engineer(earlier, tx) or tx.role >= admin_role))
    })

    kept_engineer_hands_over = tx.keeps_rule(
      "only its engineer or an admin takes a case from its engineer, and only while it's open",
      engineer_hands_over,
    )
    proved require kept_engineer_hands_over

    shifts_end = cases.all_changes(before.cases, (_, was, now) => {
      earlier = was else return true
      now is some(case)
        and (case.shift > earlier.shift
          or (case.shift == earlier.shift and case.engineer == earlier.engineer))
    })

    kept_shifts_end = tx.keeps_rule("a change of engineer ends a shift, for good", shifts_end)
    proved require kept_shifts_end

    customer_invites = cases.all_changes(before.cases, (_, was, now) => {
      invited = was?.guests else []
      now is some(case)
        and (case.customer.id == tx.user_id or case.guests.all(guest => invited.has(guest)))
    })

    kept_customer_invites = tx.keeps_rule("only the customer invites a guest", customer_invites)
    proved require kept_customer_invites

    stays_closed = cases.all_changes(before.cases, (_, was, now) => {
      was?.closed_at is none or was?.closed_at == now?.closed_at
    })

    kept_stays_closed = tx.keeps_rule("a closed case stays closed", stays_closed)
    proved require kept_stays_closed

    writer_closes = cases.all_changes(before.cases, (_, was, now) => {
      earlier = was else return true
      earlier.closed_at == now?.closed_at or is_writer(earlier, tx)
    })

    kept_writer_closes = tx.keeps_rule("only its customer or engineer closes a case", writer_closes)
    proved require kept_writer_closes

    writer_posts = messages.all_changes(before.messages, ((case_id, _), _, now) => {
      now?.author.id == tx.user_id
        and cases.get(case_id) is some(case)
        and case.closed_at is none
        and is_writer(case, tx)
    })

    kept_writer_posts = tx.keeps_rule(
      "only an open case's customer or engineer adds a message, in their own name",
      writer_posts,
    )
    proved require kept_writer_posts

    writer_renames = renames.all_changes(before.renames, ((case_id, _), was, now) => {
      was is none
        and now?.id == tx.user_id
        and before.cases.get(case_id) is some(case)
        and case.closed_at is none
        and is_writer(case, tx)
    })

    kept_writer_renames = tx.keeps_rule(
      "only an open case's customer or engineer renames it, in their own name and for good",
      writer_renames,
    )
    proved require kept_writer_renames

    renames_are_listed = threads.only_adds_versions(before.threads, (case_id, version) => {
      renames.has((case_id, version)) and not before.renames.has((case_id, version))
    })

    kept_renames_are_listed =
      tx.keeps_rule("a subject is replaced only by a rename, and is then kept", renames_are_listed)
    proved require kept_renames_are_listed

    writer_adds_secrets = threads.only_changes_secrets_of(before.threads, case_id => {
      cases.get(case_id) is some(case) and is_writer(case, tx)
    })

    kept_writer_adds_secrets =
      tx.keeps_rule("only its customer or engineer adds to a case's secrets", writer_adds_secrets)
    proved require kept_writer_adds_secrets

    messages_are_final = messages.all_old_rows(before.messages, _ => false)
    kept_messages_are_final =
      tx.keeps_rule("a message is never changed or removed", messages_are_final)
    proved require kept_messages_are_final

    reveals_are_final = reveals.all_old_rows(before.reveals, _ => false)
    kept_reveals_are_final =
      tx.keeps_rule("a reveal is never changed or removed", reveals_are_final)
    proved require kept_reveals_are_final

    writer_reveals = reveals.all_changes(before.reveals, ((case_id, _), _, now) => {
      now is some(row)
        and row.by.id == tx.user_id
        and before.cases.get(case_id) is some(case)
        and if case.customer.id == tx.user_id {
          before.is_open_to_customer(case_id, row.secret)
        } else {
          case.closed_at is none and is_engineer(case, tx)
        }
    })

    kept_writer_reveals = tx.keeps_rule(
      "only an open case's engineer, or a customer it's open to, reveals a secret, in their own name",
      writer_reveals,
    )
    proved require kept_writer_reveals

    secrets_are_final = threads.keeps_secrets_of(before.threads)
    kept_secrets_are_final =
      tx.keeps_rule("a secret stays on its case's list, and keeps its number", secrets_are_final)
    proved require kept_secrets_are_final

    markers_are_final = repeat_markers.all_changes(before.repeat_markers, (_, was, now) => {
      now is some(names) and names.starts_with(was else [])
    })

    kept_markers_are_final =
      tx.keeps_rule("whoever marked a secret again stays on its entry", markers_are_final)
    proved require kept_markers_are_final

    engineer_shares = shares.all_changes(before.shares, ((case_id, _), was, now) => {
      was is none
        and now?.id == tx.user_id
        and before.cases.get(case_id) is some(case)
        and is_engineer(case, tx)
    })

    kept_engineer_shares = tx.keeps_rule(
      "only a case's engineer shares its secrets, in their own name and for good",
      engineer_shares,
    )
    proved require kept_engineer_shares

    customer_clears = threads.only_clears(before.threads, (case_id, number) => {
      before.cases.get(case_id)?.customer.id == tx.user_id
        and before.is_open_to_customer(case_id, number)
        and not after.is_marked(case_id, number)
    })

    kept_customer_clears = tx.keeps_rule(
      "only the customer clears a secret, and only one that's open to them and was never marked",
      customer_clears,
    )
    proved require kept_customer_clears

    marks_hide_again = repeat_markers.all_changes(
      before.repeat_markers,
      ((case_id, number), _, _) => { not threads.is_cleared(case_id, number) },
    )

    kept_marks_hide_again = tx.keeps_rule("a mark hides a cleared secret again", marks_hide_again)
    proved require kept_marks_hide_again

    // These are proved of every route, since checking them would read the whole thread each time.
    if not tx.skips_proof {
      proved require if before.threads.is_masked() { threads.is_masked() }
      proved require if before.threads.has_no_repeats() { threads.has_no_repeats() }
      proved require threads.keeps_or_retires_texts_of(before.threads)
      proved require if before.threads.is_masked() and before.hides_marks() { after.hides_marks() }
    }
  }
}
