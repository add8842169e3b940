// The stored data. The rules that every change to it follows are in rules.stet.
part rules

import server/saved_state { Tx }
import server/store
import ./threads { Threads }

// Everyone joins at role 0, and a higher role includes the lower ones.
pub const staff_role = 1
pub const admin_role = 2

// A member's name never changes, so rows keep it beside the id.
pub data Person { id: Text, name: Text }

// `size` counts the bytes of the messages and of every subject that it has had, and texts.stet
// keeps it. `shift` goes up whenever the engineer is replaced or leaves the staff.
pub data Case {
  customer: Person,
  engineer: Person? = none,
  guests: List<Person> = [],
  opened_at: Moment,
  active_at: Moment,            // the time of its last message, or of its close
  revealed_at: Moment? = none,  // the time of its last reveal
  closed_at: Moment? = none,
  size: Size = 0,
  shift: Int = 0,
}

// The reader under whom every case is indexed. No member has this id.
pub const all_staff = ""

// The reader under whom `activity` has a member's own cases, as they see them while on the staff.
pub fn on_staff(member_id: Str) -> Text { "staff:{member_id}" }

// `activity` is by reader and time. A reveal counts only for those who may list it, and that leaves
// out an engineer who has left the staff.
pub data CaseIndexes {
  customer: store.Index<Text>,
  reader: store.Index<Text>,
  activity: store.Index<(Text, Moment)>,
}

pub CaseIndexes is store.Indexes<Text, Case> {
  fn add_keys(edit self, _id: Text, case: Case) {
    @customer.add(case.customer.id)
    var readers: List<Text> = [all_staff, case.customer.id]
    if case.engineer is some(engineer) { readers.push(engineer.id) }
    for guest in case.guests { readers.push_unique(guest.id) }
    with_reveals = max(case.active_at, case.revealed_at else case.active_at)
    for reader in readers {
      @reader.add(reader)
      at = if reader == case.customer.id { with_reveals } else { case.active_at }
      @activity.add((reader, at))
      if reader == all_staff { continue }
      @activity.add((on_staff(reader), if case.engineer?.id == reader { with_reveals } else { at }))
    }
  }
}

// Its text is in `State.threads`, under the same key. `quote` is the number of an earlier message.
pub data Message { author: Person, sent_at: Moment, quote: Int? }

// `secret` is the secret's number. An engineer's reveal works only in the case's `shift` that it
// was made in.
pub data Reveal { secret: Int, by: Person, revealed_at: Moment, shift: Int = 0 }
pub Reveal is store.Row { by as "engineer" }

pub type State {
  pub cases: store.Table<Text, Case, store.InMemory, CaseIndexes> = store.Table(),
  pub messages: store.Table<(Text, Int), Message> = store.Table(),  // by case and number, from 1
  pub reveals: store.Table<(Text, Int), Reveal> = store.Table(),    // likewise
  pub threads: Threads = Threads(),

  // The names of those who marked a text that was secret already, by case and secret's number.
  pub repeat_markers: store.Table<(Text, Int), List<Text>> = store.Table(),

  // The engineer who first shared a secret with the customer, likewise.
  pub shares: store.Table<(Text, Int), Person> = store.Table(),

  // Who wrote each subject after the first, by case and version.
  pub renames: store.Table<(Text, Int), Person> = store.Table(),
}

pub State is store.Tables

pub fn State.update_case(edit self, id: Str, change: fn(edit Case)) {
  if not @cases.update(id, change) { panic("cases are never removed") }
}

// Whether the customer added the secret with this number, or an engineer has shared it.
pub fn State.is_open_to_customer(self, case_id: Str, number: Int) -> Bool {
  case = @cases.get(case_id) else return false
  origins = @threads.origins(case_id)
  1 <= number <= origins.size
    and (origins[number - 1].added_by == case.customer.name or @shares.has((case_id, number)))
}

// Whether anyone has marked the secret with this number, first or again.
pub fn State.is_marked(self, case_id: Str, number: Int) -> Bool {
  origins = @threads.origins(case_id)
  @repeat_markers.has((case_id, number))
    or (1 <= number <= origins.size and origins[number - 1].kind is :marked)
}

// Nothing that anyone has marked is cleared, so `is_masked` covers it.
spec fn State.hides_marks(self) -> Bool {
  every case_id: Text, number: Int {
    if @threads.is_cleared(case_id, number) {
      @repeat_markers.row((case_id, number)) is none
        and @threads.all_origins(case_id).get(number - 1)?.kind is not some(:marked)
    }
  }
}

pub proof fn new_state_is_valid() {
  claim State {}.threads.is_masked() and State {}.threads.has_no_repeats()
  claim State {}.hides_marks()
}

pub const database = saved_state.Database<State>.new()

pub State is saved_state.Stored {
  keeps_members = true

  // This runs after every change, whichever route made it. If a rule is broken, nothing is saved.
  fn rules(before: State, after: State, edit tx: Tx) {
    guard_cases(before, after, edit tx)
    guard_messages(before, after, edit tx)
    guard_renames(before, after, edit tx)
    guard_reveals(before, after, edit tx)
    guard_secrets(before, after, edit tx)
    guard_repeat_markers(before, after, edit tx)
    guard_shares(before, after, edit tx)
    guard_clears(before, after, edit tx)

    // These are proved of every route, since checking them would read the whole thread each time.
    if not tx.skips_proof {
      proved require if before.threads.is_masked() { after.threads.is_masked() }
      proved require if before.threads.has_no_repeats() { after.threads.has_no_repeats() }
      proved require after.threads.keeps_or_retires_texts_of(before.threads)
      proved require if before.threads.is_masked() and before.hides_marks() { after.hides_marks() }
    }
  }
}
