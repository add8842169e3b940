// These tests break each rule in `State.rules` on purpose. The routes never do, so nothing else
// would notice if one were weakened.
import ./threads { Candidate }

const now = Moment.epoch()

fn person(name: Str) -> Person { Person { id: name, name } }

fn reveal_by(name: Str, secret: Int = 1) -> Reveal {
  Reveal { secret, by: person(name), revealed_at: now }
}

fn message_by(name: Str) -> Message { Message { author: person(name), sent_at: now, quote: none } }

fn add_secret(edit state: State, text: Str) {
  state.threads.add_secrets("open", [Candidate { text, kind: :marked }], "ann", now)
}

fn detected(texts: [Text]) -> List<Candidate> {
  texts.map(text => Candidate { text, kind: :labeled })
}

fn hand_over(edit case: Case, name: Str) {
  case.engineer = person(name)
  case.shift += 1
}

// Ann has an open case and a closed one, and Eve is the engineer of both. In the open one, Ann
// marked secret 1. Eve wrote 2 and 3, and shared 2.
fn sample_state() -> State {
  var state = State {}
  case = Case {
    customer: person("ann"),
    engineer: person("eve"),
    guests: [person("gil")],
    opened_at: now,
    active_at: now,
  }

  state.cases.insert("open", case)
  state.cases.insert("closed", Case { ..case, closed_at: now })
  for id in ["open", "closed"] { state.threads.add_text(id, 0, "Help") }
  state.messages.insert(("open", 1), message_by("ann"))
  state.reveals.insert(("open", 1), reveal_by("eve"))
  add_secret(edit state, "tiger")
  state.threads.add_secrets("open", detected(["koala", "llama"]), "eve", now)
  state.shares.insert(("open", 2), person("eve"))
  state
}

fn is_allowed(user_id: Str, role: Int, make_edit: fn(edit State)) -> Bool {
  before = sample_state()
  var after = copy before, tx = saved_state.fake_tx(user_id, now, role: role)
  make_edit(edit after)
  saved_state.run_rules(before, after, edit tx)
  tx.broken_rule is none
}

test "a case keeps its customer, and stays closed" {
  expect not is_allowed(
    "bo",
    2,
    state => state.update_case("open", case => case.customer = person("bo")),
  )
  expect not is_allowed("ann", 0, state => state.cases.remove("open"))
  expect is_allowed("ann", 0, state => state.update_case("open", case => case.closed_at = now))
  expect not is_allowed(
    "ann",
    0,
    state => state.update_case("closed", case => case.closed_at = none),
  )
}

test "staff choose the engineer, and the customer the guests" {
  for (user_id, role) in [("ann", 0), ("eve", 1)] {
    may_assign = is_allowed(
      user_id,
      role,
      state => state.update_case("open", case => hand_over(edit case, "sam")),
    )
    may_invite = is_allowed(
      user_id,
      role,
      state => state.update_case("open", case => case.guests.push(person("hal"))),
    )
    expect may_assign == (user_id == "eve") and may_invite == (user_id == "ann")
  }
}

test "messages, reveals and secrets are final" {
  expect not is_allowed("ann", 0, state => state.messages.remove(("open", 1)))
  expect not is_allowed("eve", 1, state => state.messages.put(("open", 1), message_by("eve")))
  expect not is_allowed("eve", 1, state => state.reveals.remove(("open", 1)))
  expect not is_allowed("eve", 1, state => state.reveals.put(("open", 1), Reveal {
    ..reveal_by("eve"),
    secret: 2,
  }))

  expect is_allowed("ann", 0, state => add_secret(edit state, "zebra"))
  expect not is_allowed("ann", 0, state => state.threads = Threads())
}

test "of the staff, only an open case's engineer adds a reveal, in their own name" {
  expect is_allowed("eve", 1, state => state.reveals.insert(("open", 2), reveal_by("eve")))
  expect not is_allowed("eve", 0, state => state.reveals.insert(("open", 2), reveal_by("eve")))
  expect not is_allowed("eve", 1, state => state.reveals.insert(("open", 2), reveal_by("sam")))
  expect not is_allowed("sam", 2, state => state.reveals.insert(("open", 2), reveal_by("sam")))
  expect not is_allowed("eve", 1, state => state.reveals.insert(("closed", 1), reveal_by("eve")))
}

test "the customer adds a reveal only of a secret that she added or that was shared" {
  (name, secret) = (each("ann", "gil"), each(0..=4))
  expect is_allowed(name, 0, state => state.reveals.insert(("open", 2), reveal_by(name, secret)))
    == (name == "ann" and secret is 1 | 2)
  expect not is_allowed(name, 0, state => state.reveals.insert(("open", 2), reveal_by("eve")))
}

test "a case is taken from its engineer only by them or an admin, while it's open" {
  (user_id, role, id) = (each("eve", "sam"), each(0..=2), each("open", "closed"))
  may_move =
    is_allowed(user_id, role, state => state.update_case(id, case => hand_over(edit case, "kim")))
  expect may_move == (id == "open" and (role == 2 or (user_id == "eve" and role == 1)))
}

test "a new engineer has a new shift, and an old shift never comes back" {
  expect not is_allowed(
    "eve",
    1,
    state => state.update_case("open", case => case.engineer = person("kim")),
  )
  expect not is_allowed("eve", 1, state => state.update_case("open", case => case.shift -= 1))
}

test "only the customer and the engineer close a case, write in it or add a secret" {
  (user_id, role) = (each("ann", "eve", "gil", "sam"), each(0..=2))
  expected = user_id == "ann" or (user_id == "eve" and role > 0)
  expect is_allowed(user_id, role, state => state.update_case("open", case => case.closed_at = now))
    == expected
  expect is_allowed(user_id, role, state => state.messages.insert(("open", 2), message_by(user_id)))
    == expected
  expect is_allowed(user_id, role, state => add_secret(edit state, "zebra")) == expected
}

test "a message can't be added in another's name, or to a closed case" {
  expect not is_allowed("eve", 1, state => state.messages.insert(("open", 2), message_by("ann")))
  expect not is_allowed("ann", 0, state => state.messages.insert(("closed", 1), message_by("ann")))
}

test "only the engineer shares a secret, in their own name and for good" {
  (user_id, role, id) = (each("ann", "eve", "sam"), each(0..=2), each("open", "closed"))
  expect is_allowed(user_id, role, state => state.shares.insert((id, 1), person(user_id)))
    == (user_id == "eve" and role > 0)
  expect not is_allowed(user_id, role, state => state.shares.insert((id, 1), person("kim")))
  expect not is_allowed(user_id, role, state => state.shares.remove(("open", 2)))
}

test "only the customer clears a secret, if it's open to her and nobody has marked it" {
  (user_id, role, secret) = (each("ann", "eve", "gil"), each(0..=2), each(1..=3))
  expect is_allowed(user_id, role, state => state.threads.clear("open", secret))
    == (user_id == "ann" and secret == 2)
}

test "a secret that's marked again can't be left cleared" {
  (was_cleared, hides) = (each(false, true), each(false, true))
  var before = sample_state()
  if was_cleared { before.threads.clear("open", 2) }

  var after = copy before, tx = saved_state.fake_tx("ann", now)
  after.threads.clear("open", 2)
  after.repeat_markers.put(("open", 2), ["ann"])
  if hides { after.threads.hide_again("open", 2) }
  saved_state.run_rules(before, after, edit tx)
  expect (tx.broken_rule is none) == hides
}

fn rename(edit state: State, id: Str, name: Str) {
  version = state.threads.replace_subject(id, "Mail bounces")
  state.renames.insert((id, version), person(name))
}

test "only the customer and the engineer rename an open case, in their own name" {
  (user_id, role, id) = (each("ann", "eve", "gil", "sam"), each(0..=2), each("open", "closed"))
  expect is_allowed(user_id, role, state => rename(edit state, id, user_id))
    == (id == "open" and (user_id == "ann" or (user_id == "eve" and role > 0)))
  expect not is_allowed(user_id, role, state => rename(edit state, id, "kim"))
  expect not is_allowed(user_id, role, state => _ = state.threads.replace_subject(id, "Unlisted"))
}

test "a rename and the subject that it replaced are final" {
  var before = sample_state()
  rename(edit before, "open", "eve")
  expect before.renames.has(("open", 1))  // Saved data has the first rename under this key.

  var after = copy before, tx = saved_state.fake_tx("ann", now)
  match each(0..3) {
    0 => after.renames.remove(("open", 1))
    1 => after.renames.put(("open", 1), person("ann"))
    else => after.threads = sample_state().threads
  }

  saved_state.run_rules(before, after, edit tx)
  expect tx.broken_rule is not none
}
