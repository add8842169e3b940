// Runs generated requests on the server and on a plain model of one case, and compares what each
// reader is sent. The model uses none of the server's code.
import json
import server/scenarios { TestClient, kill, start }
import ./scene { Cast, clear, mark, rename, say, share, start_reveal, thread, with_case }

// These are inside one another, and overlap.
table Word | spelling: Str {
  short    | "zebra"
  long     | "zebra99"
  tail     | "ra99x"
  whole    | "zebra99x"
}

type Person = customer | engineer | staff | guest

type Step =
  | mention(Word)
  | label(Word, Word)
  | rename(Word)
  | rename_with_label(Word)
  | mark(Word)
  | show(Word)
  | share(Word)
  | clear(Word)
  | close
  | crash

type Steps = List<(Person, Step)> where it.size <= 16

data KnownSecret {
  text: Text,
  added_by: Person,
  was_visible: Bool,
  is_marked: Bool = false,
  is_shared: Bool = false,
  is_cleared: Bool = false,
  times_revealed: Int = 0,
  marked_again_by: List<Text> = [],
}

// The first text is the subject.
data Model {
  texts: List<Text>,
  old_subjects: List<Text> = [],
  secrets: List<KnownSecret> = [],
  is_closed: Bool = false,
}

fn is_at(text: Str, part: Str, at: Int) -> Bool { text.bytes[at..].starts_with(part) }

// Whether one occurrence of a secret of at least `min_size` bytes has all of `start..end`.
fn Model.covers(self, text: Str, start: Int, end: Int, min_size: Int) -> Bool {
  for at in 0..=start {
    for secret in @secrets {
      if secret.is_cleared { continue }
      size = secret.text.size
      if size >= min_size and at + size >= end and is_at(text, secret.text, at) { return true }
    }
  }

  false
}

fn Model.shown(self, text: Str) -> Text {
  var shown = ""
  for at in 0..text.size {
    for index, secret in @secrets {
      if secret.is_cleared { continue }
      size = secret.text.size
      if is_at(text, secret.text, at) and not @covers(text, at, at + size, size + 1) {
        shown.add("[hidden-{index + 1}]")
      }
    }

    if not @covers(text, at, at + 1, 0) { shown.add(text[at..at + 1]) }
  }

  shown
}

fn Model.is_showing(self, part: Str) -> Bool {
  for text in @texts + @old_subjects {
    for at in 0..text.size {
      if is_at(text, part, at) and not @covers(text, at, at + part.size, 0) { return true }
    }
  }

  false
}

fn Model.index_of(self, word: Word) -> Int? {
  @secrets.find_where(secret => secret.text == word.spelling)
}

fn Model.refusal_for_customer(self, index: Int) -> Int? {
  secret = @secrets.get(index) else return 404
  if secret.added_by is :customer or secret.is_shared { none } else { 403 }
}

fn Model.learn(edit self, added_by: Person, words: [Word]) {
  before = copy self
  for word in words {
    if @index_of(word) is not none { continue }
    @secrets.push(KnownSecret {
      text: word.spelling,
      added_by,
      was_visible: before.is_showing(word.spelling),
    })
  }
}

// Takes the step in both, and checks the server's answer.
fn take_step(edit model: Model, client: TestClient, case: Str, person: Person, step: Step) {
  is_writer = person is :customer | :engineer
  refusal: Int? = if not is_writer { 403 } else if model.is_closed { 409 } else { none }
  match step {
    :mention(word) => {
      text = "I tried {word.spelling} today"
      expect say(client, case, text).status() == (refusal else 201)
      if refusal is none { model.texts.push(text) }
    }
    :label(first, second) => {
      text = "pw={first.spelling}\npw={second.spelling}"
      expect say(client, case, text).status() == (refusal else 201)
      if refusal is not none { return }
      model.learn(person, [first, second])
      model.texts.push(text)
    }
    :rename(word) | :rename_with_label(word) => {
      has_label = step is :rename_with_label(_)
      subject = if has_label { "pw={word.spelling}" } else { "{word.spelling} fails" }
      expect rename(client, case, subject).status() == (refusal else 204)
      if refusal is not none { return }
      if has_label { model.learn(person, [word]) }
      model.old_subjects.push(model.texts[0])
      model.texts[0] = subject
    }
    :mark(word) => {
      reply = mark(client, case, word.spelling)
      if not is_writer {
        expect reply.status() == 403
        return
      }

      expect reply.status() == if model.index_of(word) is none { 201 } else { 200 }
      if model.index_of(word) is some(index) {
        model.secrets[index].marked_again_by.push_unique(client.name)
      }

      model.learn(person, [word])
      expect model.index_of(word) == reply.int_at("number") - 1
      edit secret = model.secrets[reply.int_at("number") - 1]
      secret.is_marked = true
      secret.is_cleared = false
    }
    :show(word) => {
      index = model.index_of(word) else model.secrets.size
      reply = start_reveal(client, case, index + 1)
      if not is_writer {
        expect reply.status() == 403
        return
      }

      expect reply.status()
        == if person is :customer {
          model.refusal_for_customer(index) else 201
        } else {
          refusal else if index < model.secrets.size { 201 } else { 404 }
        }

      if reply.status() != 201 { return }
      expect client.get(reply.text_at("path")).text_at("text") == word.spelling
      model.secrets[index].times_revealed += 1
    }
    :share(word) => {
      index = model.index_of(word) else model.secrets.size
      status = share(client, case, index + 1).status()
      expect status
        == if person is not :engineer {
          403
        } else if index < model.secrets.size {
          204
        } else {
          404
        }

      if status == 204 { model.secrets[index].is_shared = true }
    }
    :clear(word) => {
      index = model.index_of(word) else model.secrets.size
      status = clear(client, case, index + 1).status()
      if person is not :customer {
        expect status == 403
        return
      }

      expect status
        == (model.refusal_for_customer(index)
          else if model.secrets[index].is_marked { 409 } else { 204 })
      if status != 204 { return }
      model.secrets[index].is_cleared = true
      model.secrets[index].was_visible = true
    }
    :close => {
      expect client.post("{case}/close", "").status() == (refusal else 200)
      if refusal is none { model.is_closed = true }
    }
    :crash => {
      kill()
      start([])
    }
  }
}

fn compare_lists(model: Model, customer: TestClient, case: Str) {
  listed = customer.get("{case}/secrets")
  expect listed.int_at("items.size") == model.secrets.size
  for i, secret in model.secrets {
    expect listed.json_at("items.{i}.was_visible") == "{secret.was_visible}"
    expect listed.json_at("items.{i}.shared") == "{secret.is_shared}"
    expect listed.json_at("items.{i}.cleared") == "{secret.is_cleared}"
    expect listed.int_at("items.{i}.times_revealed") == secret.times_revealed
    expect listed.json_at("items.{i}.marked_again_by") == json.encode(secret.marked_again_by)
    if model.texts.find_where(text => model.shown(text).contains("[hidden-{i + 1}]")) is some(at) {
      expect listed.int_at("items.{i}.first_place.message") == at
    } else {
      expect listed.json_at("items.{i}.first_place") == "null"
    }
  }

  reveal_count = model.secrets.sum(secret => secret.times_revealed)
  expect customer.get("{case}/reveals").int_at("items.size") == reveal_count
  if not model.is_closed { return }
  changes = customer.get("{case}/changes")
  var to_change = 0, cleared = 0
  for i, secret in model.secrets {
    path = if secret.is_cleared { "cleared.{cleared}" } else { "changes.{to_change}.secret" }
    expect changes.json_at(path) == listed.json_at("items.{i}")
    if secret.is_cleared { cleared += 1 } else { to_change += 1 }
  }

  expect changes.int_at("changes.size") == to_change and changes.int_at("cleared.size") == cleared
}

fn compare_after_each(steps: [(Person, Step)], first_message: Str = "Is it zebra99x?") {
  with_case(first_message, (case, Cast { ann, eve, sam, gil }) => {
    clients = [ann, eve, sam, gil]
    var model = Model { texts: ["Help", first_message] }
    for (person, step) in steps {
      client = clients[Int(person)]
      take_step(edit model, client, case, person, step)
      shown = model.texts.map(text => model.shown(text))
      expect thread(client, case) == shown[1..]
      listed = client.get("/cases")
      expect listed.text_at("items.0.case.subject") == shown[0]
      expect listed.text_at("items.0.last_message.text") == shown[shown.size - 1]
      compare_lists(model, ann, case)
    }
  })
}

test "the server agrees with a plain model of a case" (steps: Steps) with scenarios {
  set_time_limit(120s)
  compare_after_each(steps)
}

// Few generated clears would succeed without this start.
test "it still agrees once a secret has been cleared" (first: Word, second: Word, steps: Steps)
    with scenarios {
  set_time_limit(120s)
  opening: Steps = [(:customer, :label(first, second)), (:customer, :clear(first))]
  compare_after_each(opening + steps)
}

// The usual first message shows every word, so no subject would make a difference to `was_visible`.
test "it still agrees when a word was only in a replaced subject" (word: Word, steps: Steps)
    with scenarios {
  set_time_limit(120s)
  opening: Steps = [(:customer, :rename(:whole)), (:customer, :rename_with_label(word))]
  compare_after_each(opening + steps, first_message: "Hello")
}
