// Generated guesses at secrets. They have so few letters that they often match, nest and overlap.
import json
import server/scenarios { TestClient }
import ./scene {
  Cast, assign, clear, hire, log_in, mark, open_case, rename, say, share, sign_up, start_reveal,
  thread, with_server,
}

// The letters of this number in base 2, without its first digit.
type Word = Int where 8 <= it < 64
type Phrase = Int where 8 <= it < 1_024

fn spell(number: Int) -> Text {
  number.to_radix(2, 0)[1..].replace("0", "a").replace("1", "b")
}

type Act = write(Phrase) | rename(Phrase) | paste(Word) | mark(Word) | mark_again(u8) | show(u8)
type Step = by_customer(Act) | by_engineer(Act) | share_and_clear(u8) | hand_over | dismiss
type Steps = List<Step> where it.size <= 16

// Who has done what in a case. It uses none of the server's code.
data Deed { name: Text, text: Text }

data Model {
  written: List<Deed>,     // the messages, and every subject that the case has had
  added: List<Deed> = [],  // one for each secret
  marked_again: List<Deed> = [],
  revealed: List<Deed> = [],
  marked: List<Text> = [],
  shared: List<Text> = [],
}

fn starts_of(part: Str, text: Str) -> List<Int> {
  List.filled_by(text.size, at => at).filter(at => text[at..].starts_with(part))
}

// Whether `other` overlaps `secret` somewhere in the thread, without lying wholly inside it there.
fn Model.overlaps(self, other: Str, secret: Str) -> Bool {
  @written.any(Deed { text, .. } => starts_of(secret, text).any(start => {
    end = start + secret.size
    starts_of(other, text).any(at => {
      at < end and start < at + other.size and not (start <= at and at + other.size <= end)
    })
  }))
}

fn Model.known_to(self, secret: Str) -> List<Text> {
  // Marking a known secret or writing it shows a guess to be right, just as adding it does.
  var guesses = @added + @marked_again
  for deed in @written {
    for other in @added {
      if deed.text.contains(other.text) { guesses.push(Deed { ..deed, text: other.text }) }
    }
  }

  deeds = (@revealed + @marked_again + @written).filter(deed => deed.text.contains(secret))
    + guesses.filter(deed => deed.text == secret or @overlaps(deed.text, secret))
  ["boss", "eve", "sam"].filter(name => deeds.any(deed => deed.name == name)).map(name => copy name)
}

fn Model.add(edit self, deed: Deed) -> Bool {
  is_new = not @added.any(known => known.text == deed.text)
  if is_new { @added.push(deed) }
  is_new
}

// Takes the step in both.
fn perform(edit model: Model, client: TestClient, case: Str, act: Act) {
  name = client.name
  match act {
    :write(phrase) => {
      expect say(client, case, spell(phrase)).status() == 201
      model.written.push(Deed { name, text: spell(phrase) })
    }
    :rename(phrase) => {
      expect rename(client, case, spell(phrase)).status() == 204
      model.written.push(Deed { name, text: spell(phrase) })
    }
    :paste(word) => {
      expect say(client, case, "pw={spell(word)}").status() == 201
      model.written.push(Deed { name, text: "pw={spell(word)}" })
      _ = model.add(Deed { name, text: spell(word) })
    }
    :mark(word) => {
      deed = Deed { name, text: spell(word) }
      is_new = model.add(deed)
      expect mark(client, case, deed.text).status() == if is_new { 201 } else { 200 }
      model.marked.push(deed.text)
      if not is_new { model.marked_again.push(deed) }
    }
    :mark_again(choice) => {
      text = model.added[choice % model.added.size].text
      expect mark(client, case, text).status() == 200
      model.marked.push(text)
      model.marked_again.push(Deed { name, text })
    }
    :show(choice) => {
      index = choice % model.added.size
      secret = model.added[index]
      is_allowed = name != "ann" or secret.name == "ann" or model.shared.has(secret.text)
      expect start_reveal(client, case, index + 1).status() == if is_allowed { 201 } else { 403 }
      if is_allowed { model.revealed.push(Deed { name, text: secret.text }) }
    }
  }
}

test "who may know each secret agrees with a plain model" (
  subject: Phrase,
  password: Word,
  steps: Steps,
) with scenarios {
  set_time_limit(120s)
  with_server(() => {
    (ann, boss) = (sign_up("ann"), log_in("boss"))
    engineers = [hire("sam"), hire("eve"), boss]
    texts: List<Text> = [spell(subject), "pw={spell(password)}"]
    var turn = 0, model = Model { written: texts.map(text => Deed { name: "ann", text }) }
    _ = model.add(Deed { name: "ann", text: spell(password) })
    case = open_case(ann, texts[0], texts[1])
    _ = assign(boss, case, "sam")
    for step in steps {
      match step {
        :by_customer(act) => perform(edit model, ann, case, act)
        :by_engineer(act) => perform(edit model, engineers[turn], case, act)
        // The model's names take no notice of this.
        :share_and_clear(choice) => {
          index = choice % model.added.size
          text = model.added[index].text
          expect share(engineers[turn], case, index + 1).status() == 204
          expect clear(ann, case, index + 1).status()
            == if model.marked.has(text) { 409 } else { 204 }
          model.shared.push(text)
        }
        :hand_over | :dismiss => {
          if step is :dismiss and turn < 2 { _ = boss.delete("/staff/{engineers[turn].name}") }
          turn = (turn + 1) % 3
          if turn < 2 { _ = boss.put("/staff/{engineers[turn].name}", "") }
          expect assign(boss, case, engineers[turn].name).status() == 204
        }
      }

      (hers, theirs) = (ann.get("{case}/secrets"), engineers[turn].get("{case}/secrets"))
      expect hers.int_at("items.size") == model.added.size
      for i, secret in model.added {
        expect hers.json_at("items.{i}.known_to") == json.encode(model.known_to(secret.text))
        expect theirs.json_at("items.{i}.known_to") == "null"
      }
    }
  })
}

type Attempt =
  | post(Word)
  | paste(Word)
  | rename(Word)
  | rename_with_label(Word)
  | mark(Word)
  | mark_start(Word)
  | mark_end(Word)
  | show(u8)

type Attempts = List<Attempt> where it.size <= 6

// All that the engineer is sent about the case, but for its times and its id.
fn seen_after(attempt: Attempt, eve: TestClient, case: Str) -> List<Text> {
  reply = match attempt {
    :post(word) => say(eve, case, spell(word))
    :paste(word) => say(eve, case, "pw={spell(word)}")
    :rename(word) => rename(eve, case, spell(word))
    :rename_with_label(word) => rename(eve, case, "pw={spell(word)}")
    :mark(word) => mark(eve, case, spell(word))
    :mark_start(word) => mark(eve, case, "w={spell(word)[2..]}")
    :mark_end(word) => mark(eve, case, "{spell(word)[1..]};")
    :show(choice) => {
      started = start_reveal(eve, case, choice % 4 + 1)
      if started.status() == 201 { eve.get(started.text_at("path")) } else { started }
    }
  }

  var seen = thread(eve, case) + [reply.body, eve.get(case).text_at("subject")]
  list = eve.get("{case}/secrets")
  for i in 0..list.int_at("items.size") {
    for field in ["first_place", "was_visible", "marked_again_by", "known_to"] {
      seen.push(list.json_at("items.{i}.{field}"))
    }
  }

  seen
}

// This knows nothing of the rule for `known_to`.
test "an engineer who can tell two passwords apart is named on one of them" (
  first: Word,
  second: Word,
  attempts: Attempts,
) with scenarios {
  set_time_limit(120s)
  with_server(() => {
    cast = Cast()
    Cast { ann, eve, .. } = cast
    cases = [first, second].map(password => cast.open("pw={spell(password)};"))
    var has_told = false
    for attempt in attempts {
      if seen_after(attempt, eve, cases[0]) != seen_after(attempt, eve, cases[1]) {
        has_told = true
      }

      if not has_told { continue }
      expect cases.any(case => ann.get("{case}/secrets").json_at("items.0.known_to") == `["eve"]`)
    }
  })
}
