// Adding to a case's secrets, by detecting them or by marking one that was missed.
import error
import json { Json }
import server/http { Request, Response, SignedIn }
import server/saved_state { Tx }
import server/verbs { Verbs }
import ./access { Access }
import ./accounts
import ./detect/detect { Finding }
import ./masking { SecretText }
import ./state { database, Person, State }
import ./threads { Candidate, Origin, Threads }

// Each has its own room, so that neither a log full of hashes nor an engineer can use up the
// customer's marks.
table Allowance  | limit: Int {
  detected       | 1_000
  customer_marks | 200
  engineer_marks | 200
}

pub fn add_routes(edit router: http.Router<Text>) {
  router.write("POST /cases/:id/secrets", create)
}

// Adds the likely secrets in a text that's about to be saved.
pub fn learn_from(edit state: State, tx: Tx, writer: Access, text: Str) {
  claim if succeeds { state.threads.has_secrets_of(writer.id, text) }
  claim every other: Text {
    if (old state).threads.has_secrets_of(writer.id, other) {
      state.threads.has_secrets_of(writer.id, other)
    }
  }

  found = detect.find_secrets(text).map(finding => candidate_at(text, finding))
  if found.is_empty() { return }

  distinct = Set.of(found.map(candidate => candidate.text))
  check_room(state, writer, :detected, count: distinct.size)
  state.threads.add_secrets(writer.id, found, accounts.acting_person(tx).name, tx.now)
}

fn candidate_at(text: Str, finding: Finding) -> Candidate {
  found = SecretText.of(text[finding.span.start..finding.span.end])
  Candidate { text: found else panic("short findings are left out"), kind: finding.kind }
}

// A write needs room for all of its secrets, even those that the case has already. A refusal saves
// nothing, so one that depended on which are new would let a writer test guesses unseen.
fn check_room(state: State, writer: Access, allowance: Allowance, count: Size) {
  known = state.threads.origins(writer.id)
  used = known.count(origin => allowance_of(origin, writer.case.customer) == allowance)
  if used + count > allowance.limit {
    fail error.conflict("This case has too many secrets.", code: "too_many_secrets")
  }
}

fn allowance_of(origin: Origin, customer: Person) -> Allowance {
  if origin.kind is not :marked { return :detected }
  if origin.added_by == customer.name { :customer_marks } else { :engineer_marks }
}

pub type MarkedText = Text where it.size <= 8_192, "must have at most 8,192 bytes"
pub data Mark is Json { text: MarkedText }
data Marked is Json { number: Int, placeholder: Text }

fn create(caller: SignedIn<Text>, request: Request, id: Str, sent: Mark) -> Response {
  database.write(request, caller, (state, tx) => {
    tx.allow_when_full()
    add_mark(edit state, tx, id, sent)
  })
}

// All of the write belongs here, since this is what privacy.stet's proof covers.
//
// The text needn't be in the thread yet. Refusing one that isn't would let the caller test, for
// free and unseen, whether it's part of another secret.
pub fn add_mark(edit state: State, tx: Tx, id: Str, sent: Mark) -> Response {
  claim if fails {
    Threads.secret_number never called
      and Threads.add_secrets never called
      and Threads.hide_again never called
  }

  // The text is now a secret that isn't cleared, and the reply has its number.
  claim if succeeds {
    any reply(_, number) returned response {
      identical(response, result)
        and state.threads.all_secrets(id).get(number - 1) is some(secret)
        and secret == sent.text.trim()
        and if (old state).threads.is_masked() { not state.threads.is_cleared(id, number) }
    }
  }

  // A mark that adds no secret was a right guess, so it leaves the marker's name on that secret.
  claim if succeeds and state.threads.all_secrets(id) == (old state).threads.all_secrets(id) {
    any reply(_, number) returned _ {
      state.repeat_markers.row((id, number)) is some(names)
        and names.has(accounts.acting_person(tx).name)
    }
  }

  // A mark that's allowed is accepted exactly if its side has added fewer than 200. The customer's
  // count is of their own marks, so nothing that others mark can use it up.
  claim if sent.text.trim().size >= 3
      and not sent.text.trim().contains("[hidden-")
      and access.to_change(old state, tx, id, :mark) succeeds
      and (old state).cases.row(id)?.customer is some(customer) {
    marks = (old state).threads.origins(id).filter(origin => origin.kind is :marked)
    used = if tx.user_id == customer.id {
      marks.count(origin => origin.added_by == customer.name)
    } else {
      marks.count(origin => origin.added_by != customer.name)
    }

    if used < 200 {
      succeeds and result.status is 200 | 201
    } else {
      fails refusal and refusal.status == 409
    }
  }

  text = error.check_field("text", SecretText.of(sent.text.trim()), "must have at least 3 bytes")
  if text.contains(masking.placeholder_start) {
    fail error.bad_request("Leave out the placeholder, and mark the rest.", code: "has_placeholder")
  }

  marker = access.to_change(state, tx, id, :mark)
  allowance: Allowance = if marker.part is :customer { :customer_marks } else { :engineer_marks }
  check_room(state, marker, allowance, count: 1)
  name = accounts.acting_person(tx).name
  if state.threads.secret_number(marker.id, text) is some(number) {
    var names = state.repeat_markers.get((marker.id, number)) else []
    names.push_unique(name)
    state.repeat_markers.put((marker.id, number), names)
    state.threads.hide_again(marker.id, number)
    return reply(200, number)
  }

  state.threads.add_secrets(marker.id, [Candidate { text, kind: :marked }], name, tx.now)
  reply(201, state.threads.origins(marker.id).size)
}

fn reply(status: u16, number: Int) -> Response {
  http.json_of(status, Marked { number, placeholder: masking.placeholder(number) })
}
