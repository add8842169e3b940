// Adding to a case's secrets, by detecting them or by marking one that was missed.
import error
import json { Json }
import server/http { Request, Response, SignedIn }
import server/saved_state { Tx }
import server/verbs { Verbs }
import ./access { Access }
import ./accounts
import ./detect/detect
import ./masking { SecretText }
import ./state { database, State }
import ./threads { Kind, Origin, Secret }

// Marks are counted apart, so that a log full of hashes can't use up the room for them.
const max_detected = 1_000
const max_marked = 200

pub fn add_routes(edit router: http.Router<Text>) {
  router.write("POST /cases/:id/secrets", create)
}

// Adds the likely secrets in a text that's about to be saved.
pub fn learn_from(edit state: State, tx: Tx, writer: Access, text: Str) {
  findings = detect.find_secrets(text)
  if findings.is_empty() { return }
  distinct = Set.of(findings.map(finding => copy text[finding.span.start..finding.span.end]))
  check_room(state.threads.origins(writer.id), detected: distinct.size, marked: 0)

  // A known secret isn't added again, and nor is a piece of one.
  draft = state.threads.draft(writer.id, text)
  var kinds = Map<Text, Kind>()
  for detect.Finding { span, kind } in findings {
    if not draft.hides(span.start, span.end) {
      _ = kinds.get_or_insert(text[span.start..span.end], kind)
    }
  }

  added = kinds.map((found, kind) => {
    (SecretText.of(found) else panic("short findings are left out"), kind)
  })

  add(edit state, tx, writer, added)
}

// A write needs room for all of its secrets, even those that the case has already. A refusal saves
// nothing, so one that depended on which are new would let a writer test guesses unseen.
fn check_room(known: [Origin], detected: Size, marked: Size) {
  marked_count = known.count(origin => origin.kind is :marked)
  if marked_count + marked > max_marked or known.size - marked_count + detected > max_detected {
    fail error.conflict("This case has too many secrets.", code: "too_many_secrets")
  }
}

fn add(edit state: State, tx: Tx, writer: Access, added: [(SecretText, Kind)]) {
  added_by = accounts.acting_person(tx).name
  texts_before = state.threads.text_count(writer.id)
  secrets = added.map(((text, kind)) => Secret {
    text,
    origin: Origin { kind, added_by, added_at: tx.now, texts_before },
  })

  state.threads.add_secrets(writer.id, secrets)
}

type MarkedText = Text where it.size <= 8_192, "must have at most 8,192 bytes"
data Mark is Json { text: MarkedText }
data Marked is Json { number: Int, placeholder: Text }

// The text needn't be in the thread yet. Refusing one that isn't would let the caller test, for
// free and unseen, whether it's part of another secret.
fn create(caller: SignedIn<Text>, request: Request, id: Str, sent: Mark) -> Response {
  text = error.check_field("text", SecretText.of(sent.text.trim()), "must have at least 3 bytes")
  if text.contains(masking.placeholder_start) {
    fail error.bad_request("Leave out the placeholder, and mark the rest.", code: "has_placeholder")
  }

  database.write(request, caller, (state, tx) => {
    marker = access.to_change(state, tx, id, :mark)
    check_room(state.threads.origins(marker.id), detected: 0, marked: 1)
    if state.threads.secret_number(marker.id, text) is some(number) { return reply(200, number) }

    add(edit state, tx, marker, [(text, :marked)])
    reply(201, state.threads.origins(marker.id).size)
  })
}

fn reply(status: u16, number: Int) -> Response {
  http.json_of(status, Marked { number, placeholder: masking.placeholder(number) })
}
