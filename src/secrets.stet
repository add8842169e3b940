// Marking a secret that was missed.
import error
import json { Json }
import server/http { Request, Response, SignedIn }
import server/verbs { Verbs }
import ./access
import ./accounts
import ./masking { SecretText }
import ./state { database }
import ./threads { Origin, Secret }

const max_marks = 200

pub fn add_routes(edit router: http.Router<Text>) {
  router.write("POST /cases/:id/secrets", create)
}

type MarkedText = Text where it.size <= 8_192, "must have at most 8,192 bytes"
data Mark is Json { text: MarkedText }
data Marked is Json { number: Int, placeholder: Text }

// The text needn't be in the thread yet. Refusing one that isn't would let the caller test, for
// free and unseen, whether it's part of another secret.
fn create(caller: SignedIn<Text>, request: Request, id: Str, sent: Mark) -> Response {
  text = error.check_field("text", SecretText.of(sent.text.trim()), "must have at least 3 bytes")
  if text.contains(masking.placeholder_start) {
    fail error.bad_request("Leave out the placeholder, and mark the rest.", code: "has_placeholder")
  }

  database.write(request, caller, (state, tx) => {
    marker = access.to_change(state, tx, id)
    if state.threads.secret_number(marker.id, text) is some(number) { return reply(200, number) }

    origins = state.threads.origins(marker.id)
    if origins.count(origin => origin.kind is :marked) >= max_marks {
      fail error.conflict("This case has too many marked secrets.", code: "too_many_secrets")
    }

    origin = Origin {
      kind: :marked,
      added_by: accounts.acting_person(tx).name,
      added_at: tx.now,
      texts_before: state.threads.text_count(marker.id),
    }

    state.threads.add_secrets(marker.id, [Secret { text, origin }])
    reply(201, origins.size + 1)
  })
}

fn reply(status: u16, number: Int) -> Response {
  http.json_of(status, Marked { number, placeholder: masking.placeholder(number) })
}
