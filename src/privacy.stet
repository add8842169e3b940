// Proves that a refused write tells its writer nothing about a secret. Nothing calls this code.
import error
import server/http { Response }
import server/saved_state { Tx }
import ./messages { NewMessage }
import ./renaming { NewSubject }
import ./secrets { Mark }
import ./state { State }
import ./threads { Threads }

// The writes that main.stet lets compare text with an existing case's secrets.
pub type Write = message(NewMessage) | mark(Mark) | rename(NewSubject)

type Outcome = accepted | failed(error.Error) | refused(Response)

fn make(edit state: State, tx: Tx, id: Str, write: Write) -> Response {
  match write {
    :message(new) => messages.add_message(edit state, tx, id, new)
    :mark(sent) => secrets.add_mark(edit state, tx, id, sent)
    :rename(new) => renaming.rename_case(edit state, tx, id, new)
  }
}

fn outcome_of(state: State, tx: Tx, id: Str, write: Write) -> Outcome {
  var scratch = copy state

  // allow(lost-edit): only the reply is compared
  response = make(edit scratch, tx, id, write) catch failure { return :failed(failure) }
  if response.status < 400 { :accepted } else { :refused(response) }
}

// Put any other texts and secrets in place of the saved ones, so long as the case's list of secrets
// looks the same. Then a write is still accepted, or it gets the very same refusal. This says
// nothing of the store's own refusals, such as the 422 for a write that takes too long.
pub fn secrets_change_no_refusal(
  edit state: State,
  take other: Threads,
  tx: Tx,
  id: Str,
  write: Write,
) -> ProofOnly<Bool> fails nothing {
  claim result

  if other.origins(id) != state.threads.origins(id) { return proof_only(true) }
  before = outcome_of(state, tx, id, write)
  state.threads = other
  after = outcome_of(state, tx, id, write)
  proof_only(identical(before, after))
}
