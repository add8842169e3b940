// Giving a case a new subject.
import error
import json { Json }
import server/http { Request, Response, SignedIn }
import server/saved_state { Tx }
import server/verbs { Verbs }
import ./access
import ./accounts
import ./cases { Subject }
import ./messages
import ./secrets
import ./state { database, State }

const max_renames = 100

pub fn add_routes(edit router: http.Router<Text>) { router.write("PUT /cases/:id/subject", put) }

pub data NewSubject is Json { subject: Subject }

fn put(caller: SignedIn<Text>, request: Request, id: Str, new: NewSubject) -> Response {
  database.write(request, caller, (state, tx) => rename_case(edit state, tx, id, new))
}

pub fn rename_case(edit state: State, tx: Tx, id: Str, new: NewSubject) -> Response {
  writer = access.to_change(state, tx, id, :write)
  count = state.renames.count_under(writer.id)
  if count >= max_renames {
    fail error.conflict("This case has been renamed too many times.", code: "too_many_renames")
  }

  messages.check_size(writer, new.subject)
  secrets.learn_from(edit state, tx, writer, new.subject)
  state.threads.replace_subject(writer.id, count, new.subject)
  state.renames.insert((writer.id, count + 1), accounts.acting_person(tx))
  state.update_case(writer.id, case => case.size += new.subject.size)
  http.empty(204)
}
