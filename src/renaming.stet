// Giving a case a new subject.
import error
import json { Json }
import server/http { Request, Response, SignedIn }
import server/saved_state { Tx }
import server/verbs { Verbs }
import ./access
import ./accounts
import ./cases { Subject }
import ./detect/detect
import ./secrets
import ./state { Case, database, State }
import ./texts
import ./threads { Threads }

const max_renames = 100

pub fn add_routes(edit router: http.Router<Text>) { router.write("PUT /cases/:id/subject", put) }

pub data NewSubject is Json { subject: Subject }

fn put(caller: SignedIn<Text>, request: Request, id: Str, new: NewSubject) -> Response {
  database.write(request, caller, (state, tx) => rename_case(edit state, tx, id, new))
}

// All of the write belongs here, since this is what privacy.stet's proof covers.
pub fn rename_case(edit state: State, tx: Tx, id: Str, new: NewSubject) -> Response {
  // A refusal changes nothing, and comes before any comparison with the secrets.
  claim if fails {
    identical(state, old state)
      and Threads.add_secrets never called
      and Threads.replace_subject never called
  }

  // An accepted subject is message 0, exactly as it was sent, and is counted toward both limits.
  // Nothing else about the case changes, such as when it was last active.
  spec renamed = (old state).renames.count_under(id)
  claim if succeeds {
    state.threads.written(id, 0) == some(new.subject.bytes)
      and identical(state.messages, (old state).messages)
      and state.renames.count_under(id) == renamed + 1 <= 100
      and (old state).cases.row(id) is some(was)
      and state.cases.row(id) == some(Case { ..was, size: was.size + new.subject.size })
      and was.size + new.subject.size <= 2 << 20
  }

  // A rename that's allowed is accepted, if it fits.
  claim if access.to_change(old state, tx, id, :write) returns writer
      and detect.find_secrets(new.subject) returns findings
      and renamed < 100
      and writer.case.size + new.subject.size <= 2 << 20
      and (old state).threads.origins(id).count(origin => origin.kind is not :marked)
          + findings.size
        <= 1_000 {
    succeeds and result.status == 204
  }

  writer = access.to_change(state, tx, id, :write)
  if state.renames.count_under(writer.id) >= max_renames {
    fail error.conflict("This case has been renamed too many times.", code: "too_many_renames")
  }

  texts.check_size(writer, new.subject)
  secrets.learn_from(edit state, tx, writer, new.subject)
  version = texts.replace_subject(edit state, writer.id, new.subject)
  state.renames.insert((writer.id, version), accounts.acting_person(tx))
  http.empty(204)
}
