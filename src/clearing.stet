// The customer clears a false alarm, and everyone can then read its text. A mark hides it again.
import error
import server/http { Request, Response, SignedIn }
import server/saved_state { Tx }
import server/verbs { Verbs }
import ./access
import ./state { database, State }

pub fn add_routes(edit router: http.Router<Text>) {
  router.write("POST /cases/:id/secrets/:number/clear", clear)
}

fn clear(caller: SignedIn<Text>, request: Request, id: Str, number: Int) -> Response {
  database.write(request, caller, (state, tx) => {
    clear_secret(edit state, tx, id, number)
    http.empty(204)
  })
}

pub fn clear_secret(edit state: State, tx: Tx, id: Str, number: Int) {
  claim succeeds
    == (access.to_use_secret(old state, tx, id, number, :clear) succeeds
      and (old state).repeat_markers.row((id, number)) is none
      and (old state).threads.all_origins(id).get(number - 1)?.kind is not some(:marked))

  // It clears that secret, and no other.
  claim every case_id: Text, other: Int {
    state.threads.is_cleared(case_id, other)
      == ((old state).threads.is_cleared(case_id, other)
        or (succeeds and case_id == id and other == number))
  }

  customer = access.to_use_secret(state, tx, id, number, :clear)
  if state.is_marked(customer.id, number) {
    fail error.conflict("A secret that has been marked can't be cleared.", code: "marked_secret")
  }

  state.threads.clear(customer.id, number)
}
