// An engineer opens a secret to the customer. The thread stays as it is.
import server/http { Request, Response, SignedIn }
import server/verbs { Verbs }
import ./access
import ./accounts
import ./state { database }

pub fn add_routes(edit router: http.Router<Text>) {
  router.write("POST /cases/:id/secrets/:number/share", share)
}

fn share(caller: SignedIn<Text>, request: Request, id: Str, number: Int) -> Response {
  database.write(request, caller, (state, tx) => {
    engineer = access.to_use_secret(state, tx, id, number, :share)
    if not state.shares.has((engineer.id, number)) {
      state.shares.insert((engineer.id, number), accounts.acting_person(tx))
    }

    http.empty(204)
  })
}
