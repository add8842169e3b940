// Opening a case.
import error
import json { Json }
import server/http { Created, Reply, Request, Response, SignedIn }
import server/verbs { Verbs }
import ./accounts
import ./state { Case, database }

const max_cases_per_customer = 1_000

pub fn add_routes(edit router: http.Router<Text>) { router.write("POST /cases", open) }

data Opened is Json { id: Text }

fn open(caller: SignedIn<Text>, request: Request) -> Response {
  database.write(request, caller, (state, tx) => {
    if state.cases.count_by(it => it.customer, tx.user_id) >= max_cases_per_customer {
      fail error.conflict("You have too many cases.", code: "too_many_cases")
    }

    id = tx.new_id()
    state.cases.insert(id, Case { customer: accounts.acting_person(tx), opened_at: tx.now })
    Created(Opened { id }).respond()
  })
}
