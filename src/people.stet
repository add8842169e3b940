// Who takes part in a case.
import error
import json { Json }
import server/http { Request, Response, Staff }
import server/verbs { Verbs }
import ./access
import ./state { database, Person, staff_role }

pub fn add_routes(edit router: http.Router<Text>) {
  router.write("PUT /cases/:id/engineer", assign)
}

data Named is Json { name: Text }

fn assign(caller: Staff<Text>, request: Request, id: Str, named: Named) -> Response {
  database.write(request, caller, (state, tx) => {
    assigner = access.to_assign(state, tx, id)
    member = tx.members.by_name(named.name) else fail no_such_member()
    if member.role < staff_role or member.id == assigner.case.customer.id {
      fail error.conflict(
        "The engineer has to be on the staff, and not the customer.",
        code: "not_an_engineer",
      )
    }

    state.update_case(assigner.id, case => case.engineer = Person {
      id: member.id,
      name: member.name,
    })

    http.empty(204)
  })
}

fn no_such_member() -> error.Error {
  error.new(404, "Nobody has that name.", code: "no_such_member")
}
