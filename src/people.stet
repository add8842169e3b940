// Who takes part in a case.
import error
import json { Json }
import server/http { Request, Response, SignedIn, Staff }
import server/verbs { Verbs }
import ./access
import ./state { database, Person, staff_role }

const max_guests = 50

pub fn add_routes(edit router: http.Router<Text>) {
  router.write("PUT /cases/:id/engineer", assign)
  router.write("POST /cases/:id/guests", invite)
  router.write("DELETE /cases/:id/guests/:name", remove_guest)
}

data Named is Json { name: Text }

fn assign(caller: Staff<Text>, request: Request, id: Str, named: Named) -> Response {
  database.write(request, caller, (state, tx) => {
    assigner = access.to_assign(state, tx, id)
    member = tx.members.by_name(named.name) else fail no_such_member()
    if member.role < staff_role or member.id == assigner.case.customer.id {
      fail error.conflict(
        "The engineer has to be on the staff, and not the customer.",
        code: "not_an_engineer",
      )
    }

    engineer = Person { id: member.id, name: member.name }
    state.update_case(assigner.id, case => {
      if case.engineer != engineer { case.shift += 1 }
      case.engineer = engineer
    })

    http.empty(204)
  })
}

fn invite(caller: SignedIn<Text>, request: Request, id: Str, named: Named) -> Response {
  database.write(request, caller, (state, tx) => {
    host = access.to_change(state, tx, id, :invite)
    member = tx.members.by_name(named.name) else fail no_such_member()
    guest = Person { id: member.id, name: member.name }
    if guest.id == host.case.customer.id or host.case.guests.has(guest) { return http.empty(204) }
    if host.case.guests.size >= max_guests {
      fail error.conflict("This case has too many guests.", code: "too_many_guests")
    }

    state.update_case(host.id, case => case.guests.push(guest))
    http.empty(204)
  })
}

fn remove_guest(caller: SignedIn<Text>, request: Request, id: Str, name: Str) -> Response {
  database.write(request, caller, (state, tx) => {
    tx.allow_when_full()
    guest_id = error.found(tx.members.by_name(name)).id
    remover = access.to_remove_guest(state, tx, id, guest_id)
    at = error.found(remover.case.guests.find_where(guest => guest.id == guest_id))
    state.update_case(remover.id, case => { _ = case.guests.remove(at) })
    http.empty(204)
  })
}

fn no_such_member() -> error.Error {
  error.new(404, "Nobody has that name.", code: "no_such_member")
}
