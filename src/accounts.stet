// Signing up, logging in, and who is on the staff.
import error
import server/http { Anyone, NoLimit, Request, Response, SignedIn, Staff }
import server/members
import server/saved_state { Tx }
import server/verbs { Verbs }
import ./access
import ./state { admin_role, database, Person, staff_role, State }

pub fn add_routes(edit router: http.Router<Text>) {
  router.write("POST /logout", log_out)
  router.write("PUT /staff/:name", add_to_staff)
  router.write("DELETE /staff/:name", remove_from_staff)

  // These hash a password, so they get a longer time limit.
  router.with(members.slow, group => {
    group.write("POST /join", join)
    group.write("POST /login", log_in)
  })
}

// The member that a signed-in route's change is made for.
pub fn acting_person(tx: Tx) -> Person {
  member = tx.members.get(tx.user_id) else panic("members are never removed")
  Person { id: tx.user_id, name: member.name }
}

// server/members limits how often these two are called.
fn join(_: Anyone<NoLimit>, request: Request) -> Response {
  // The library finds nobody by an address that isn't confirmed.
  if members.login_in(request, "name").name.has('@') {
    fail error.bad_request(
      "A name can't have an @. We don't confirm email addresses, so anyone could take yours.",
      code: "bad_name",
    )
  }

  members.sign_up_by_name(request, database)
}

fn log_in(_: Anyone<NoLimit>, request: Request) -> Response {
  members.log_in_by_name(request, database)
}

fn log_out(caller: SignedIn<Text>, request: Request) -> Response {
  members.log_out(request, caller, database)
}

fn add_to_staff(caller: Staff<Text>, request: Request, name: Str) -> Response {
  set_role(caller, request, name, staff_role)
}

fn remove_from_staff(caller: Staff<Text>, request: Request, name: Str) -> Response {
  set_role(caller, request, name, 0)
}

fn set_role(caller: Staff<Text>, request: Request, name: Str, role: Int) -> Response {
  claim before members.set_role(_, _, _, _, _) { caller.role >= admin_role }

  access.permit_managing_staff(caller)
  database.write(request, caller, (state, tx) => {
    member = error.found(tx.members.by_name(name))
    members.set_role(edit tx, member.id, role, members.as_staff(caller), database)
    if role < staff_role { end_shifts(edit state, member.id) }
    http.empty(204)
  })
}

// Without this, hiring an engineer again would bring their last reveals back.
fn end_shifts(edit state: State, engineer_id: Str) {
  for id in state.cases.all_with_key(it => it.reader, engineer_id).keys() {
    case = state.cases.get(id) else panic("the key is in use")
    if case.closed_at is none and case.engineer?.id == engineer_id {
      state.update_case(id, theirs => theirs.shift += 1)
    }
  }
}
