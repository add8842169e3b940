// Who may do what. Handlers reach a case only through this module.
import error
import server/http { SignedIn }
import server/saved_state { Tx }
import ./state { Case, State }

// Someone's part in one case.
pub type Part = customer

fn part_in(case: Case, member_id: Str) -> Part? {
  if case.customer.id == member_id { :customer } else { none }
}

// A case, and the caller's part in it.
pub check Access { pub readonly id: Text, pub readonly case: Case, pub readonly part: Part }

// A case that the member has no part in gets 404, as if it didn't exist.
fn admit(state: State, member_id: Str, id: Str) -> Access {
  case = error.found(state.cases.get(id))
  part = error.found(part_in(case, member_id))
  Access { id, case, part }
}

pub fn to_read(state: State, caller: SignedIn<Text>, id: Str) -> Access {
  admit(state, caller.id, id)
}

pub fn to_change(state: State, tx: Tx, id: Str) -> Access { admit(state, tx.user_id, id) }
