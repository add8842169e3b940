// Who may do what. Handlers reach a case only through this module.
import error
import server/http { SignedIn }
import server/saved_state { Tx }
import ./state { admin_role, all_staff, Case, on_staff, staff_role, State }

// Someone's part in one case. `staff` is any of the staff but the case's engineer.
pub type Part = customer | engineer | staff | guest

// `list_secrets` covers the lists of a case's secrets and of its reveals.
pub type Action =
  | read
  | write
  | mark
  | assign
  | invite
  | unmask
  | share
  | clear
  | list_secrets
  | close

// Other staff and guests can't write or mark, since a right guess at a secret would come back
// masked.
table may(part: Part, action: Action) -> Bool {
  _                      | :read             => true
  :customer or :engineer | :write or :mark or :unmask or :list_secrets or :close => true
  :customer              | :invite or :clear => true
  :engineer              | :share            => true
  :engineer or :staff    | :assign           => true
  _                      | _                 => false
}

// Once the case is closed, a secret can still be marked, shared or cleared, or revealed by the
// customer.
table needs_open_case(part: Part, action: Action) -> Bool {
  :customer | :unmask                                => false
  _         | :write or :assign or :unmask or :close => true
  _         | :read or :mark or :invite or :share or :clear or :list_secrets => false
}

// The role is today's, so an engineer who leaves the staff loses their cases at once.
fn part_in(case: Case, member_id: Str, role: Int) -> Part? {
  if case.customer.id == member_id { return :customer }
  if role < staff_role {
    return if case.guests.any(guest => guest.id == member_id) { :guest } else { none }
  }

  if case.engineer is some(engineer) and engineer.id == member_id { :engineer } else { :staff }
}

// A case, and the caller's part in it.
pub check Access { pub readonly id: Text, pub readonly case: Case, pub readonly part: Part }

pub fn Access.may(self, action: Action) -> Bool { may(@part, action) }

spec fn is_insider(state: State, member_id: Str, role: Int, id: Str) -> Bool {
  state.cases.row(id) is some(case)
    and (case.customer.id == member_id
      or role >= staff_role
      or any guest in case.guests { guest.id == member_id })
}

spec fn is_engineer(state: State, member_id: Str, role: Int, id: Str) -> Bool {
  role >= staff_role
    and state.cases.row(id)?.engineer is some(engineer)
    and engineer.id == member_id
}

spec fn is_customer(state: State, member_id: Str, id: Str) -> Bool {
  state.cases.row(id) is some(case) and case.customer.id == member_id
}

spec fn is_added_or_shared(state: State, id: Str, number: Int) -> Bool {
  state.shares.row((id, number)) is not none
    or (state.threads.all_origins(id).get(number - 1) is some(origin)
      and state.cases.row(id)?.customer.name == origin.added_by)
}

// Who may do what, as README.md has it. This doesn't use the tables above, since it checks them.
spec fn is_allowed(state: State, member_id: Str, role: Int, id: Str, action: Action) -> Bool {
  stored = state.cases.row(id) else return false
  is_open = stored.closed_at is none
  customer = is_customer(state, member_id, id)
  engineer = is_engineer(state, member_id, role, id)
  match action {
    :read => is_insider(state, member_id, role, id)
    :write | :close => is_open and (customer or engineer)
    :mark | :list_secrets => customer or engineer
    :invite | :clear => customer
    :assign => is_open and role >= staff_role and not customer
    :unmask => customer or (is_open and engineer)
    :share => engineer and not customer
  }
}

// A case that the member has no part in gets 404, as if it didn't exist.
fn admit(state: State, member_id: Str, role: Int, id: Str, action: Action) -> Access {
  claim succeeds == is_allowed(state, member_id, role, id, action)
  claim if succeeds { result.id == id and is_insider(state, member_id, role, id) }
  claim if succeeds {
    (result.part is :customer) == is_customer(state, member_id, id)
  }

  claim if succeeds and result.may(:list_secrets) {
    is_allowed(state, member_id, role, id, :list_secrets)
  }

  claim if not is_insider(state, member_id, role, id) { fails refusal and refusal.status == 404 }

  case = error.found(state.cases.get(id))
  part = error.found(part_in(case, member_id, role))
  if not may(part, action) { fail not_allowed() }
  if case.closed_at is not none and needs_open_case(part, action) {
    fail error.conflict("The case is closed.", code: "case_closed")
  }

  Access { id, case, part }
}

fn not_allowed() -> error.Error {
  error.forbidden("You aren't allowed to do that.", code: "not_allowed")
}

pub fn to_read(state: State, caller: SignedIn<Text>, id: Str, action: Action) -> Access {
  claim succeeds == is_allowed(state, caller.id, caller.role, id, action)

  admit(state, caller.id, caller.role, id, action)
}

// Returns none for a case that the caller may not read.
pub fn to_list(state: State, caller: SignedIn<Text>, id: Str) -> Access? {
  claim (result is not none) == is_insider(state, caller.id, caller.role, id)
  claim if result is some(reader) {
    (reader.part is :customer) == is_customer(state, caller.id, id)
  }

  claim if result is some(reader) and reader.may(:list_secrets) {
    is_allowed(state, caller.id, caller.role, id, :list_secrets)
  }

  case = try state.cases.get(id)
  part = try part_in(case, caller.id, caller.role)
  Access { id, case, part }
}

// The key in the cases' `reader` index that the caller's cases are under. Each still needs
// `to_list`.
pub fn reader_key(caller: SignedIn<Text>, only_own: Bool) -> Text {
  if caller.role >= staff_role and not only_own { all_staff } else { caller.id }
}

// The same for their `activity` index.
pub fn activity_key(caller: SignedIn<Text>, only_own: Bool) -> Text {
  if caller.role < staff_role { return caller.id }
  if only_own { on_staff(caller.id) } else { all_staff }
}

pub fn to_change(state: State, tx: Tx, id: Str, action: Action) -> Access {
  claim succeeds == is_allowed(state, tx.user_id, tx.role, id, action)

  admit(state, tx.user_id, tx.role, id, action)
}

// Any of the staff may assign a case that has no engineer. After that it takes its engineer or an
// admin, or everyone on the staff could get at its secrets.
pub fn to_assign(state: State, tx: Tx, id: Str) -> Access {
  claim succeeds
    == (is_allowed(state, tx.user_id, tx.role, id, :assign)
      and (state.cases.row(id)?.engineer is none
        or is_engineer(state, tx.user_id, tx.role, id)
        or tx.role >= admin_role))

  assigner = to_change(state, tx, id, :assign)
  may_take_over = assigner.part is :engineer or tx.role >= admin_role
  if assigner.case.engineer is not none and not may_take_over { fail not_allowed() }
  assigner
}

// The customer may remove any guest, and a guest may leave.
pub fn to_remove_guest(state: State, tx: Tx, id: Str, guest_id: Str) -> Access {
  claim succeeds
    == (is_customer(state, tx.user_id, id)
      or (guest_id == tx.user_id and is_insider(state, tx.user_id, tx.role, id)))

  to_change(state, tx, id, if guest_id == tx.user_id { :read } else { :invite })
}

// For an action on the secret with this number.
pub fn to_use_secret(state: State, tx: Tx, id: Str, number: Int, action: Action) -> Access {
  claim succeeds
    == (is_allowed(state, tx.user_id, tx.role, id, action)
      and 1 <= number <= state.threads.all_secrets(id).size
      and if is_customer(state, tx.user_id, id) { is_added_or_shared(state, id, number) })

  user = to_change(state, tx, id, action)
  if not 1 <= number <= state.threads.origins(user.id).size {
    fail error.new(404, "The case has no secret with that number.", code: "no_such_secret")
  }

  if user.part is :customer and not state.is_open_to_customer(user.id, number) {
    fail error.forbidden("The engineer hasn't shared that secret.", code: "not_shared")
  }

  user
}

pub const reveal_duration = 60s

// The text of the secret that a saved reveal is for. It's shown only to whoever made the reveal,
// while that lasts. For an engineer, the case also has to have stayed theirs and open.
pub fn revealed_secret(
  state: State,
  caller: SignedIn<Text>,
  id: Str,
  number: Int,
  now: Moment,
) -> Text {
  spec by_customer = is_customer(state, caller.id, id)
  claim if succeeds and not by_customer {
    is_engineer(state, caller.id, caller.role, id) and state.cases.row(id)?.closed_at is none
  }

  claim if succeeds {
    state.reveals.row((id, number)) is some(row)
      and row.by.id == caller.id
      and (by_customer or state.cases.row(id)?.shift == row.shift)
      and 0s <= now - row.revealed_at < 60s
      and state.threads.all_secrets(id).get(row.secret - 1) is some(secret)
      and result == secret
  }

  // And for that long, it does answer.
  claim if is_allowed(state, caller.id, caller.role, id, :unmask)
      and state.reveals.row((id, number)) is some(row)
      and row.by.id == caller.id
      and (by_customer or state.cases.row(id)?.shift == row.shift)
      and 0s <= now - row.revealed_at < 60s {
    succeeds
  }

  // The close doesn't end the customer's reveals, so it isn't why the engineer is refused one.
  found = state.reveals.get((id, number))
  is_customers = found is some(row) and state.cases.get(id)?.customer.id == row.by.id
  viewer = to_read(state, caller, id, if is_customers { :list_secrets } else { :unmask })
  listed = error.found(found)
  if listed.by.id != caller.id { fail not_allowed() }

  age = now - listed.revealed_at  // It's negative if the clock has been set back.
  shift_ended = not is_customers and listed.shift != viewer.case.shift
  if shift_ended or not 0s <= age < reveal_duration {
    fail error.new(410, "That reveal has ended.", code: "reveal_ended")
  }

  state.threads.unmasked_secret(viewer.id, listed.secret) else panic("secrets are never removed")
}

pub fn permit_managing_staff(caller: http.Staff<Text>) {
  claim succeeds == (caller.role >= admin_role)

  if caller.role < admin_role { fail not_allowed() }
}
