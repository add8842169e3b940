// Tests of the whole server, which find each route by themselves.
import server/access_test { Customer }
import server/request_search
import server/scenarios
import ./scene { assign, hire, invite, log_in, open_case, sign_up, start_reveal, with_server }

fn set_up_customer(name: Str) -> Customer {
  (owner, spare) = (sign_up(name), log_in(name))
  case = open_case(owner, "The site of {name}", "{name} needs help\npassword=tiger")
  engineer = hire("{name}eng")
  _ = assign(engineer, case, "{name}eng")
  _ = engineer.get(start_reveal(engineer, case, 1).text_at("path"))
  closed = open_case(owner, "An old case of {name}", "token=zebra")
  _ = (owner.post("{closed}/close", ""), owner.get("{closed}/changes"))
  _ = owner.get("/search?q={name}&from={owner.get("/search?q={name}&limit=1").text_at("next")}")
  (guest, former_guest) = (sign_up("{name}guest"), sign_up("{name}former"))
  for each_guest in [guest, former_guest] { _ = invite(owner, case, each_guest.name) }
  Customer {
    people: [owner, guest],
    staff: [log_in("boss"), engineer],
    staff_only: [
      "/staff/*",
      "/cases/:id/engineer",
      "POST /cases/:id/reveals",
      "/cases/:id/reveals/:number",
    ],
    leavers: [
      (spare, spare.new_request("POST", "/logout", "")),
      (former_guest, owner.new_request("DELETE", "{case}/guests/{name}former", "")),
    ],
  }
}

test "each route keeps customers apart" with scenarios {
  set_time_limit(5m)

  // A customer may invite any member by name, including another customer.
  access_test.run(with_server, set_up_customer, [
    :shared_input("POST /cases/:id/guests", "name"),
    :shared_input("DELETE /cases/:id/guests/:name", "name"),
    // The test would hire the former guest, who could then read the case. people.tests covers it.
    :untested("PUT /staff/:name"),
  ])
}

test "no sequence of requests breaks a rule" (seed: request_search.Seed) with scenarios {
  request_search.run(with_server, seed, set_up_customer)
}
