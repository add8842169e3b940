// Tests of the whole server, which find each route by themselves.
import server/access_test { Customer }
import server/request_search
import server/scenarios
import ./scene { assign, hire, log_in, open_case, sign_up, with_server }

fn set_up_customer(name: Str) -> Customer {
  (owner, spare) = (sign_up(name), log_in(name))
  case = open_case(owner, "The site of {name}", "{name} needs help\npassword=tiger")
  engineer = hire("{name}eng")
  _ = assign(engineer, case, "{name}eng")
  Customer {
    people: [owner],
    staff: [log_in("boss"), engineer],
    staff_only: ["/staff/*", "/cases/:id/engineer"],
    leavers: [(spare, spare.new_request("POST", "/logout", ""))],
  }
}

test "each route keeps customers apart" with scenarios {
  set_time_limit(5m)
  access_test.run(with_server, set_up_customer)
}

test "no sequence of requests breaks a rule" (seed: request_search.Seed) with scenarios {
  request_search.run(with_server, seed, set_up_customer)
}
