// Tests of the whole server, which find each route by themselves.
import tasks
import server/access_test { Customer }
import server/request_search
import server/scenarios { Reply, TestClient, anonymous }
import server/two_worlds
import ./scene {
  Cast, assign, clear, hire, invite, log_in, mark, open_case, rename, say, share, sign_up,
  start_reveal, thread, with_server,
}

fn set_up_customer(name: Str) -> Customer {
  (owner, spare) = (sign_up(name), log_in(name))
  case = open_case(owner, "The site of {name}", "{name} needs help\npassword=tiger")
  engineer = hire("{name}eng")
  _ = assign(engineer, case, "{name}eng")
  _ = engineer.get(start_reveal(engineer, case, 1).text_at("path"))
  _ = (share(engineer, case, 1), owner.get(start_reveal(owner, case, 1).text_at("path")))
  _ = owner.post("{case}/messages", `{"text":"As I said","quote":1}`)
  _ = rename(owner, case, "The shop of {name}")
  closed = open_case(owner, "An old case of {name}", "token=zebra")
  _ = clear(owner, closed, 1)
  _ = (owner.post("{closed}/close", ""), owner.get("{closed}/changes"))
  _ = owner.get("/search?q={name}&from={owner.get("/search?q={name}&limit=1").text_at("next")}")
  (guest, former_guest) = (sign_up("{name}guest"), sign_up("{name}former"))
  for each_guest in [guest, former_guest] { _ = invite(owner, case, each_guest.name) }
  Customer {
    people: [owner, guest],
    staff: [log_in("boss"), engineer],
    staff_only: [
      "/staff/*",
      "/cases/:id/engineer",
      "/cases/:id/secrets/:number/share",
    ],
    refused: [
      (guest, "/cases/:id/reveals"),
      (guest, "/cases/:id/reveals/:number"),
      (guest, "/cases/:id/secrets/*"),
      (guest, "/cases/:id/subject"),
    ],
    leavers: [
      (spare, spare.new_request("POST", "/logout", "")),
      (former_guest, owner.new_request("DELETE", "{case}/guests/{name}former", "")),
    ],
  }
}

test "each route keeps customers apart" with scenarios {
  set_time_limit(5m)

  // A customer may invite any member by name, including another customer.
  access_test.run(with_server, set_up_customer, [
    :shared_input("POST /cases/:id/guests", "name"),
    :shared_input("DELETE /cases/:id/guests/:name", "name"),
    // The test would hire the former guest, who could then read the case. people.tests covers it.
    :untested("PUT /staff/:name"),
  ])
}

test "the health check needs no token" with scenarios {
  with_server(() => { expect anonymous().get("/healthz").status() == 200 })
}

test "no sequence of requests breaks a rule" (seed: request_search.Seed) with scenarios {
  request_search.run(with_server, seed, set_up_customer)
}

// Pastes a password where it's detected, and another where it's missed and then marked. Returns the
// engineer's reveal of the first.
fn paste_secrets(
  customer: TestClient,
  engineer: TestClient,
  case: Str,
  detected: Str,
  missed: Str,
) -> Reply {
  _ = say(customer, case, "I tried {missed} and {detected}")
  _ = say(customer, case, "DB_PASSWORD={detected}")
  _ = customer.post("{case}/messages", `{"text":"As I said","quote":2}`)
  _ = rename(customer, case, "{missed} and {detected} fail")
  _ = mark(customer, case, missed)
  engineer.get(start_reveal(engineer, case, 1).text_at("path"))
}

// The scene runs in two worlds whose secrets differ, even in length. Then a guest, a colleague and
// a stranger try every route, and the test fails if they're sent anything different.
test "guests and other staff can tell nothing about a secret" with scenarios {
  set_time_limit(5m)
  two_worlds.run(with_server, worlds => {
    cast = Cast()
    Cast { ann, eve, sam, gil } = cast
    case = cast.open("Hello")
    _ = (sign_up("hal"), invite(ann, case, "hal"))
    outsiders = [gil, sam, sign_up("bo")]
    _ = worlds.secretly_either(
      owner: eve,
      outsiders: outsiders,
      () => paste_secrets(ann, eve, case, "tiger", "zebra"),
      () => paste_secrets(ann, eve, case, "hippopotamus", "yak"),
    )

    for outsider in outsiders {
      _ = (outsider.delete("{case}/guests/hal"), outsider.delete("/staff/eve"))
    }

    worlds.also_get(["/search?q=tig", "/search?q=zebra", "/search?q=tried"])
  })
}

test "guests and other staff can't tell that a secret was revealed" with scenarios {
  set_time_limit(5m)
  two_worlds.run(with_server, worlds => {
    cast = Cast()
    Cast { ann, eve, sam, gil } = cast
    (case, newer) = (cast.open("pw=tiger"), open_case(ann, "More", "Hello"))
    _ = invite(ann, newer, "gil")
    scenarios.wait(1m)
    _ = worlds.secretly(owner: ann, outsiders: [gil, sam], () => {
      _ = start_reveal(ann, case, 1)
      start_reveal(eve, case, 1)
    })

    for outsider in [gil, sam] {
      _ = (outsider.delete("{case}/guests/ann"), outsider.delete("/staff/eve"))
    }

    worlds.also_get(["/cases?limit=1", "/digest?limit=1"])
  })
}

fn write_once(customer: TestClient, case: Str, step: Int) -> Reply {
  client = customer.with_header("idempotency-key", "key-{step}")
  if step == 0 { say(client, case, "password=tiger") } else { mark(client, case, "zebra") }
}

test "whatever fails, an acknowledged secret stays masked, and a retry adds nothing"
    with scenarios {
  with_server(() => {
    ann = sign_up("ann")
    case = open_case(ann, "Help", "tiger zebra")
    replies = simulate(() => tasks.map_index(2, step => write_once(ann, case, step)))

    // Each change is saved whole or not at all.
    saved = thread(ann, case)
    expect (saved.size == 2) == not saved[0].contains("tiger")
    for step, secret in ["tiger", "zebra"] {
      if replies[step].end is :status(201) { expect not saved[0].contains(secret) }
    }

    for step in 0..2 { expect write_once(ann, case, step).status() == 201 }
    expect thread(ann, case).size == 2 and ann.get("{case}/secrets").int_at("items.size") == 2
  })
}
