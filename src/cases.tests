import server/scenarios { TestClient }
import ./scene { open_case, refusal, sign_up, with_server }

fn count_listed(reader: TestClient, query: Str) -> Int {
  reader.get("/cases{query}").int_at("items.size")
}

test "a customer has up to 1,000 cases, open or closed, and lists up to 200 at once"
    with scenarios {
  set_time_limit(120s)
  with_server(() => {
    (ann, bob) = (sign_up("ann"), sign_up("bob"))
    cases = List.filled_by(1_000, _ => open_case(bob, "Help", "Hello"))
    expect bob.post("{cases[0]}/close", "").status() == 200
    one_more = `{"subject":"Help","text":"Hello"}`
    expect refusal(bob.post("/cases", one_more)) == "409 too_many_cases"
    expect ann.post("/cases", one_more).status() == 201

    expect count_listed(bob, "") == 50 and count_listed(bob, "?limit=200") == 200
    for limit in [0, 201] { expect bob.get("/cases?limit={limit}").status() == 400 }
  })
}
