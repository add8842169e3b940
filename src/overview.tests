import server/scenarios { TestClient, wait }
import ./scene {
  Cast, assign, hire, invite, log_in, mark, open_case, say, sign_up, start_reveal, with_case,
  with_server,
}

fn subjects(reader: TestClient, path: Str) -> Text {
  page = reader.get(path)
  List.filled_by(page.int_at("items.size"), i => page.text_at("items.{i}.case.subject")).join(" ")
}

test "each reader's list has their own cases, the most recent first" with scenarios {
  with_server(() => {
    (ann, bo, eve) = (sign_up("ann"), sign_up("bo"), hire("eve"))
    (first, second) = (open_case(ann, "one", "Hello"), open_case(ann, "two", "Hello"))
    _ = open_case(bo, "three", "Hello")
    _ = (invite(ann, second, "bo"), assign(eve, first, "eve"), say(eve, first, "Hi"))

    expect subjects(ann, "/cases") == "one two" and subjects(bo, "/cases") == "three two"
    expect subjects(eve, "/cases") == "one three two" and subjects(eve, "/cases?mine=true") == "one"
    expect subjects(eve, "/cases?from={eve.get("/cases?limit=2").text_at("next")}") == "two"

    _ = (ann.delete("{second}/guests/bo"), log_in("boss").delete("/staff/eve"))
    expect subjects(bo, "/cases") == "three" and subjects(eve, "/cases") == ""
  })
}

test "previews and digests are masked by a later mark" with scenarios {
  with_server(() => {
    ann = sign_up("ann")
    case = open_case(ann, "tiger fails", "I tried tiger")
    _ = mark(ann, case, "tiger")
    expect ann.get("/cases").text_at("items.0.last_message.text") == "I tried [hidden-1]"
    expect ann.get("/digest").text_at("items.0.latest_messages.0.text") == "I tried [hidden-1]"
    for path in ["/cases", "/digest"] { expect subjects(ann, path) == "[hidden-1] fails" }
  })
}

test "a digest has the last day's news, as far as the reader may know it" with scenarios {
  with_case("password=tiger", (case, Cast { ann, eve, gil, .. }) => {
    wait(25h)
    expect subjects(ann, "/digest") == ""
    expect subjects(ann, "/digest?since=2027-01-01T00:00:00Z") == "Help"

    _ = start_reveal(eve, case, 1)
    expect ann.get("/digest").int_at("items.0.new_reveal_count") == 1
    expect subjects(gil, "/digest") == ""

    for i in 0..4 { _ = say(eve, case, "Step {i}") }
    _ = eve.post("{case}/close", "")
    expect gil.get("/digest").int_at("items.0.new_message_count") == 4
    expect gil.get("/digest").text_at("items.0.latest_messages.0.text") == "Step 1"
    expect gil.get("/digest").json_at("items.0.secrets_to_change") == "null"
    expect ann.get("/digest").int_at("items.0.secrets_to_change") == 1
  })
}

test "a guest's list doesn't show when a secret was revealed" with scenarios {
  with_case("password=tiger", (case, Cast { ann, eve, gil, .. }) => {
    wait(2h)
    _ = start_reveal(eve, case, 1)
    expect subjects(gil, "/cases?since=2027-03-01T10:00:00Z") == ""
    expect subjects(ann, "/cases?since=2027-03-01T10:00:00Z") == "Help"
  })
}

// The case still names her as its engineer.
test "a dismissed engineer who is now a guest gets a guest's list" with scenarios {
  with_case("password=tiger", (case, Cast { ann, eve, .. }) => {
    newer = open_case(ann, "More", "Hello")
    _ = (invite(ann, case, "eve"), invite(ann, newer, "eve"))
    _ = start_reveal(eve, case, 1)
    expect subjects(eve, "/cases?mine=true") == "Help More"

    _ = log_in("boss").delete("/staff/eve")
    expect start_reveal(ann, case, 1).status() == 201
    expect subjects(eve, "/cases") == "More Help"
  })
}

test "the customer's reveal is news for her and the engineer alone" with scenarios {
  with_case("password=tiger", (case, Cast { ann, eve, sam, gil }) => {
    wait(25h)
    _ = start_reveal(ann, case, 1)
    for reader in [ann, eve] {
      expect reader.get("/digest?mine=true").int_at("items.0.new_reveal_count") == 1
    }

    for reader in [gil, sam] { expect subjects(reader, "/digest") == "" }
  })
}
