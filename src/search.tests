import server/scenarios { TestClient }
import ./scene { hire, mark, open_case, say, sign_up, with_server }

// Every result's excerpt, read one to a page.
fn results(reader: TestClient, phrase: Str) -> List<Text> {
  var found = List<Text>(), from = ""
  loop {
    page = reader.get("/search?q={phrase.percent_encode()}&limit=1&from={from}")
    if page.int_at("items.size") > 0 { found.push(page.text_at("items.0.excerpt")) }
    if page.json_at("next") == "null" { return found }
    from = page.text_at("next")
  }
}

test "a search finds subjects and messages in the reader's own cases" with scenarios {
  with_server(() => {
    (ann, bo) = (sign_up("ann"), sign_up("bo"))
    case = open_case(ann, "Café site", "Hello\nThe CAFE is down\nThanks")
    _ = (say(ann, case, "Any news?"), open_case(bo, "Help", "My cafe"))

    expect results(ann, "cafe") == ["Café site", "The CAFE is down"]
    expect results(hire("sam"), "cafe") == ["My cafe", "Café site", "The CAFE is down"]
    expect ann.get("/search?q=").status() == 400 and ann.get("/search?q=a&from=x").status() == 400
  })
}

test "a secret isn't shown by a search, and can't be found by one" with scenarios {
  with_server(() => {
    ann = sign_up("ann")
    case = open_case(ann, "Help", "password=tiger or maybe zebra")
    expect results(ann, "zebra") == ["password=[hidden-1] or maybe zebra"]
    _ = mark(ann, case, "zebra")

    for guess in ["tiger", "zebra", "ebr", "password=t"] { expect results(ann, guess).is_empty() }
    for phrase in ["maybe", "[hidden-2]"] {
      expect results(ann, phrase) == ["password=[hidden-1] or maybe [hidden-2]"]
    }
  })
}
