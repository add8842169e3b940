import server/scenarios
import ./scene {
  Cast, column, mark, of_secrets, open_case, say, sign_up, start_reveal, with_case, with_server,
}

test "the list says where each secret is, and who may have seen it" with scenarios {
  with_case("Hello", subject: "tiger fails", (case, Cast { ann, eve, sam, .. }) => {
    _ = say(ann, case, "[hidden-2] and so on\npw=zebra\nDB=mysql://app:llama@db # koala")
    for text in ["tiger", "koala", "unwritten"] { _ = mark(eve, case, text) }
    _ = start_reveal(eve, case, 2)

    listed = ann.get("{case}/secrets")
    expect column(listed, "kind") == `"labeled" "connection" "marked" "marked" "marked"`
    expect column(listed, "added_by") == `"ann" "ann" "eve" "eve" "eve"`
    expect column(listed, "was_visible") == "false false true true false"
    expect column(listed, "times_revealed") == "0 1 0 0 0"
    expect listed.json_at("items.1.first_place")
      == `{"message":2,"line":3,"excerpt":"DB=mysql://app:[hidden-2]@db # [hidden-4]"}`
    expect listed.int_at("items.2.first_place.message") == 0
    expect listed.json_at("items.4.first_place") == "null"

    expect column(listed, "known_to") == `[] ["eve"] ["eve"] ["eve"] ["eve"]`
    expect eve.get("{case}/secrets").body
      == listed.body.replace(`"known_to":[]`, `"known_to":null`).replace(`["eve"]`, "null")
    expect sam.get("{case}/secrets").status() == 403
  })
}

test "a secret that was visible is still said to be, once a longer one covers it" with scenarios {
  with_server(() => {
    ann = sign_up("ann")
    (marked, detected) =
      (open_case(ann, "Help", "try zebra99 now"), open_case(ann, "Help", "try zebra99 now"))
    for text in ["zebra", "zebra99"] { _ = mark(ann, marked, text) }
    _ = say(ann, detected, "pw=zebra99\npw=zebra")
    for case in [marked, detected] { expect of_secrets(ann, case, "was_visible") == "true true" }
  })
}

// Otherwise the list would tell the engineer which guesses are pieces of a secret.
test "a piece of what's already hidden looks like text that was never written" with scenarios {
  with_server(() => {
    ann = sign_up("ann")
    case = open_case(ann, "Help", "try zebra99 now")
    for text in ["zebra99", "ebr", "xyz"] { _ = mark(ann, case, text) }
    listed = ann.get("{case}/secrets")
    expect column(listed, "was_visible") == "true false false"
    for i in 1..=2 { expect listed.json_at("items.{i}.first_place") == "null" }
  })
}
