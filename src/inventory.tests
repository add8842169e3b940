import server/scenarios
import ./scene { assign, hire, mark, open_case, say, sign_up, start_reveal, with_server }

test "the list says where each secret is, and who may have seen it" with scenarios {
  with_server(() => {
    (ann, eve) = (sign_up("ann"), hire("eve"))
    case = open_case(ann, "tiger fails", "Hello")
    _ = assign(eve, case, "eve")
    _ = say(ann, case, "[hidden-2] and so on\npw=zebra\nDB=mysql://app:llama@db # koala")
    for text in ["tiger", "koala", "unwritten"] { _ = mark(eve, case, text) }
    _ = start_reveal(eve, case, 2)

    listed = ann.get("{case}/secrets")
    expect column_of(listed, "kind") == `"labeled" "connection" "marked" "marked" "marked"`
    expect column_of(listed, "added_by") == `"ann" "ann" "eve" "eve" "eve"`
    expect column_of(listed, "was_visible") == "false false true true false"
    expect column_of(listed, "times_revealed") == "0 1 0 0 0"
    expect listed.json_at("items.1.first_place")
      == `{"message":2,"line":3,"excerpt":"DB=mysql://app:[hidden-2]@db # [hidden-4]"}`
    expect listed.int_at("items.2.first_place.message") == 0
    expect listed.json_at("items.4.first_place") == "null"

    expect eve.get("{case}/secrets").body == listed.body
    expect hire("sam").get("{case}/secrets").status() == 403
  })
}

fn column_of(listed: scenarios.Reply, name: Str) -> Text {
  List.filled_by(listed.int_at("items.size"), i => listed.json_at("items.{i}.{name}")).join(" ")
}
