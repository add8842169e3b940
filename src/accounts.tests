import json
import server/scenarios { Reply, anonymous }
import ./scene { assign, invite, open_case, refusal, sign_up, with_server }

fn send_login(path: Str, name: Str) -> Reply {
  anonymous()
    .post(path, json.object().put("name", name).put("password", "a long password").finish())
}

test "a name with an @ is refused" with scenarios {
  with_server(() => {
    for name in ["gil@example.com", "eve@host", "@gil"] {
      refused = send_login("/join", name)
      expect refusal(refused) == "400 bad_name" and refused.contains("@")
      expect send_login("/login", name).status() == 401
    }

    expect anonymous().post("/join", "name=gil%40b&password=a+long+password", :form).status() == 400
  })
}

// What may be trimmed, folded, escaped or taken for an address on its way to a lookup.
const odd_parts = `@|@example.com|＠b.c|.|..|/|\| |%|%2F|+|?|#|:|;|*|"|É|İ|ß|😀|`
  + "e\u{301}|\u{a0}|\u{200b}|{"x".repeat(61)}"

test "whoever can sign up can be invited, hired and assigned" (drawn: Text) with scenarios {
  set_time_limit(120s)
  with_server(() => {
    (ann, boss) = (sign_up("ann"), scene.log_in("boss"))
    case = open_case(ann, "Help", "Please")
    parts = odd_parts.split('|').list()
    for name in parts.flat_map(part => [copy part, "gil{part}", "{part}gil"]) + ["hal{drawn}"] {
      joined = send_login("/join", name)
      if joined.status() != 200 {
        expect refusal(joined) is "400 bad_name" | "409 taken"
        continue
      }

      expect invite(ann, case, name).status() == 204
      expect ann.get(case).text_at("guests.0") == joined.text_at("name")
      expect ann.delete("{case}/guests/{name.percent_encode()}").status() == 204
      expect boss.put("/staff/{name.percent_encode()}", "").status() == 204
      expect assign(boss, case, name).status() == 204
    }
  })
}
