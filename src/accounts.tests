import json
import server/scenarios { Reply, anonymous }
import ./scene { refusal, with_server }

fn send_login(path: Str, name: Str) -> Reply {
  anonymous()
    .post(path, json.object().put("name", name).put("password", "a long password").finish())
}

test "a name with an @ is refused" with scenarios {
  with_server(() => {
    for name in ["gil@example.com", "eve@host", "@gil"] {
      refused = send_login("/join", name)
      expect refusal(refused) == "400 bad_name" and refused.contains("@")
      expect send_login("/login", name).status() == 401
    }

    expect anonymous().post("/join", "name=gil%40b&password=a+long+password", :form).status() == 400
  })
}
