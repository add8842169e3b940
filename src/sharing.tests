import server/scenarios { wait }
import ./scene { Cast, assign, log_in, open_case, refusal, say, sign_up, thread, with_case }

test "a share lasts for good, and changes nothing but the secret's entry" with scenarios {
  with_case("Site down", (case, Cast { ann, eve, sam, .. }) => {
    _ = (say(eve, case, "pw=tiger\npw=zebra"), open_case(ann, "More", "Hi"))
    wait(25h)
    (entries, cases) = (ann.get("{case}/secrets").body, ann.get("/cases").body)

    expect scene.share(eve, case, 2).status() == 204
    listed = ann.get("{case}/secrets")
    expect listed.json_at("items.0.shared") == "false"
      and listed.json_at("items.1.shared") == "true"
    expect listed.body.replace(`"shared":true`, `"shared":false`) == entries
    expect thread(ann, case) == ["Site down", "pw=[hidden-1]\npw=[hidden-2]"]
    expect ann.get("/cases").body == cases and ann.get("/digest").int_at("items.size") == 0

    _ = (
      assign(eve, case, "sam"),
      log_in("boss").delete("/staff/eve"),
      ann.post("{case}/close", ""),
    )
    expect scene.share(sam, case, 2).status() == 204
    expect ann.get("{case}/secrets").body == listed.body
  })
}

test "only the engineer shares, and only a secret that the case has" with scenarios {
  with_case("pw=tiger", (case, Cast { ann, eve, sam, gil }) => {
    for other in [ann, sam, gil, log_in("boss")] {
      for number in [1, 9] {
        expect refusal(scene.share(other, case, number)) == "403 not_allowed"
      }
    }

    expect scene.share(sign_up("bob"), case, 1).status() == 404
    for unknown in [Int.min_value(), 0, 2] {
      expect refusal(scene.share(eve, case, unknown)) == "404 no_such_secret"
    }

    expect ann.get("{case}/secrets").json_at("items.0.shared") == "false"
  })
}
