import tasks
import server/scenarios
import ./scene {
  Cast, assign, mark, open_case, refusal, say, sign_up, start_reveal, thread, with_case,
  with_server,
}

test "closing a case gives the customer each secret to change" with scenarios {
  text = "DB_PASSWORD=tiger\nFTP_PASS=tiger\nredis://:zebra@cache"
  with_case(text, (case, Cast { ann, eve, sam, gil }) => {
    expect refusal(ann.get("{case}/changes")) == "409 case_open"
    for other in [gil, sam] { expect other.post("{case}/close", "").status() == 403 }

    closed = eve.post("{case}/close", "")
    listed = ann.get("{case}/changes")
    expect listed.body == closed.body.replace(`"known_to":null`, `"known_to":[]`)
    expect listed.int_at("changes.size") == 2 and eve.get("{case}/changes").body == closed.body
    expect listed.text_at("changes.0.secret.first_place.excerpt") == "DB_PASSWORD=[hidden-1]"
    expect listed.text_at("changes.1.advice") == advice_for(:connection)
    expect not listed.contains("tiger") and not listed.contains("zebra")
    expect gil.get("{case}/changes").status() == 403
  })
}

test "each kind of secret has its own advice" with scenarios {
  text = """
    pw=tiger
    mysql://app:Otter55@db
    -----BEGIN PRIVATE KEY-----
    b3BlbnNzaC1rZXk=
    -----END PRIVATE KEY-----
    [REDACTED]
    """
  with_case(text, (case, Cast { ann, .. }) => {
    _ = mark(ann, case, "zebra")
    closed = ann.post("{case}/close", "")
    expect closed.int_at("changes.size") == 5
    for i, (kind, advice) in [
      ("labeled", "Change this password or key, and update every file that has it."),
      ("connection", "Change this account's password, and update what connects with it."),
      ("private_key", "Make a new key pair, and revoke this one wherever it's trusted."),
      ("random", "If this is a key, token or password, revoke it and make a new one."),
      ("marked", "This was marked secret by hand. Change it wherever it's used."),
    ] {
      expect closed.text_at("changes.{i}.secret.kind") == kind
      expect closed.text_at("changes.{i}.advice") == advice
    }
  })
}

test "a closed case takes no messages or reveals, and a running reveal ends" with scenarios {
  with_case("password=tiger", (case, Cast { ann, eve, .. }) => {
    path = start_reveal(eve, case, 1).text_at("path")
    expect ann.post("{case}/close", "").status() == 200

    refused = [
      say(ann, case, "More"),
      start_reveal(eve, case, 1),
      eve.get(path),
      assign(eve, case, "boss"),
      ann.post("{case}/close", ""),
    ]
    expect refused.all(reply => reply.status() == 409)
    expect ann.get("{case}/reveals").int_at("items.size") == 1
  })
}

test "a secret that's marked after the close is masked and listed too" with scenarios {
  with_server(() => {
    ann = sign_up("ann")
    case = open_case(ann, "Help", "password=tiger or zebra")
    closer = ann.with_header("idempotency-key", "close")
    expect closer.post("{case}/close", "").contains("zebra")
    expect mark(ann, case, "zebra").status() == 201

    expect thread(ann, case) == ["password=[hidden-1] or [hidden-2]"]
    expect ann.get("{case}/changes").int_at("changes.size") == 2
    repeated = closer.post("{case}/close", "")
    expect repeated.status() == 409 and not repeated.contains("zebra")
  })
}

test "a message that races the close is either refused or on the list" with scenarios {
  with_server(() => {
    ann = sign_up("ann")
    case = open_case(ann, "Help", "Hello")
    replies = simulate(only: [], () => tasks.map_index(2, i => {
      if i == 0 { say(ann, case, "password=tiger") } else { ann.post("{case}/close", "") }
    }))

    expect (replies[0].status(), replies[1].int_at("changes.size")) is (201, 1) | (409, 0)
  })
}
