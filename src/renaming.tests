import tasks
import server/scenarios { TestClient, kill, start, wait }
import ./scene {
  Cast, assign, clear, mark, of_secrets, open_case, refusal, rename, say, sign_up, thread,
  with_case,
}

fn subject_of(reader: TestClient, case: Str) -> Text { reader.get(case).text_at("subject") }

// The number of each message that a search finds, with the subject beside it.
fn hits(reader: TestClient, phrase: Str) -> List<Text> {
  page = reader.get("/search?q={phrase.percent_encode()}")
  List.filled_by(page.int_at("items.size"), i => {
    "{page.int_at("items.{i}.message")} {page.text_at("items.{i}.subject")}"
  })
}

test "every view has the new subject, and a rename isn't a message" with scenarios {
  with_case("Site down", subject: "HELP!!!", (case, Cast { ann, eve, sam, gil }) => {
    subject = "Checkout times out"
    expect rename(eve, case, subject).status() == 204
    for _ in 0..2 {
      for reader in [ann, eve, sam, gil] {
        expect subject_of(reader, case) == subject
        for path in ["/cases", "/digest"] {
          expect reader.get(path).text_at("items.0.case.subject") == subject
        }
      }

      expect hits(gil, "checkout") == ["0 {subject}"] and hits(gil, "help").is_empty()
      expect hits(gil, "site down") == ["1 {subject}"]
      expect ann.get(case).int_at("message_count") == 1
      kill()
      start([])
    }

    expect say(ann, case, "Still down").int_at("number") == 2
  })
}

test "a rename doesn't move a case up the list, or bring it into a digest" with scenarios {
  with_case("Hello", subject: "A", (case, Cast { ann, .. }) => {
    _ = open_case(ann, "B", "Hello")
    wait(2h)
    expect rename(ann, case, "A again").status() == 204
    for i, subject in ["B", "A again"] {
      expect ann.get("/cases").text_at("items.{i}.case.subject") == subject
    }

    expect ann.get("/digest?since=2027-03-01T10:00:00Z").int_at("items.size") == 0
  })
}

test "a secret in a new subject is detected and masked" with scenarios {
  with_case("Site down", (case, Cast { ann, gil, .. }) => {
    expect rename(ann, case, "FTP_PASSWORD=Otter55 fails").status() == 204
    expect subject_of(gil, case) == "FTP_PASSWORD=[hidden-1] fails"
    expect hits(gil, "Otter55").is_empty()
    listed = ann.get("{case}/secrets")
    expect listed.text_at("items.0.added_by") == "ann"
    expect listed.int_at("items.0.first_place.message") == 0
  })
}

test "a new subject and the messages share their secrets, marks and clears" with scenarios {
  with_case("pw=tiger\nI tried llama", (case, Cast { ann, gil, .. }) => {
    _ = (rename(ann, case, "tiger zebra pw=llama"), mark(ann, case, "zebra"))
    expect subject_of(gil, case) == "[hidden-1] [hidden-3] pw=[hidden-2]"
    expect thread(gil, case) == ["pw=[hidden-1]\nI tried [hidden-2]"]

    _ = (clear(ann, case, 1), rename(ann, case, "zebra pw=tiger"))
    expect subject_of(gil, case) == "[hidden-3] pw=tiger"
  })
}

test "the list of secrets keeps those of an old subject, but shows none of it" with scenarios {
  with_case("Hello", subject: "zebra koala pw=tiger", (case, Cast { ann, .. }) => {
    _ = (rename(ann, case, "pw=koala"), mark(ann, case, "zebra"))
    listed = ann.get("{case}/secrets")
    for i in [0, 2] { expect listed.json_at("items.{i}.first_place") == "null" }
    expect listed.text_at("items.1.first_place.excerpt") == "pw=[hidden-2]"

    // The first subject showed koala and zebra, but never tiger.
    expect of_secrets(ann, case, "was_visible") == "false true true"
  })
}

test "a secret was visible if a replaced subject showed it" with scenarios {
  with_case("Site down", subject: "try zebra99", (case, Cast { ann, .. }) => {
    _ = (rename(ann, case, "Help"), mark(ann, case, "zebra99"))
    expect of_secrets(ann, case, "was_visible") == "true"
    kill()
    start([])
    _ = mark(ann, case, "zebra")
    expect of_secrets(ann, case, "was_visible") == "true false"

    second = open_case(ann, "try zebra99", "Site down")
    _ = (rename(ann, second, "Help"), say(ann, second, "DB_PASSWORD=zebra99"))
    expect of_secrets(ann, second, "was_visible") == "true"
  })
}

test "any replaced subject counts, as it would be masked now" with scenarios {
  with_case("Site down", (case, Cast { ann, .. }) => {
    for subject in ["pw=zebra99", "koala", "Help"] { _ = rename(ann, case, subject) }
    _ = (mark(ann, case, "zebra"), clear(ann, case, 1))
    for text in ["ra99", "ebr", "koala"] { _ = mark(ann, case, text) }
    expect of_secrets(ann, case, "was_visible") == "true false true false true"
  })
}

test "only the customer or the engineer of an open case renames it" with scenarios {
  with_case("Hello", (case, Cast { ann, eve, sam, gil }) => {
    bob = sign_up("bob")
    expect rename(ann, case, "Mail bounces").status() == 204
    for other in [sam, gil] { expect rename(other, case, "Mine").status() == 403 }
    expect rename(bob, case, "Mine").status() == 404
    for subject in [" ", "x".repeat(501)] {
      for sender in [ann, gil, bob] { expect rename(sender, case, subject).status() == 400 }
    }

    _ = assign(eve, case, "sam")
    expect rename(eve, case, "Mine").status() == 403
    _ = sam.post("{case}/close", "")
    expect refusal(rename(ann, case, "Mine")) == "409 case_closed"
    expect rename(gil, case, "Mine").status() == 403 and rename(bob, case, "Mine").status() == 404
    expect subject_of(ann, case) == "Mail bounces"
  })
}

test "a case can be renamed 100 times" with scenarios {
  with_case("Hello", (case, Cast { ann, eve, .. }) => {
    for i in 1..=100 {
      expect rename(if i % 2 == 1 { ann } else { eve }, case, "Try {i}").status() == 204
    }

    expect refusal(rename(ann, case, "Try 101")) == "409 too_many_renames"
    expect subject_of(ann, case) == "Try 100" and say(ann, case, "Hello").status() == 201
    expect rename(ann, open_case(ann, "Help", "Hello"), "Try 1").status() == 204

    _ = ann.post("{case}/close", "")
    expect refusal(rename(ann, case, "Try 101")) == "409 case_closed"
  })
}

test "an unchanged subject counts, a retry doesn't, and only one rename is the last"
    with scenarios {
  with_case("Hello", (case, Cast { ann, eve, .. }) => {
    for _ in 0..98 { expect rename(ann, case, "Help").status() == 204 }
    retrying = ann.with_header("idempotency-key", "once")
    for _ in 0..2 { expect rename(retrying, case, "Once").status() == 204 }
    statuses = simulate(only: [], () => tasks.map_index(3, i => {
      rename(if i == 0 { eve } else { ann }, case, "Last {i}").status()
    }))

    expect statuses.sorted() == [204, 409, 409]
    expect rename(retrying, case, "Once").status() == 204
    expect subject_of(ann, case) == "Last {statuses.find(204) else panic("one was accepted")}"
  })
}

test "each subject adds its bytes to the case's text" with scenarios {
  largest = "x".repeat(65_536)
  with_case(largest, (case, Cast { ann, .. }) => {
    for _ in 1..31 { _ = say(ann, case, largest) }
    _ = say(ann, case, largest[4 + 600..])  // That leaves 600 bytes.
    expect rename(ann, case, "x".repeat(500)).status() == 204
    expect refusal(rename(ann, case, "pw=tiger".pad_end(101))) == "409 case_full"
    expect ann.get("{case}/secrets").int_at("items.size") == 0
    expect refusal(say(ann, case, "x".repeat(101))) == "409 case_full"

    // The refusal took none of the room, and wasn't counted.
    for _ in 0..98 { expect rename(ann, case, "y").status() == 204 }
    expect rename(ann, case, "é").status() == 204
    expect refusal(rename(ann, case, "z")) == "409 too_many_renames"
    expect refusal(say(ann, case, "z")) == "409 case_full"
  })
}

test "a subject needs room for its secrets" with scenarios {
  with_case(List.filled_by(999, i => "pw=p{i}q").join("\n"), (case, Cast { ann, .. }) => {
    expect refusal(rename(ann, case, "pw=tiger pw=zebra")) == "409 too_many_secrets"
    expect subject_of(ann, case) == "Help"
    expect rename(ann, case, "pw=zebra").status() == 204
    expect refusal(rename(ann, case, "pw=zebra")) == "409 too_many_secrets"
    expect rename(ann, case, "zebra tiger").status() == 204
    expect subject_of(ann, case) == "[hidden-1000] tiger"
  })
}
