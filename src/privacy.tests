// A refused write leaves no trace for the customer, so it mustn't tell the engineer whether a guess
// at a secret is right. Each test tries two cases, and the guess is right in only one of them.
import json
import server/scenarios { Reply, TestClient, set_disk_fault }
import ./scene { Cast, mark, rename, say, with_case, with_server }

const guess = "Daisy2019"

fn guesses(count: Size) -> Text {
  List.filled_by(count, i => if i == 0 { "pw={guess}" } else { "pw=p{i}q" }).join("\n")
}

fn quoting(text: Str, quote: Int) -> Text {
  json.object().put("text", text).put("quote", quote).finish()
}

// The engineer's `attempt` has to be refused with this code, whether the guess is right or wrong.
fn expect_refusal(code: Str, attempt: fn(TestClient, Str) -> Reply) {
  with_server(() => {
    cast = Cast()
    replies = [guess, "Tulip2020"].map(password => {
      attempt(cast.eve, cast.open("DB_PASSWORD={password}"))
    })

    expect replies[0].status() == replies[1].status() and replies[0].body == replies[1].body
    expect replies[0].contains(code)
  })
}

test "a bad quote is refused alike, whatever the guesses" with scenarios {
  expect_refusal(
    "no_such_message",
    (eve, case) => eve.post("{case}/messages", quoting(guesses(1_000), 99)),
  )
}

test "a message with too many secrets is refused alike, whatever they are" with scenarios {
  expect_refusal("too_many_secrets", (eve, case) => say(eve, case, guesses(1_000)))
}

test "a case that has no room for a secret refuses a right guess too" with scenarios {
  expect_refusal("too_many_secrets", (eve, case) => {
    expect say(eve, case, guesses(1_000).trim_prefix("pw={guess}")).status() == 201
    say(eve, case, guesses(1))
  })
}

test "a case that has no room for a mark refuses a right guess too" with scenarios {
  expect_refusal("too_many_secrets", (eve, case) => {
    for i in 0..200 { expect mark(eve, case, "word {i}").status() == 201 }
    mark(eve, case, guess)
  })
}

test "a case that has no room for a message refuses it alike, whatever the guesses" with scenarios {
  expect_refusal("case_full", (eve, case) => {
    for _ in 0..31 { expect say(eve, case, "x".repeat(65_536)).status() == 201 }
    say(eve, case, "{guesses(1_000)}\n".pad_end(65_536))
  })
}

test "a case that has no room for a secret refuses a right guess in the subject too"
    with scenarios {
  expect_refusal("too_many_secrets", (eve, case) => {
    expect say(eve, case, guesses(1_000).trim_prefix("pw={guess}")).status() == 201
    rename(eve, case, guesses(1))
  })
}

test "a case that has no renames left refuses a right guess too" with scenarios {
  expect_refusal("too_many_renames", (eve, case) => {
    for _ in 0..100 { expect rename(eve, case, "Help").status() == 204 }
    rename(eve, case, guesses(1))
  })
}

test "a full disk refuses a right guess too" with scenarios {
  expect_refusal("full", (eve, case) => {
    set_disk_fault(:full)
    reply = mark(eve, case, guess)
    set_disk_fault(:ok)
    scenarios.wait(1m)
    reply
  })
}

// However the store treats the wrong guesses, the right one can't be confirmed unseen.
test "any write that confirms a guess puts the engineer's name before the customer" with scenarios {
  is_marked = each(false, true)
  (route, text) = each(("secrets", guess), ("messages", guess), ("messages", "pw=Daisy2019"))
  first = if is_marked { "I tried {guess}" } else { "pw={guess}" }
  with_case(first, (case, Cast { ann, eve, .. }) => {
    if is_marked { _ = mark(ann, case, guess) }

    reply = eve.post("{case}/{route}", json.object().put("text", text).finish())
    expect reply.status() == if route == "secrets" { 200 } else { 201 }
    expect ann.get("{case}/{route}").body.contains(`"eve"`)
  })
}
