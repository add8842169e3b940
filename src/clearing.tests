import tasks
import server/scenarios { kill, start, wait }
import ./scene {
  Cast, assign, column, mark, open_case, refusal, say, share, sign_up, start_reveal, thread,
  with_case, with_server,
}

test "a false alarm is readable from its clear until someone marks it" with scenarios {
  search = "/search?q=expiring"
  text = "My password is expiring. DB_PASSWORD=Daisy2019"
  with_case(text, (case, Cast { ann, eve, gil, .. }) => {
    _ = eve.post("{case}/messages", `{"text":"Is it expiring today?","quote":1}`)
    expect column(gil.get(search), "message") == ""
    for _ in 0..2 { expect scene.clear(ann, case, 1).status() == 204 }
    first = "My password is expiring. DB_PASSWORD=[hidden-2]"
    expect thread(gil, case) == [first, "Is it expiring today?"]
    expect column(gil.get(search), "message") == "1 2"
    expect gil.get("{case}/messages").text_at("items.1.quote.text") == first

    _ = say(ann, case, "My password is expiring. FTP_PASSWORD=Otter55")
    expect ann.post("{case}/close", "").body == ann.get("{case}/changes").body
    for _ in 0..2 {
      expect thread(gil, case)
        == [first, "Is it expiring today?", "My password is expiring. FTP_PASSWORD=[hidden-3]"]
      expect column(gil.get(search), "message") == "1 2 3"
      closing = ann.get("{case}/changes")
      expect column(closing, "secret.number", list: "changes") == "2 3"
      expect ["number", "cleared", "was_visible", "first_place"]
          .map(field => column(closing, field, list: "cleared"))
          .join(" ")
        == "1 true true null"
      expect ann.get("/digest").int_at("items.0.secrets_to_change") == 2
      kill()
      start([])
    }

    marked = mark(eve, case, "expiring")
    expect marked.status() == 200 and marked.int_at("number") == 1
    expect thread(gil, case)[0] == "My password is [hidden-1]. DB_PASSWORD=[hidden-2]"
    expect column(gil.get(search), "message") == ""
    closing = ann.get("{case}/changes")
    expect column(closing, "secret.number", list: "changes") == "1 2 3"
    expect closing.json_at("cleared") == "[]"
    expect column(closing, "secret.cleared", list: "changes") == "false false false"
    expect column(closing, "secret.was_visible", list: "changes") == "true false false"
    expect column(closing, "secret.marked_again_by", list: "changes") == `["eve"] [] []`
    expect refusal(scene.clear(ann, case, 1)) == "409 marked_secret"
  })
}

test "a clear shows in subjects, previews and digests, but isn't news" with scenarios {
  with_server(() => {
    ann = sign_up("ann")
    case = open_case(ann, "It's expiring", "My password is expiring.")
    _ = (ann.post("{case}/close", ""), open_case(ann, "More", "Hello"))
    wait(25h)
    paths = ["/cases", "/digest?since=2027-01-01T00:00:00Z"]
    before = paths.map(path => ann.get(path).body)
    expect scene.clear(ann, case, 1).status() == 204
    for i, path in paths {
      expect ann.get(path).body
        == before[i].replace("[hidden-1]", "expiring").replace(`to_change":1`, `to_change":0`)
    }

    expect ann.get("/digest").int_at("items.size") == 0
    expect ann.get(start_reveal(ann, case, 1).text_at("path")).text_at("text") == "expiring"
  })
}

test "a secret inside or around a cleared one stays hidden" with scenarios {
  (number, shown) = each((1, "SECRET=redis://:[hidden-2]@db"), (2, "SECRET=[hidden-1]"))
  with_case("SECRET=redis://:cachecow@db", (case, Cast { ann, .. }) => {
    expect scene.clear(ann, case, number).status() == 204 and thread(ann, case) == [shown]
  })
}

test "a secret that overlaps a cleared one stays hidden, and keeps its names" with scenarios {
  with_case("DB_PASSWORD=Daisy2019", (case, Cast { ann, eve, .. }) => {
    _ = say(eve, case, "pw=D=Daisy")
    expect thread(ann, case)[0] == "DB_PASSWOR[hidden-2][hidden-1]"
    _ = (share(eve, case, 2), scene.clear(ann, case, 2))
    expect thread(ann, case) == ["DB_PASSWORD=[hidden-1]", "pw=D=Daisy"]
    expect ann.get("{case}/secrets").json_at("items.0.known_to") == `["eve"]`
  })
}

test "only the customer clears, and only a detected secret that's open to her" with scenarios {
  with_case("try zebra99 now", (case, Cast { ann, eve, sam, gil }) => {
    bob = sign_up("bob")
    _ = mark(ann, case, "zebra99")
    _ = (say(eve, case, "Your password is encrypted."), mark(eve, case, "llama"))
    expect refusal(scene.clear(ann, case, 1)) == "409 marked_secret"
    for theirs in [2, 3] {
      expect refusal(scene.clear(ann, case, theirs)) == "403 not_shared"
    }

    expect refusal(scene.clear(ann, case, 9)) == "404 no_such_secret"
    for number in [1, 2, 9] {
      for other in [eve, sam, gil] {
        expect refusal(scene.clear(other, case, number)) == "403 not_allowed"
      }

      for other in [ann, sam, gil] { expect share(other, case, number).status() == 403 }
      for other in [sam, gil] { expect start_reveal(other, case, number).status() == 403 }
      outside = [
        scene.clear(bob, case, number),
        share(bob, case, number),
        start_reveal(bob, case, number),
      ]
      expect outside.all(reply => refusal(reply) == "404 not_found")
    }

    _ = (share(eve, case, 2), share(eve, case, 3), assign(eve, case, "sam"))
    expect scene.clear(ann, case, 2).status() == 204
    expect refusal(scene.clear(ann, case, 3)) == "409 marked_secret"
    expect thread(gil, case) == ["try [hidden-1] now", "Your password is encrypted."]
  })
}

test "a cleared secret still counts toward the limit" with scenarios {
  with_case(List.filled_by(1_000, i => "pw=p{i}q").join("\n"), (case, Cast { ann, .. }) => {
    expect scene.clear(ann, case, 1).status() == 204
    expect refusal(say(ann, case, "pw=tiger")) == "409 too_many_secrets"
  })
}

test "whatever fails, a mark that races a clear and a message leaves the text hidden"
    with scenarios {
  with_case("pw=tiger", (case, Cast { ann, eve, .. }) => {
    replies = simulate(() => tasks.map_index(3, i => match i {
      0 => scene.clear(ann, case, 1)
      1 => mark(eve, case, "tiger")
      else => say(ann, case, "pw=tiger")
    }))

    texts = thread(ann, case)
    expect texts.all(text => text == texts[0])
    if replies[1].end is :status(200) { expect texts[0] == "pw=[hidden-1]" }
  })
}
