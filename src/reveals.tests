import tasks
import time
import server/scenarios { TestClient, kill, move_clock, wait }
import ./scene {
  Cast, assign, log_in, refusal, say, share, sign_up, start_reveal, thread, with_case,
}

const two_secrets = "password=tiger token=zebra"

test "the engineer sees one secret for a minute, and the customer is told" with scenarios {
  with_case(two_secrets, (case, Cast { ann, eve, .. }) => {
    expect eve.get("{case}/reveals/1").status() == 404
    for unknown in [0, 3] { expect start_reveal(eve, case, unknown).status() == 404 }

    path = start_reveal(eve, case, 2).text_at("path")
    wait(59s)
    expect eve.get(path).body == `{"text":"zebra"}`
    expect eve.get(path).header("cache-control") == "no-store"
    expect thread(eve, case) == ["password=[hidden-1] token=[hidden-2]"]
    wait(1s)
    expect eve.get(path).status() == 410

    listed = ann.get("{case}/reveals")
    expect listed.int_at("items.size") == 1 and not listed.contains("zebra")
    expect listed.text_at("items.0.placeholder") == "[hidden-2]"
    expect listed.text_at("items.0.engineer") == "eve"
  })
}

test "a reveal's reply and the customer's list both say when it ends" with scenarios {
  with_case(two_secrets, (case, Cast { ann, eve, .. }) => {
    ends_at = start_reveal(eve, case, 1).text_at("ends_at")
    listed = ann.get("{case}/reveals")
    expect listed.text_at("items.0.ends_at") == ends_at
    expect time.parse(ends_at)
      == time.parse(listed.text_at("items.0.revealed_at")).map(at => at + 60s)
  })
}

test "every reveal is listed in order, over several pages and after the close" with scenarios {
  with_case(two_secrets, (case, Cast { ann, eve, .. }) => {
    for i in 0..12 { expect start_reveal(eve, case, i % 2 + 1).status() == 201 }
    _ = ann.post("{case}/close", "")

    var listed = List<Text>(), from = ""
    loop {
      page = ann.get("{case}/reveals?limit=5&from={from}")
      for i in 0..page.int_at("items.size") {
        listed.push("{page.int_at("items.{i}.number")} {page.text_at("items.{i}.placeholder")}")
      }

      if page.json_at("next") == "null" { break }
      from = page.text_at("next")
    }

    expect listed == List.filled_by(12, i => "{i + 1} [hidden-{i % 2 + 1}]")
  })
}

test "guests and other staff can't start a reveal, and nobody else can use the engineer's"
    with scenarios {
  with_case(two_secrets, (case, Cast { ann, eve, sam, gil }) => {
    path = start_reveal(eve, case, 1).text_at("path")
    expect ann.get(path).status() == 403
    for other in [gil, sam, log_in("boss")] {
      expect start_reveal(other, case, 1).status() == 403 and other.get(path).status() == 403
    }

    for other in [gil, sam] { expect other.get("{case}/reveals").status() == 403 }
  })
}

test "a reveal ends when its engineer hands over or leaves the staff" with scenarios {
  with_case(two_secrets, (case, Cast { ann, eve, sam, .. }) => {
    path = start_reveal(eve, case, 1).text_at("path")
    _ = assign(eve, case, "sam")
    expect eve.get(path).status() == 403 and sam.get(path).status() == 403

    sams_path = start_reveal(sam, case, 1).text_at("path")
    _ = log_in("boss").delete("/staff/sam")
    expect sam.get(sams_path).status() == 404
    expect ann.get("{case}/reveals").int_at("items.size") == 2
  })
}

test "a reveal stays ended when the case is handed back" with scenarios {
  with_case(two_secrets, (case, Cast { eve, sam, .. }) => {
    other = if each(false, true) { log_in("boss") } else { sam }
    path = start_reveal(eve, case, 1).text_at("path")
    _ = (assign(eve, case, other.name), assign(other, case, "eve"))
    expect refusal(eve.get(path)) == "410 reveal_ended"
  })
}

test "setting the clock back an hour doesn't give a reveal another hour" with scenarios {
  with_case(two_secrets, (case, Cast { eve, .. }) => {
    path = start_reveal(eve, case, 1).text_at("path")
    wait(2m)
    move_clock(-1h)
    expect eve.get(path).status() == 410
  })
}

type Event = new_reveal | half_minute | restart | assigned_again | handed_back | rehired
type Events = List<Event> where it.size <= 8

test "a reveal lasts until something ends it, and then never works again" (events: Events)
    with scenarios {
  set_time_limit(120s)
  with_case(two_secrets, (case, Cast { eve, .. }) => {
    boss = log_in("boss")
    _ = start_reveal(eve, case, 1)
    var times_left: List<Duration> = [60s]
    for event in events {
      match event {
        :new_reveal => {
          _ = start_reveal(eve, case, 1)
          times_left.push(60s)
        }
        :half_minute => {
          wait(30s)
          times_left = times_left.map(left => left - 30s)
        }
        :restart => {
          kill()
          scenarios.start([])
        }
        :assigned_again => _ = assign(boss, case, "eve")
        :handed_back => _ = (assign(eve, case, "boss"), assign(boss, case, "eve"))
        :rehired => _ = (boss.delete("/staff/eve"), boss.put("/staff/eve", ""))
      }

      if event is :handed_back | :rehired { times_left.fill(0s) }
      for i, left in times_left {
        expect eve.get("{case}/reveals/{i + 1}").status() == if left > 0s { 200 } else { 410 }
      }
    }
  })
}

test "whatever fails, a secret that was seen is on the customer's list" with scenarios {
  with_case(two_secrets, (case, Cast { ann, eve, .. }) => {
    seen = simulate(() => tasks.map_index(2, i => {
      _ = start_reveal(eve, case, i + 1)
      eve.get("{case}/reveals/{i + 1}")
    }))

    listed = ann.get("{case}/reveals")
    for reply in seen {
      if reply.end is not :status(200) { continue }
      expect listed.contains(
        if reply.text_at("text") == "tiger" { "[hidden-1]" } else { "[hidden-2]" }
      )
    }
  })
}

test "the customer reads the engineer's secret once it's shared, even after the close"
    with scenarios {
  with_case("Site down", (case, Cast { ann, eve, sam, gil }) => {
    _ = say(eve, case, "Your new password is Heron4411")
    expect refusal(start_reveal(ann, case, 1)) == "403 not_shared"
    expect ann.get("{case}/reveals").int_at("items.size") == 0

    expect share(eve, case, 1).status() == 204 and eve.post("{case}/close", "").status() == 200
    started = start_reveal(ann, case, 1)
    path = started.text_at("path")
    expect started.status() == 201 and ann.get(path).body == `{"text":"Heron4411"}`
    for other in [eve, sam, gil] { expect other.get(path).status() == 403 }
    for reader in [ann, eve, sam, gil] {
      expect thread(reader, case)[1] == "Your new password is [hidden-1]"
    }

    (listed, entries) = (ann.get("{case}/reveals"), ann.get("{case}/secrets"))
    expect listed.int_at("items.size") == 1 and listed.text_at("items.0.by") == "ann"
    expect listed.json_at("items.0.engineer") == "null"
    expect entries.json_at("items.0.shared") == "true"
      and entries.json_at("items.0.cleared") == "false"
    expect entries.int_at("items.0.times_revealed") == 1
    expect entries.json_at("items.0.known_to") == `["eve"]`
  })
}

test "the customer's reveal is hers alone, and only its 60 seconds end it" with scenarios {
  with_case("DB_PASSWORD=Daisy2019", (case, Cast { ann, eve, sam, .. }) => {
    hers = start_reveal(ann, case, 1).text_at("path")
    expect ann.get("{case}/secrets").json_at("items.0.known_to") == "[]"

    theirs = start_reveal(eve, case, 1).text_at("path")
    expect hers == "{case}/reveals/1" and theirs == "{case}/reveals/2"
    listed = ann.get("{case}/reveals")
    expect listed.text_at("items.1.by") == "eve" and listed.text_at("items.1.engineer") == "eve"
    expect ann.get(theirs).status() == 403 and eve.get(hers).status() == 403

    _ = (
      assign(eve, case, "sam"),
      sam.post("{case}/close", ""),
      log_in("boss").delete("/staff/sam"),
    )
    wait(59s)
    expect ann.get(hers).text_at("text") == "Daisy2019"
    wait(1s)
    expect ann.get(hers).status() == 410
  })
}

test "guessing the engineer's secret doesn't open it to the customer" with scenarios {
  with_case(two_secrets, (case, Cast { ann, eve, .. }) => {
    _ = (say(eve, case, "pw=llama"), say(ann, case, "pw=llama"), scene.mark(ann, case, "llama"))
    expect refusal(start_reveal(ann, case, 3)) == "403 not_shared"
    expect refusal(start_reveal(ann, case, 4)) == "404 no_such_secret"
    expect start_reveal(sign_up("bob"), case, 1).status() == 404
  })
}
