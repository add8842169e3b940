import tasks
import server/scenarios
import ./scene {
  Cast, hire, log_in, mark, open_case, refusal, say, sign_up, thread, with_case, with_server,
}

test "only an admin changes who is on the staff" with scenarios {
  with_server(() => {
    (ann, eve) = (sign_up("ann"), hire("eve"))
    expect ann.put("/staff/ann", "").status() == 403 and eve.put("/staff/ann", "").status() == 403
    expect log_in("boss").put("/staff/nobody", "").status() == 404
    expect log_in("boss").delete("/staff/boss").status() == 403
  })
}

test "staff read the masked thread, and only its engineer can add to it" with scenarios {
  with_server(() => {
    (ann, eve, sam) = (sign_up("ann"), hire("eve"), hire("sam"))
    case = open_case(ann, "Help", "password=tiger zebra")
    expect scene.assign(eve, case, "eve").status() == 204
    expect [ann, eve, sam].map(reader => reader.get(case).text_at("your_part")).join(" ")
      == "customer engineer staff"

    expect say(sam, case, "tiger?").status() == 403 and mark(sam, case, "tiger").status() == 403
    expect say(eve, case, "Try tiger").status() == 201 and mark(eve, case, "zebra").status() == 201
    for reader in [ann, eve, sam] {
      expect thread(reader, case) == ["password=[hidden-1] [hidden-2]", "Try [hidden-1]"]
    }

    expect log_in("boss").delete("/staff/eve").status() == 204
    expect eve.get(case).status() == 404
  })
}

test "an assigned case is moved only by its engineer or an admin" with scenarios {
  with_server(() => {
    (ann, eve, sam) = (sign_up("ann"), hire("eve"), hire("sam"))
    case = open_case(ann, "Help", "Please")
    expect scene.assign(ann, case, "eve").status() == 403
    expect scene.assign(eve, case, "ann").status() == 409
    expect scene.assign(eve, case, "eve").status() == 204
    expect scene.assign(sam, case, "sam").status() == 403
    expect scene.assign(eve, case, "sam").status() == 204
    expect scene.assign(log_in("boss"), case, "eve").status() == 204
    expect ann.get(case).text_at("engineer") == "eve"

    own_case = open_case(sam, "Help", "Please")
    expect scene.assign(eve, own_case, "sam").status() == 409
  })
}

test "when two of the staff take a case at once, one gets it" with scenarios {
  with_server(() => {
    (case, staff) = (open_case(sign_up("ann"), "Help", "Please"), [hire("eve"), hire("sam")])
    statuses = simulate(
      only: [],
      () => tasks.map_index(2, i => scene.assign(staff[i], case, staff[i].name).status()),
    )
    expect statuses.has(204) and statuses.has(403)
  })
}

test "a guest reads the masked thread of one case, until they're removed" with scenarios {
  with_server(() => {
    (ann, gil) = (sign_up("ann"), sign_up("gil"))
    (case, other) = (open_case(ann, "Help", "password=tiger"), open_case(ann, "More", "Please"))
    expect scene.invite(ann, case, "nobody").status() == 404
    for _ in 0..2 { expect scene.invite(ann, case, "Gil").status() == 204 }
    expect ann.get(case).json_at("guests") == `["gil"]`

    expect thread(gil, case) == ["password=[hidden-1]"] and gil.get(other).status() == 404
    expect say(gil, case, "tiger?").status() == 403 and mark(gil, case, "tiger").status() == 403
    expect ann.delete("{case}/guests/gil").status() == 204
    expect gil.get("{case}/messages").status() == 404
  })
}

test "only the customer chooses the guests, but a guest may leave" with scenarios {
  with_case("Please", (case, Cast { ann, eve, gil, .. }) => {
    _ = (sign_up("hal"), scene.invite(ann, case, "hal"))
    for other in [gil, eve] {
      expect scene.invite(other, case, "boss").status() == 403
      expect other.delete("{case}/guests/hal").status() == 403
    }

    expect gil.delete("{case}/guests/gil").status() == 204
    expect ann.get(case).json_at("guests") == `["hal"]`
  })
}

test "a case has up to 50 guests" with scenarios {
  set_time_limit(120s)
  with_server(() => {
    ann = sign_up("ann")
    case = open_case(ann, "Help", "Please")
    for i in 1..=51 { _ = sign_up("guest{i}") }
    for i in 1..=50 { expect scene.invite(ann, case, "guest{i}").status() == 204 }
    expect refusal(scene.invite(ann, case, "guest51")) == "409 too_many_guests"

    for name in ["guest7", "ann"] { expect scene.invite(ann, case, name).status() == 204 }
    expect ann.get(case).int_at("guests.size") == 50

    expect ann.delete("{case}/guests/guest7").status() == 204
    expect scene.invite(ann, case, "guest51").status() == 204
  })
}

test "a guest has to be a member, and an engineer has to be on the staff" with scenarios {
  with_case("Please", (case, Cast { ann, eve, .. }) => {
    expect refusal(scene.invite(ann, case, "nobody")) == "404 no_such_member"
    expect refusal(scene.assign(eve, case, "gil")) == "409 not_an_engineer"
  })
}
