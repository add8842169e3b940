import server/scenarios { anonymous }
import ./scene { mark, open_case, say, sign_up, thread, with_server }

test "a thread is read in order, a page at a time, exactly as it was written" with scenarios {
  with_server(() => {
    ann = sign_up("ann")
    case = open_case(ann, "Site down", "  It's é\r\n\t\"down\" ")
    expect say(ann, case, "Still down").int_at("number") == 2
    expect thread(ann, case) == ["  It's é\r\n\t\"down\" ", "Still down"]
    expect ann.get(case).text_at("subject") == "Site down"

    next = ann.get("{case}/messages?limit=1").text_at("next")
    expect ann.get("{case}/messages?from={next}").int_at("items.0.number") == 2
  })
}

test "a stranger can't read a case or write in it" with scenarios {
  with_server(() => {
    (case, bo) = (open_case(sign_up("ann"), "Site down", "Help"), sign_up("bo"))
    expect anonymous().get(case).status() == 401
    expect bo.get(case).status() == 404 and bo.get("{case}/messages").status() == 404
    expect say(bo, case, "Hello").status() == 404
  })
}

test "a blank or oversized message is refused, and so is one for a full case" with scenarios {
  with_server(() => {
    (ann, largest) = (sign_up("ann"), "x".repeat(65_536))
    case = open_case(ann, "Logs", largest)
    expect say(ann, case, " \n").status() == 400 and say(ann, case, largest + "x").status() == 400
    for _ in 1..31 { expect say(ann, case, largest).status() == 201 }
    expect say(ann, case, largest).status() == 409
    expect say(ann, case, "There's room for this").status() == 201
  })
}

test "a quote is masked with the message that it's from" with scenarios {
  with_server(() => {
    ann = sign_up("ann")
    case = open_case(ann, "Help", "I tried tiger")
    for number in [0, 2] {
      body = json.object().put("text", "That failed").put("quote", number).finish()
      expect ann.post("{case}/messages", body).status() == 400
    }

    expect ann.post("{case}/messages", `{"text":"That failed","quote":1}`).status() == 201
    expect ann.get("{case}/messages").text_at("items.1.quote.text") == "I tried tiger"
    _ = mark(ann, case, "tiger")
    expect ann.get("{case}/messages").text_at("items.1.quote.text") == "I tried [hidden-1]"
  })
}
