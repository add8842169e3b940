import server/scenarios { kill, start }
import ./scene { Cast, assign, mark, of_secrets, rename, say, start_reveal, thread, with_case }

test "a mark that overlaps a password names its marker, and one inside it doesn't" with scenarios {
  with_case("DB_PASSWORD=Daisy2019", (case, Cast { ann, eve, .. }) => {
    for text in ["aisy", "D=C"] { _ = mark(eve, case, text) }
    expect of_secrets(ann, case, "known_to") == `[] ["eve"] ["eve"]`

    _ = mark(eve, case, "D=D")
    expect of_secrets(ann, case, "known_to") == `["eve"] ["eve"] ["eve"] ["eve"]`
    expect of_secrets(ann, case, "times_revealed") == "0 0 0 0"
    expect of_secrets(eve, case, "known_to") == "null null null null"
  })
}

test "a guess that was covered up is named, after a handover, the close and a restart"
    with scenarios {
  with_case("DB_PASSWORD=Daisy2019", (case, Cast { ann, eve, sam, .. }) => {
    guesses = "Daisy2018 Daisy2019 Daisy2020"
    _ = (say(eve, case, guesses), mark(eve, case, guesses))
    expect thread(eve, case)[1] == "[hidden-2]"
    _ = assign(eve, case, "sam")
    expect mark(sam, case, "Daisy2019").status() == 200

    closed = sam.post("{case}/close", "")
    for _ in 0..2 {
      changes = ann.get("{case}/changes")
      for i, names in [`["eve","sam"]`, `["eve"]`] {
        expect changes.json_at("changes.{i}.secret.known_to") == names
        expect closed.json_at("changes.{i}.secret.known_to") == "null"
      }

      kill()
      start([])
    }
  })
}

test "whoever wrote a text before it was secret is named" with scenarios {
  with_case("Site down", (case, Cast { ann, eve, .. }) => {
    _ = say(eve, case, "Daisy2018 Daisy2019")
    for text in ["DB_PASSWORD=Daisy2019", "FTP_PASSWORD=Otter55"] { _ = say(ann, case, text) }
    expect of_secrets(ann, case, "known_to") == `["eve"] []`
  })
}

const connection = "SECRET=redis://:cachecow@db"

test "a reveal names its engineer on every secret inside it, even a later one" with scenarios {
  with_case(connection, (case, Cast { ann, eve, .. }) => {
    _ = start_reveal(eve, case, 1)
    expect of_secrets(ann, case, "known_to") == `["eve"] ["eve"]`
    expect of_secrets(ann, case, "times_revealed") == "1 0"
    expect ann.get("{case}/reveals").int_at("items.size") == 1

    _ = mark(ann, case, "cachecow@db")
    expect of_secrets(ann, case, "known_to") == `["eve"] ["eve"] ["eve"]`
  })
}

test "a reveal doesn't name its engineer on the secret around it" with scenarios {
  with_case(connection, (case, Cast { ann, eve, .. }) => {
    _ = start_reveal(eve, case, 2)
    expect of_secrets(ann, case, "known_to") == `[] ["eve"]`
  })
}

test "a right guess at a secret names its maker on the secrets inside it" with scenarios {
  with_case(connection, (case, Cast { ann, eve, .. }) => {
    expect mark(eve, case, "redis://:cachecow@db").status() == 200
    expect of_secrets(ann, case, "known_to") == `["eve"] ["eve"]`
  })
}

test "a right guess at an overlapping secret is named, whoever added that one" with scenarios {
  is_posted = each(false, true)
  with_case("DB_PASSWORD=Daisy2019", (case, Cast { ann, eve, .. }) => {
    _ = mark(ann, case, "D=D")
    _ = if is_posted { say(eve, case, "D=D") } else { mark(eve, case, "D=D") }
    expect of_secrets(ann, case, "known_to") == `["eve"] ["eve"]`
  })
}

test "an overlap counts under a longer secret, and only once it's in the thread" with scenarios {
  with_case("pw=Daisy2019", (case, Cast { ann, eve, .. }) => {
    _ = (mark(eve, case, "2019!"), mark(eve, case, "Daisy2019?"), mark(ann, case, "(Daisy2019!)"))
    expect of_secrets(ann, case, "known_to") == `[] ["eve"] ["eve"] []`

    _ = say(ann, case, "(Daisy2019!)")
    expect of_secrets(ann, case, "known_to") == `["eve"] ["eve"] ["eve"] []`
  })
}

test "a piece of a password counts if it also sticks out of it" with scenarios {
  with_case("pw=abab9\nIs it ababab9?", (case, Cast { ann, eve, .. }) => {
    _ = mark(eve, case, "aba")
    expect of_secrets(ann, case, "known_to") == `["eve"] ["eve"]`
  })
}

test "whoever put a text in the subject stays named once it's replaced" with scenarios {
  with_case("DB_PASSWORD=Daisy2019", (case, Cast { ann, eve, .. }) => {
    _ = (rename(ann, case, "pw=Heron44"), rename(eve, case, "Daisy2018 Daisy2019 Otter55"))
    expect of_secrets(ann, case, "known_to") == `["eve"] []`

    _ = (rename(eve, case, "Site down"), say(ann, case, "FTP_PASSWORD=Otter55"))
    kill()
    start([])
    expect of_secrets(ann, case, "known_to") == `["eve"] [] ["eve"]`
  })
}

test "an overlap in the subject still counts once it's replaced" with scenarios {
  with_case("Site down", (case, Cast { ann, eve, .. }) => {
    _ = (rename(ann, case, "DB_PASSWORD=Daisy2019"), mark(eve, case, "D=D"))
    _ = rename(eve, case, "Site down")
    expect of_secrets(ann, case, "known_to") == `["eve"] ["eve"]`
  })
}
