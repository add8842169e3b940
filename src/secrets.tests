import tasks
import server/scenarios
import ./scene {
  Cast, assign, mark, of_secrets, open_case, refusal, say, sign_up, start_reveal, thread, with_case,
  with_server,
}

test "a marked secret is masked in the subject, and in earlier and later messages" with scenarios {
  with_server(() => {
    ann = sign_up("ann")
    case = open_case(ann, "tiger fails", "I tried tiger, then zebra")
    other = open_case(ann, "Zoo", "A tiger")
    expect mark(ann, case, "tiger").text_at("placeholder") == "[hidden-1]"
    expect mark(ann, case, " zebra\n").text_at("placeholder") == "[hidden-2]"
    _ = say(ann, case, "> zebra\ntiger again")

    expect thread(ann, case)
      == ["I tried [hidden-1], then [hidden-2]", "> [hidden-2]\n[hidden-1] again"]
    expect ann.get(case).text_at("subject") == "[hidden-1] fails"
    expect thread(ann, other) == ["A tiger"]
  })
}

test "marking a secret again gives the same placeholder" with scenarios {
  with_server(() => {
    ann = sign_up("ann")
    case = open_case(ann, "Help", "tiger")
    (first, second) = (mark(ann, case, "tiger"), mark(ann, case, "tiger"))
    expect first.status() == 201 and second.status() == 200 and first.body == second.body
  })
}

test "a mark that can't work is refused" with scenarios {
  with_server(() => {
    ann = sign_up("ann")
    case = open_case(ann, "Help", "tiger")
    for text in ["", " ab ", "[hidden-1] rest", "x".repeat(8_193)] {
      expect mark(ann, case, text).status() == 400
    }

    expect refusal(mark(ann, case, "[hidden-1] rest")) == "400 has_placeholder"
    expect mark(sign_up("bo"), case, "tiger").status() == 404
    for i in 0..200 { expect mark(ann, case, "word {i}").status() == 201 }
    expect mark(ann, case, "tiger").status() == 409
  })
}

test "the customer has 200 marks, however many the engineers have made" with scenarios {
  with_case("try zebra99 now", (case, Cast { ann, eve, sam, .. }) => {
    for i in 0..200 {
      expect mark(eve, case, "mark{i.zero_pad(3)}").status() == 201
    }

    _ = assign(eve, case, "sam")
    refused = mark(sam, case, "zebra99")
    expect refused.status() == 409 and refused.contains("too_many_secrets")

    expect mark(ann, case, "zebra99").status() == 201
    expect thread(ann, case) == ["try [hidden-201] now"]
    for i in 0..199 { expect mark(ann, case, "word {i}").status() == 201 }
    for text in ["one more", "zebra99"] { expect mark(ann, case, text).status() == 409 }
  })
}

test "the engineer can still mark once the customer has made 200" with scenarios {
  with_case("pw=tiger", (case, Cast { ann, eve, .. }) => {
    for i in 0..199 { expect mark(ann, case, "word {i}").status() == 201 }

    // A mark of a known secret adds none, so it isn't counted.
    for marker in [ann, eve] { expect mark(marker, case, "tiger").status() == 200 }
    replies = simulate(only: [], () => tasks.map_index(3, i => {
      mark(if i == 0 { eve } else { ann }, case, "last {i}").status()
    }))

    expect replies[0] == 201 and replies[1..].sorted() == [201, 409]
    expect mark(eve, case, "zebra").status() == 201
  })
}

test "marks and messages that arrive together leave nothing showing" with scenarios {
  with_server(() => {
    ann = sign_up("ann")
    case = open_case(ann, "Help", "tiger zebra")
    _ = simulate(only: [], () => tasks.map_index(4, i => match i {
      0 | 1 => mark(ann, case, "tiger")
      2 => mark(ann, case, "zebra")
      else => say(ann, case, "tiger zebra")
    }))

    texts = thread(ann, case)
    expect texts.size == 2 and texts[0] == texts[1]
    expect texts[0] == "[hidden-1] [hidden-2]" or texts[0] == "[hidden-2] [hidden-1]"
  })
}

test "a detected secret is masked wherever it appears, with or without its label" with scenarios {
  with_server(() => {
    ann = sign_up("ann")
    case = open_case(ann, "tiger fails", "I tried zebra\nDB_PASSWORD=tiger\nFTP_PASS=tiger")
    _ = say(ann, case, "MAIL_PASSWORD=zebra\nDB_PASSWORD=tiger\nAPI_KEY=llama")

    expect ann.get(case).text_at("subject") == "[hidden-1] fails"
    expect thread(ann, case) == [
      "I tried [hidden-2]\nDB_PASSWORD=[hidden-1]\nFTP_PASS=[hidden-1]",
      "MAIL_PASSWORD=[hidden-2]\nDB_PASSWORD=[hidden-1]\nAPI_KEY=[hidden-3]",
    ]
  })
}

test "a message with too many secrets is refused whole, and marking still works" with scenarios {
  with_server(() => {
    ann = sign_up("ann")
    case = open_case(ann, "Help", List.filled_by(1_000, i => "pw=p{i}q").join("\n"))
    expect say(ann, case, "pw=tiger").status() == 409
    expect say(ann, case, "pw=p0q tiger").status() == 409
    expect say(ann, case, "p0q tiger").status() == 201
    expect mark(ann, case, "tiger").status() == 201
    expect thread(ann, case)[1] == "[hidden-1] [hidden-1001]"
  })
}

test "a detected secret is masked on its own, even if it's a piece of a known one" with scenarios {
  with_server(() => {
    ann = sign_up("ann")
    case = open_case(ann, "Help", "SECRET=redis://:zebra@cache")
    _ = say(ann, case, "redis://:zebra@cache fails. Is zebra right?")
    expect thread(ann, case) == ["SECRET=[hidden-1]", "[hidden-1] fails. Is [hidden-2] right?"]
  })
}

test "a question about a placeholder doesn't make a new secret" with scenarios {
  with_server(() => {
    ann = sign_up("ann")
    case = open_case(ann, "Help", "DB_PASSWORD=tiger")
    _ = say(ann, case, "Is the password [hidden-1]?")
    expect thread(ann, case)[1] == "Is the password [hidden-1]?"
    expect ann.get("{case}/secrets").int_at("items.size") == 1
  })
}

test "the password in a labeled connection string is masked where it stands alone" with scenarios {
  with_server(() => {
    ann = sign_up("ann")
    case = open_case(ann, "Help", "SECRET=redis://:zebra@cache\nIs zebra right?")
    expect thread(ann, case) == ["SECRET=[hidden-1]\nIs [hidden-2] right?"]
  })
}

test "the password in a quoted command is masked where it stands alone" with scenarios {
  with_server(() => {
    ann = sign_up("ann")
    case = open_case(ann, "Help", "I ran `mysql -ptiger9` and tiger9 fails")
    expect thread(ann, case) == ["I ran `mysql -p[hidden-1]` and [hidden-1] fails"]
  })
}

test "the password in a crontab is masked" with scenarios {
  with_server(() => {
    ann = sign_up("ann")
    case = open_case(ann, "Help", "0 3 * * * /usr/bin/mysqldump -ptiger9 shop")
    expect thread(ann, case) == ["0 3 * * * /usr/bin/mysqldump -p[hidden-1] shop"]
  })
}

test "passwords after ENV or -u, in a lower-case header and in CDATA are masked" with scenarios {
  with_server(() => {
    ann = sign_up("ann")
    for (shown, password) in [
      ("ENV DB_PASSWORD [hidden-1]", "walrus77"),
      ("SetEnv DB_PASSWORD [hidden-1]", "walrus77"),
      ("fastcgi_param DB_PASSWORD [hidden-1];", "walrus77"),
      ("curl -uann:[hidden-1] https://example.com/", "otter55"),
      ("authorization: bearer [hidden-1]", "heron4411"),
      ("<password><![CDATA[[hidden-1]]]></password>", "badger66"),
    ] {
      expect thread(ann, open_case(ann, "Help", shown.replace("[hidden-1]", password))) == [shown]
    }
  })
}

// Ann opens a case with `text`, and then writes `later`. Returns the two as her guest reads them,
// and then each secret as her engineer reveals it.
fn read_and_revealed(text: Str, later: Str) -> List<Text> {
  cast = Cast()
  Cast { ann, eve, gil, .. } = cast
  case = cast.open(text)
  _ = say(ann, case, later)
  thread(gil, case) + List.filled_by(ann.get("{case}/secrets").int_at("items.size"), i => {
    eve.get(start_reveal(eve, case, i + 1).text_at("path")).text_at("text")
  })
}

test "a connection string's password is masked alone, and its settings stay readable"
    with scenarios {
  shown = each(
    "Password=[hidden-1];User Id=sa;Server=db",
    "Server=db; User Id=sa; Password=[hidden-1];Encrypt=true",
    "redis://:[hidden-1]@localhost/0?client=me@example.com",
  )
  with_server(() => {
    expect read_and_revealed(shown.replace("[hidden-1]", "Otter55"), "I typed Otter55 by hand too")
      == [shown, "I typed [hidden-1] by hand too", "Otter55"]
  })
}

test "where a whole connection string is a secret, so is its password" with scenarios {
  whole =
    each("Server=db;User Id=sa;Password=Otter55;", "jdbc:mysql://db/shop?user=ann&password=Otter55")
  with_server(() => {
    expect read_and_revealed("DB_SECRET=\"{whole}\"", "I typed Otter55.")
      == [`DB_SECRET="[hidden-1]"`, "I typed [hidden-2].", whole, "Otter55"]
  })
}

test "a token has one placeholder, alone and in a URL, whichever comes first" with scenarios {
  token = "[REDACTED]"
  (alone, in_url) = ("The token is [hidden-1]", "git clone https://[hidden-1]@github.com/a/b.git")
  (first, second) = each((alone, in_url), (in_url, alone))
  with_server(() => {
    expect read_and_revealed(
      first.replace("[hidden-1]", token),
      second.replace("[hidden-1]", token),
    ) == [first, second, token]
  })
}

test "a password or token that's inside another secret is listed as a connection's" with scenarios {
  token = "[REDACTED]"
  (url, settings) = ("https://{token}@github.com/a/b.git", "Server=db;Password=Otter55")
  with_server(() => {
    cast = Cast()
    for (written, shown, kinds) in [
      ("git clone {url}", "git clone https://[hidden-1]@github.com/a/b.git", `"random"`),
      ("REPO_SECRET=\"{url}\"", `REPO_SECRET="[hidden-1]"`, `"labeled" "connection"`),
      (settings, "Server=db;Password=[hidden-1]", `"labeled"`),
      ("DB_SECRET=\"{settings}\"", `DB_SECRET="[hidden-1]"`, `"labeled" "connection"`),
    ] {
      case = cast.open(written)
      expect thread(cast.gil, case) == [shown] and of_secrets(cast.ann, case, "kind") == kinds
    }
  })
}

// README.md warns of this.
test "a token with a password after it is hidden with the URL's slashes" with scenarios {
  url = "https://[REDACTED]:x-oauth-basic@github.com"
  with_case(url, (case, Cast { ann, gil, .. }) => {
    expect thread(gil, case) == ["https:[hidden-1]:[hidden-2]@github.com"]
    expect of_secrets(ann, case, "kind") == `"random" "connection"`
  })
}
