import json
import server/scenarios
import ./masking { Masked }
import ./scene { Cast, hire, open_case, rename, sign_up, thread, with_case, with_server }

test "an excerpt is one line, and a long line is shortened" {
  expect around("one\r\ntwo words\r\nthree", 5, 8) == "two words"
  (long, kept) = ("x".repeat(200), "x".repeat(80))
  expect around("{long}!{long}", 200, 201) == "…{kept}!{kept}…"
}

test "an excerpt never cuts a character or a placeholder" {
  side = "é[hidden-1200]".repeat(20)
  padding = " ".repeat(each(0..16))
  excerpt = around(
    "{side}{padding}!{padding}{side}",
    side.size + padding.size,
    side.size + padding.size + 1,
  )
  expect excerpt.replace("[hidden-1200]", "")
    .trim_chars(ascii_set(" ")).chars
    .all(c => c is '…' | 'é' | ' ' | '!')
}

test "a preview that ends in a secret shows none of it" {
  before = "x".repeat(each(185..=200))
  text = Masked(
    "{before}tiger-tiger-tiger-tiger and a good deal more",
    ["tiger-tiger-tiger-tiger"],
    Set(),
  )
  rest = preview(text.shown()).strip_prefix(before) else panic("the start is unchanged")
  expect rest == "…" or rest.starts_with("[hidden-1]")
  expect rest.ends_with("…") and preview("Short") == "Short"
}

test "half a placeholder at the end of a message doesn't stop the staff's list" with scenarios {
  with_server(() => {
    (sam, text) = (hire("sam"), "What is [hidden-1")
    _ = open_case(sign_up("bob"), "Question", text)
    expect sam.get("/cases").text_at("items.0.last_message.text") == text
    expect sam.get("/digest").text_at("items.0.latest_messages.0.text") == text
    expect sam.get("/search?q=what").text_at("items.0.excerpt") == text
  })
}

test "nor does it stop a quote, a search of the subject or the closing list" with scenarios {
  with_case("DB_PASSWORD=hunter2 shows as [hidden-1", (case, Cast { ann, eve, gil, .. }) => {
    _ = eve.post("{case}/messages", `{"text":"It should","quote":1}`)
    _ = rename(eve, case, "Checkout shows [hidden-")

    shown = "DB_PASSWORD=[hidden-1] shows as [hidden-1"
    expect thread(gil, case)[0] == shown
    expect gil.get("{case}/messages").text_at("items.1.quote.text") == shown
    expect gil.get("/search?q=checkout").int_at("items.0.message") == 0
    expect ann.get("{case}/secrets").int_at("items.size") == 1
    closed = ann.post("{case}/close", "")
    expect closed.status() == 200 and closed.int_at("changes.size") == 1
    expect ann.get("{case}/changes").body == closed.body
  })
}

// Parts of placeholders, and what may be beside them.
table Piece | spelling: Str {
  opening   | "[hidden-"
  number    | "1"
  closing   | "]"
  bracket   | "["
  secret    | " pw=tiger "
  accented  | "é"
  accent    | "\u{301}"
  new_line  | "\n"
  padding   | "                                        "
}

type Pieces = List<Piece> where it.size <= 10

fn spelled(pieces: Pieces) -> Text { pieces.map(piece => copy piece.spelling).join("") }

test "an excerpt of a short line is that line, whatever is typed in it" (pieces: Pieces) {
  text = "!{spelled(pieces)}"
  line = text.cut('\n').0
  if line.size <= 80 { expect around(text, 0, 1) == line }
  if text.size <= 200 { expect preview(text) == text }
}

test "every view is answered, whatever is written" (pieces: Pieces) with scenarios {
  set_time_limit(120s)
  text = "What{spelled(pieces)}"
  with_case(text, subject: text, (case, Cast { ann, eve, .. }) => {
    quote = json.object().put("text", text).put("quote", 1).finish()
    expect eve.post("{case}/messages", quote).status() == 201
    expect ann.post("{case}/close", "").status() == 200
    for path in ["/cases", "/digest", "/search?q=what", "/search?q=hidden"] {
      expect eve.get(path).status() == 200
    }

    for list in ["messages", "secrets", "changes"] {
      expect ann.get("{case}/{list}").status() == 200
    }
  })
}
