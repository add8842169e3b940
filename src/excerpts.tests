import ./masking { Masked }

test "an excerpt is one line, and a long line is shortened" {
  expect around("one\r\ntwo words\r\nthree", 5, 8) == "two words"
  (long, kept) = ("x".repeat(200), "x".repeat(80))
  expect around("{long}!{long}", 200, 201) == "…{kept}!{kept}…"
}

test "an excerpt never cuts a character or a placeholder" {
  side = "é[hidden-1200]".repeat(20)
  padding = " ".repeat(each(0..16))
  excerpt = around(
    "{side}{padding}!{padding}{side}",
    side.size + padding.size,
    side.size + padding.size + 1,
  )
  expect excerpt.replace("[hidden-1200]", "")
    .trim_chars(ascii_set(" ")).chars
    .all(c => c is '…' | 'é' | ' ' | '!')
}

test "a preview that ends in a secret shows none of it" {
  before = "x".repeat(each(185..=200))
  text = Masked(
    "{before}tiger-tiger-tiger-tiger and a good deal more",
    ["tiger-tiger-tiger-tiger"],
    Set(),
  )
  rest = preview(text.shown()).strip_prefix(before) else panic("the start is unchanged")
  expect rest == "…" or rest.starts_with("[hidden-1]")
  expect rest.ends_with("…") and preview("Short") == "Short"
}
