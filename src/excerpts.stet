// Short pieces of a text. They're always cut from the masked text: cutting the original first could
// leave half of a secret, which would no longer be recognized.
import ./masking { placeholder_start }

const preview_size = 200
const margin = 80
const max_placeholder_size = 16

// The start of a masked text, with "…" if there's more.
pub fn preview(shown: Str) -> Text {
  claim terminates
  claim never panics
  claim result.size <= 220

  end = clean_cuts(shown, min(preview_size, shown.size)).after
  if end == shown.size { shown } else { "{shown[..end]}…" }
}

// The line around `shown[start..end]`, with "…" where it has been shortened.
pub fn around(shown: Str, start: Size, end: Size) -> Text {
  require start <= end <= shown.size
  claim terminates
  claim never panics
  claim result.size <= end - start + 200

  var from = max(start - margin, 0), to = min(end + margin, shown.size)
  if shown.bytes[from..start].find_last('\n') is some(at) { from += at + 1 }
  if shown.bytes[end..to].find_in(ascii_set("\r\n")) is some(size) { to = end + size }
  from = clean_cuts(shown, from).before
  to = clean_cuts(shown, to).after

  lead = if shown.get(from - 1) is none | some('\n') { "" } else { "…" }
  trail = if shown.get(to) is none | some('\r' | '\n') { "" } else { "…" }
  "{lead}{shown[from..to]}{trail}"
}

data Cuts { before: Size, after: Size }

// The nearest cuts on each side of `at` that leave every character and placeholder whole.
fn clean_cuts(shown: Str, at: Size) -> Cuts {
  require at <= shown.size
  claim shown.is_boundary(result.before) and at - max_placeholder_size <= result.before <= at
  claim shown.is_boundary(result.after) and at <= result.after <= at + max_placeholder_size

  if placeholder_across(shown, at) is some(cuts) { return cuts }
  var after = at
  while not shown.is_boundary(after) {
    invariant after <= shown.first_bytes(at + 3).size  // A character has at most four bytes.

    after += 1
  }

  Cuts { before: shown.first_bytes(at).size, after }
}

// Anyone can type part of a placeholder, so only a whole one counts.
fn placeholder_across(shown: Str, at: Size) -> Cuts? {
  from = max(at - max_placeholder_size, 0)
  before = from + (try shown.bytes[from..at].find_last('['))
  after = before + (try shown.bytes[before..].first_items(max_placeholder_size).find(']')) + 1
  number = try shown.bytes[before..after - 1].strip_prefix(placeholder_start)
  if at < after and number.all(byte => byte.is_digit()) { Cuts { before, after } } else { none }
}
