// Short pieces of a text. They're always cut from the masked text: cutting the original first could
// leave half of a secret, which would no longer be recognized.
import ./masking { placeholder_start }

const preview_size = 200
const margin = 80
const max_placeholder_size = 16

// The start of a masked text, with "…" if there's more.
pub fn preview(shown: Str) -> Text {
  claim terminates
  claim never panics
  claim result.size <= 220

  var end = min(preview_size, shown.size)
  while not is_clean_cut(shown, end) { end += 1 }
  if end == shown.size { shown } else { "{shown[..end]}…" }
}

// The line around `shown[start..end]`, with "…" where it has been shortened.
pub fn around(shown: Str, start: Size, end: Size) -> Text {
  require start <= end <= shown.size
  claim terminates
  claim never panics
  claim result.size <= end - start + 200

  var from = max(start - margin, 0), to = min(end + margin, shown.size)
  if shown.bytes[from..start].find_last('\n') is some(at) { from += at + 1 }
  if shown.bytes[end..to].find_in(ascii_set("\r\n")) is some(size) { to = end + size }
  while not is_clean_cut(shown, from) { from -= 1 }
  while not is_clean_cut(shown, to) { to += 1 }

  lead = if shown.get(from - 1) is none | some('\n') { "" } else { "…" }
  trail = if shown.get(to) is none | some('\r' | '\n') { "" } else { "…" }
  "{lead}{shown[from..to]}{trail}"
}

// Whether a cut here leaves every character and placeholder whole.
fn is_clean_cut(shown: Str, at: Int) -> Bool {
  if not shown.is_boundary(at) { return false }
  from = max(at - max_placeholder_size, 0)
  opening = from + (shown.bytes[from..at].find_last('[') else return true)
  not shown.bytes[opening..].starts_with(placeholder_start) or shown.bytes[opening..at].has(']')
}
