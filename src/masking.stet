// Replaces known secrets with placeholders. A case's secrets are a list that only grows, and a
// secret's number is its position there, counting from 1.
import server/store
import ./finder { Finder, Match }

// Anything shorter would be masked inside most words.
pub const min_secret_size = 3

pub type SecretText = Text where it.size >= min_secret_size, "must have at least 3 bytes"

pub const placeholder_start = "[hidden-"

pub fn placeholder(number: Int) -> Text { "{placeholder_start}{number}]" }

// Where one secret is in a text.
pub data Span { start: Size, end: Size, number: Size }

// What someone wrote, and where its secrets are. No function gives the original back, so other
// modules can only show it masked.
pub type Masked { original: Text, spans: List<Span> }
  claim are_in_order(@spans)
  claim every span in @spans { span.start < span.end <= @original.size }

pub Masked is store.Row

// Secrets can overlap, so spans can too, but none is inside another.
spec fn are_in_order(spans: [Span]) -> Bool {
  every i in 1..spans.size {
    spans[i - 1].start < spans[i].start and spans[i - 1].end < spans[i].end
  }
}

spec fn is_at(text: [u8], secrets: [SecretText], index: Int, at: Int) -> Bool {
  0 <= index < secrets.size and appears_at(text, secrets[index].bytes, at)
}

spec fn covers(spans: [Span], start: Int, end: Int) -> Bool {
  any span in spans { span.start <= start and end <= span.end }
}

// Every occurrence of every secret, from index `from` on, is wholly under a placeholder.
spec fn hides_all(text: [u8], spans: [Span], secrets: [SecretText], from: Int) -> Bool {
  every index in from..secrets.size {
    every at in 0..text.size {
      if is_at(text, secrets, index, at) { covers(spans, at, at + secrets[index].size) }
    }
  }
}

// A placeholder stands for exactly the secret that has its number.
spec fn hides_only(text: [u8], spans: [Span], secrets: [SecretText]) -> Bool {
  every span in spans {
    is_at(text, secrets, span.number - 1, span.start)
      and span.end == span.start + secrets[span.number - 1].size
  }
}

pub spec fn Masked.written(self) -> [u8] { @original.bytes }

pub spec fn Masked.is_masked_with(self, secrets: [SecretText]) -> Bool {
  hides_all(@original.bytes, @spans, secrets, 0) and hides_only(@original.bytes, @spans, secrets)
}

pub fn Masked.new(text: Str, secrets: [SecretText]) -> Masked {
  claim result.original == text and result.is_masked_with(secrets)

  Masked { original: text, spans: find_spans(text.bytes, secrets, 0).spans }
}

// A text that has been masked again, and the index of each new secret that it had been showing.
pub data Remasked { masked: Masked, were_showing: List<Size> }

// Masks the text again, now that the case has `secrets`, of which the first `known` were masked
// already. Returns none if the new ones aren't in it.
pub fn Masked.with_new_secrets(self, secrets: [SecretText], known: Size) -> Remasked? {
  require known <= secrets.size
  claim if result is some(again) { again.masked.original == @original }
  claim if result is some(again) and @is_masked_with(secrets[..known]) {
    again.masked.is_masked_with(secrets)
  }

  claim if result is none and @is_masked_with(secrets[..known]) { @is_masked_with(secrets) }
  claim every index in known..secrets.size {
    @leaves_readable(secrets[index].bytes)
      == (result is some(again) and any listed in again.were_showing { listed == index })
  }

  // It never looks for a known secret, so slow ones can't make a later mark run out of time.
  claim before secrets_in(_, _, from) { from >= known }
  claim before note_occurrences(_, _, _, index) { index >= known }

  found = find_spans(@original.bytes, secrets, known)
  if found.spans.is_empty() { return none }
  Remasked {
    masked: Masked { original: @original, spans: merged(@spans, found.spans) },
    were_showing: found.present.filter(index => @shows(secrets[index])),
  }
}

// The spans of both lists, without those that are inside another.
fn merged(a: [Span], b: [Span]) -> List<Span> {
  proved require are_in_order(a) and are_in_order(b)
  claim are_in_order(result)
  claim every span in result { a.has(span) or b.has(span) }
  claim every span in a { covers(result, span.start, span.end) }
  claim every span in b { covers(result, span.start, span.end) }

  var spans = List<Span>(), i: Size = 0, j: Size = 0
  while i < a.size or j < b.size {
    invariant every done in 0..i { covers(spans, a[done].start, a[done].end) }
    invariant every done in 0..j { covers(spans, b[done].start, b[done].end) }
    invariant if spans.last() is some(last) {
      (i == a.size or last.precedes(a[i])) and (j == b.size or last.precedes(b[j]))
    }

    is_from_a = j == b.size or (i < a.size and a[i].precedes(b[j]))
    next = if is_from_a { a[i] } else { b[j] }
    if is_from_a { i += 1 } else { j += 1 }
    if spans.last() is some(last) and next.end <= last.end { continue }
    spans.push(next)
  }

  spans
}

// Of two that start together, the longer comes first.
fn Span.precedes(self, other: Span) -> Bool {
  @start < other.start or (@start == other.start and @end >= other.end)
}

// Some occurrence of `part` isn't wholly under one placeholder.
pub spec fn Masked.leaves_readable(self, part: [u8]) -> Bool {
  any at in 0..@original.size {
    appears_at(@original.bytes, part, at) and not covers(@spans, at, at + part.size)
  }
}

fn Masked.shows(self, secret: SecretText) -> Bool {
  claim result == @leaves_readable(secret.bytes)

  text = @original.bytes
  var from: Size = 0, next: Size = 0  // Spans before `next` end too soon to cover what's to come.
  while text[from..].find_bytes(secret.bytes) is some(offset) {
    invariant every at in 0..from {
      if appears_at(text, secret.bytes, at) { covers(@spans, at, at + secret.size) }
    }

    at = from + offset
    while next < @spans.size and @spans[next].end < at + secret.size {
      invariant next <= @spans.size and every i in 0..next { @spans[i].end < at + secret.size }

      next += 1
    }

    if next == @spans.size or @spans[next].start > at { return true }

    from = @spans[next].end - secret.size + 1
  }

  false
}

// The text with a placeholder for each secret.
pub fn Masked.shown(self) -> Text {
  claim result.bytes == rendered(@original.bytes, @spans) + @original.bytes[end_of(@spans)..]

  var shown = "", done: Size = 0
  for i, span in @spans {
    invariant done == end_of(@spans[..i]) and shown.bytes == rendered(@original.bytes, @spans[..i])

    if done < span.start { shown.add(@original[done..span.start]) }
    shown.add(placeholder(span.number))
    done = span.end
  }

  shown.add(@original[done..])
  shown
}

// Where each placeholder is in the text that `shown` returns.
pub fn Masked.placeholders(self) -> List<Span> {
  var placed = List<Span>(), done: Size = 0, end: Size = 0
  for span in @spans {
    start = end + max(span.start - done, 0)
    end = start + placeholder(span.number).size
    placed.push(Span { start, end, number: span.number })
    done = span.end
  }

  placed
}

// Where the finder's words are in the original, even under a placeholder.
pub fn Masked.matches(self, finder: Finder) -> List<Match> { finder.matches(@original) }

spec fn end_of(spans: [Span]) -> Int { spans.last()?.end else 0 }

// What's shown up to the end of the last span.
spec fn rendered(text: [u8], spans: [Span]) -> [u8] {
  last = spans.last() else return []
  earlier = spans[..spans.size - 1]
  gap = if end_of(earlier) < last.start <= text.size {
    text[end_of(earlier)..last.start]
  } else {
    []
  }

  rendered(text, earlier) + gap + placeholder_start.bytes + signed_decimal(last.number) + "]".bytes
}

// The harm that must never happen: whatever is under the placeholders, a reader sees the same.
pub proof fn hidden_bytes_make_no_difference(a: Masked, b: Masked) {
  require a.spans == b.spans and differ_only_under(a.spans, a.original.bytes, b.original.bytes)
  claim if a.shown() returns first and b.shown() returns second { first == second }
  claim if a.placeholders() returns first and b.placeholders() returns second { first == second }

  rendered_alike(a.spans, a.spans.size, a.original.bytes, b.original.bytes)
}

// If no secret is listed twice, the same hidden text has the same placeholder in any two texts.
pub proof fn same_secret_same_placeholder(a: Masked, b: Masked, secrets: [SecretText]) {
  require a.is_masked_with(secrets) and b.is_masked_with(secrets)
  require secrets.all_distinct(secret => secret)
  claim every x in a.spans {
    every y in b.spans {
      (a.original.bytes[x.start..x.end] == b.original.bytes[y.start..y.end])
        == (x.number == y.number)
    }
  }
}

spec fn differ_only_under(spans: [Span], a: [u8], b: [u8]) -> Bool {
  a.size == b.size and every at in 0..a.size { a[at] == b[at] or covers(spans, at, at + 1) }
}

proof fn nothing_is_covered_after(spans: [Span], count: Int) {
  require are_in_order(spans) and 0 <= count <= spans.size
  claim every i in 0..count { spans[i].end <= end_of(spans[..count]) }

  if count > 0 { nothing_is_covered_after(spans, count - 1) }
}

proof fn rendered_alike(spans: [Span], count: Int, a: [u8], b: [u8]) {
  require are_in_order(spans) and 0 <= count <= spans.size and differ_only_under(spans, a, b)
  claim rendered(a, spans[..count]) == rendered(b, spans[..count])

  if count > 0 {
    rendered_alike(spans, count - 1, a, b)
    nothing_is_covered_after(spans, count - 1)
  }
}

// `present` has the index of each secret that's in the text, from index `from` on.
spec fn lists_all(present: [Size], text: [u8], secrets: [SecretText], from: Int) -> Bool {
  every index in from..secrets.size {
    every at in 0..text.size {
      if is_at(text, secrets, index, at) {
        any listed in present { listed == index }
      }
    }
  }
}

fn secrets_in(text: [u8], secrets: [SecretText], from: Size) -> List<Size> {
  claim lists_all(result, text, secrets, from)
  claim every index in result { from <= index < secrets.size }

  var present = List<Size>()
  for index in from..secrets.size {
    if text.contains(secrets[index].bytes) { present.push(index) }
  }

  present
}

// `present` has the index of each secret that was found, even if it's only inside another.
data Found { spans: List<Span>, present: List<Size> }

// Looks for the secrets from index `from` on.
fn find_spans(text: [u8], secrets: [SecretText], from: Size) -> Found {
  claim hides_all(text, result.spans, secrets, from) and hides_only(text, result.spans, secrets)
  claim are_in_order(result.spans) and lists_all(result.present, text, secrets, from)

  present = secrets_in(text, secrets, from)
  if present.is_empty() { return Found { spans: [], present } }

  longest = longest_secrets(text, secrets, present)
  var spans = List<Span>()
  for start, found in longest {
    invariant every span in spans { span.start < start }
    invariant every at in 0..start {
      if longest[at] is some(index) { covers(spans, at, at + secrets[index].size) }
    }

    index = found else continue
    end = start + secrets[index].size
    if spans.last() is some(last) and end <= last.end { continue }
    spans.push(Span { start, end, number: index + 1 })
  }

  Found { spans, present }
}

// `longest[at]` is a secret that's no shorter than `size`.
spec fn reaches(longest: [Size?], secrets: [SecretText], at: Int, size: Int) -> Bool {
  0 <= at < longest.size
    and longest[at] is some(index)
    and index < secrets.size
    and secrets[index].size >= size
}

// For each byte of the text, the index of the longest of these secrets that starts there.
fn longest_secrets(text: [u8], secrets: [SecretText], present: [Size]) -> List<Size?> {
  claim result.size == text.size
  claim every at, found in result {
    if found is some(index) { is_at(text, secrets, index, at) }
  }

  claim every index in present {
    every at in 0..text.size {
      if is_at(text, secrets, index, at) { reaches(result, secrets, at, secrets[index].size) }
    }
  }

  var longest = List<Size?>.filled(text.size, none)
  for index in present { note_occurrences(edit longest, text, secrets, index) }

  longest
}

// Puts `index` wherever that secret starts, unless a longer one does. Occurrences may overlap.
fn note_occurrences(edit longest: [Size?], text: [u8], secrets: [SecretText], index: Size) {
  require longest.size == text.size and index < secrets.size
  claim every at in 0..text.size {
    longest[at]
      == if is_at(text, secrets, index, at)
          and not reaches(old longest, secrets, at, secrets[index].size) {
            some(index)
          } else {
            (old longest)[at]
          }
  }

  secret = secrets[index].bytes
  var from: Size = 0
  while text[from..].find_bytes(secret) is some(offset) {
    invariant every at in 0..text.size {
      longest[at]
        == if at < from
            and is_at(text, secrets, index, at)
            and not reaches(old longest, secrets, at, secret.size) {
              some(index)
            } else {
              (old longest)[at]
            }
    }

    at = from + offset
    from = at + 1
    if longest[at] is some(other) and secrets[other].size >= secret.size { continue }
    longest[at] = index
  }
}
