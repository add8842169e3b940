// Replaces known secrets with placeholders. A case's secrets are a list that only grows, and a
// secret's number is its position there, counting from 1. `cleared` has the numbers of those that
// aren't to be masked.
import bitset { BitSet }
import server/store
import ./finder { Finder, Match }

// Anything shorter would be masked inside most words.
pub const min_secret_size = 3

pub type SecretText = Text where it.size >= min_secret_size, "must have at least 3 bytes"

pub const placeholder_start = "[hidden-"

pub fn placeholder(number: Int) -> Text { "{placeholder_start}{number}]" }

// This is quicker than writing it out, and a case may have two million placeholders.
fn placeholder_size(number: Int) -> Int {
  digits = number.ilog10() + 1
  placeholder_start.size + digits + "]".size
}

// Where one secret is in a text.
pub data Span { start: Size, end: Size, number: Size }

// What someone wrote, and where its secrets are. No function gives the original back, so other
// modules can only show it masked.
pub type Masked { original: Text, spans: List<Span> }
  claim are_in_order(@spans)
  claim every span in @spans { span.start < span.end <= @original.size }

pub Masked is store.Row

// Secrets can overlap, so spans can too, but none is inside another.
spec fn are_in_order(spans: [Span]) -> Bool {
  every i in 1..spans.size {
    spans[i - 1].start < spans[i].start and spans[i - 1].end < spans[i].end
  }
}

spec fn is_at(text: [u8], secrets: [SecretText], index: Int, at: Int) -> Bool {
  0 <= index < secrets.size and appears_at(text, secrets[index].bytes, at)
}

spec fn covers(spans: [Span], start: Int, end: Int) -> Bool {
  any span in spans { span.start <= start and end <= span.end }
}

// Every occurrence of the secret with this index is wholly under a placeholder.
spec fn hides(text: [u8], spans: [Span], secrets: [SecretText], index: Int) -> Bool {
  every at in 0..text.size {
    if is_at(text, secrets, index, at) { covers(spans, at, at + secrets[index].size) }
  }
}

// A placeholder stands for exactly the secret that has its number.
spec fn hides_only(text: [u8], spans: [Span], secrets: [SecretText]) -> Bool {
  every span in spans {
    is_at(text, secrets, span.number - 1, span.start)
      and span.end == span.start + secrets[span.number - 1].size
  }
}

pub spec fn Masked.written(self) -> [u8] { @original.bytes }

pub spec fn Masked.is_masked_with(self, secrets: [SecretText], cleared: Set<Int>) -> Bool {
  hides_only(@original.bytes, @spans, secrets)
    and (every span in @spans { not cleared.has(span.number) })
    and every index in 0..secrets.size {
      cleared.has(index + 1) or hides(@original.bytes, @spans, secrets, index)
    }
}

// Without the placeholders of `cleared`, it would still hide every other secret but those `sought`.
pub spec fn Masked.lacks_only(
  self,
  secrets: [SecretText],
  cleared: Set<Int>,
  sought: [Size],
) -> Bool {
  hides_only(@original.bytes, @spans, secrets)
    and (every index in sought { not cleared.has(index + 1) })
    and every index in 0..secrets.size {
      cleared.has(index + 1) or sought.has(index) or every at in 0..@original.size {
        if is_at(@original.bytes, secrets, index, at) {
          any span in @spans {
            not cleared.has(span.number)
              and span.start <= at
              and at + secrets[index].size <= span.end
          }
        }
      }
    }
}

pub fn Masked.new(text: Str, secrets: [SecretText], cleared: Set<Int>) -> Masked {
  claim result.original == text and result.is_masked_with(secrets, cleared)

  Masked { original: text, spans: find_spans(text.bytes, secrets, all_but(cleared, secrets)).spans }
}

// The index of each secret that isn't cleared.
fn all_but(cleared: Set<Int>, secrets: [SecretText]) -> List<Size> {
  claim every index in result { index < secrets.size and not cleared.has(index + 1) }
  claim every index in 0..secrets.size { cleared.has(index + 1) or result.has(index) }

  var indexes = List<Size>()
  for index in 0..secrets.size {
    if not cleared.has(index + 1) { indexes.push(index) }
  }

  indexes
}

// The index of each secret that may have been hidden only by the placeholder with this number.
pub fn secrets_under(number: Int, secrets: [SecretText], cleared: Set<Int>) -> List<Size> {
  require 1 <= number <= secrets.size
  claim are_under(result, number, secrets, cleared)

  secrets_in(secrets[number - 1].bytes, secrets, all_but(cleared, secrets))
}

pub spec fn are_under(
  indexes: [Size],
  number: Int,
  secrets: [SecretText],
  cleared: Set<Int>,
) -> Bool {
  (every index in indexes { index < secrets.size and not cleared.has(index + 1) })
    and every index in 0..secrets.size {
      every at: Int {
        if 1 <= number <= secrets.size and is_at(secrets[number - 1].bytes, secrets, index, at) {
          cleared.has(index + 1) or indexes.has(index)
        }
      }
    }
}

// A text that has been masked again, and the index of each sought secret that it had been showing.
pub data Remasked { masked: Masked, were_showing: List<Size> }

// Takes away the placeholders of `cleared`, and masks the secrets whose indexes are `sought`.
// Returns none if the text has neither.
pub fn Masked.masked_again(
  self,
  secrets: [SecretText],
  cleared: Set<Int>,
  sought: [Size],
) -> Remasked? {
  claim if result is some(again) { again.masked.original == @original }
  claim if result is some(again) and @lacks_only(secrets, cleared, sought) {
    again.masked.is_masked_with(secrets, cleared)
  }

  claim if result is none and @lacks_only(secrets, cleared, sought) {
    @is_masked_with(secrets, cleared)
  }

  claim every index in sought {
    index < secrets.size
      and @leaves_readable(secrets[index].bytes)
        == (result is some(again) and any listed in again.were_showing { listed == index })
  }

  // It looks for no other secret, so slow ones can't make a later mark run out of time.
  claim before secrets_in(_, _, among) { among == sought }
  claim before note_occurrences(_, _, _, index) { sought.has(index) }

  found = find_spans(@original.bytes, secrets, sought)
  if found.spans.is_empty() and not @spans.any(span => cleared.has(span.number)) { return none }
  kept = @spans.filter(span => not cleared.has(span.number))
  Remasked {
    masked: Masked { original: @original, spans: merged(kept, found.spans) },
    were_showing: found.present.filter(index => @shows(secrets[index])),
  }
}

// When secrets are added, only those have to be sought.
pub proof fn only_new_are_lacking(
  known: [SecretText],
  secrets: [SecretText],
  cleared: Set<Int>,
  sought: [Size],
) {
  claim every text: Masked {
    if text.is_masked_with(known, cleared)
        and known.is_prefix_of(secrets)
        and (every index in sought { not cleared.has(index + 1) })
        and (every index in known.size..secrets.size { sought.has(index) }) {
      text.lacks_only(secrets, cleared, sought)
    }
  }
}

// When a secret is cleared, only those inside it have to be sought.
pub proof fn only_inner_are_lacking(
  number: Int,
  secrets: [SecretText],
  before: Set<Int>,
  cleared: Set<Int>,
  sought: [Size],
) {
  require 1 <= number <= secrets.size and are_under(sought, number, secrets, cleared)
  require every other: Int { cleared.has(other) == (before.has(other) or other == number) }
  claim every text: Masked {
    if text.is_masked_with(secrets, before) { text.lacks_only(secrets, cleared, sought) }
  } by {
    inner_occurrences(text, number, secrets)
  }
}

proof fn inner_occurrences(text: Masked, number: Int, secrets: [SecretText]) {
  require 1 <= number <= secrets.size
  claim every span in text.spans {
    every index in 0..secrets.size {
      every at in 0..text.original.size {
        if is_at(text.original.bytes, secrets, number - 1, span.start)
            and is_at(text.original.bytes, secrets, index, at)
            and span.start <= at
            and at + secrets[index].size <= span.start + secrets[number - 1].size {
          is_at(secrets[number - 1].bytes, secrets, index, at - span.start)
        }
      }
    }
  }
}

// The spans of both lists, without those that are inside another.
fn merged(a: [Span], b: [Span]) -> List<Span> {
  proved require are_in_order(a) and are_in_order(b)
  claim are_in_order(result)
  claim every span in result { a.has(span) or b.has(span) }
  claim every span in a { covers(result, span.start, span.end) }
  claim every span in b { covers(result, span.start, span.end) }

  var spans = List<Span>(), i: Size = 0, j: Size = 0
  while i < a.size or j < b.size {
    invariant every done in 0..i { covers(spans, a[done].start, a[done].end) }
    invariant every done in 0..j { covers(spans, b[done].start, b[done].end) }
    invariant if spans.last() is some(last) {
      (i == a.size or last.precedes(a[i])) and (j == b.size or last.precedes(b[j]))
    }

    is_from_a = j == b.size or (i < a.size and a[i].precedes(b[j]))
    next = if is_from_a { a[i] } else { b[j] }
    if is_from_a { i += 1 } else { j += 1 }
    if spans.last() is some(last) and next.end <= last.end { continue }
    spans.push(next)
  }

  spans
}

// Of two that start together, the longer comes first.
fn Span.precedes(self, other: Span) -> Bool {
  @start < other.start or (@start == other.start and @end >= other.end)
}

// Some occurrence of `part` isn't wholly under one placeholder.
pub spec fn Masked.leaves_readable(self, part: [u8]) -> Bool {
  any at in 0..@original.size {
    appears_at(@original.bytes, part, at) and not covers(@spans, at, at + part.size)
  }
}

fn Masked.shows(self, secret: SecretText) -> Bool {
  claim result == @leaves_readable(secret.bytes)

  text = @original.bytes
  var from: Size = 0, next: Size = 0  // Spans before `next` end too soon to cover what's to come.
  while text[from..].find_bytes(secret.bytes) is some(offset) {
    // Every occurrence so far is under a placeholder.
    invariant every at in 0..from {
      if appears_at(text, secret.bytes, at) { covers(@spans, at, at + secret.size) }
    }

    at = from + offset
    while next < @spans.size and @spans[next].end < at + secret.size {
      invariant next <= @spans.size and every i in 0..next { @spans[i].end < at + secret.size }

      next += 1
    }

    if next == @spans.size or @spans[next].start > at { return true }

    from = @spans[next].end - secret.size + 1
  }

  false
}

// However it's masked now, some occurrence of `part` would be readable if it were masked with these
// secrets: it's inside no occurrence of one that isn't cleared.
pub spec fn Masked.would_leave_readable(
  self,
  part: [u8],
  secrets: [SecretText],
  cleared: Set<Int>,
) -> Bool {
  any at in 0..@original.size {
    appears_at(@original.bytes, part, at)
      and not is_inside_secret(@original.bytes, secrets, cleared, at, at + part.size)
  }
}

spec fn is_inside_secret(
  text: [u8],
  secrets: [SecretText],
  cleared: Set<Int>,
  start: Int,
  end: Int,
) -> Bool {
  any index in 0..secrets.size {
    not cleared.has(index + 1) and any at in 0..text.size {
      is_at(text, secrets, index, at) and at <= start and end <= at + secrets[index].size
    }
  }
}

proof fn placeholders_cover_secrets(text: Masked, secrets: [SecretText], cleared: Set<Int>) {
  require text.is_masked_with(secrets, cleared)
  claim every start: Int, end: Int {
    covers(text.spans, start, end)
      == is_inside_secret(text.original.bytes, secrets, cleared, start, end)
  }
}

// The index of each of `parts` that the text would show, if it were masked with these secrets.
pub fn Masked.would_show(
  self,
  parts: [SecretText],
  secrets: [SecretText],
  cleared: Set<Int>,
) -> List<Size> {
  claim every index in 0..parts.size {
    result.has(index) == @would_leave_readable(parts[index].bytes, secrets, cleared)
  }

  present = secrets_in(@original.bytes, parts, all_but(Set(), parts))
  if present.is_empty() { return [] }
  current = Masked(@original, secrets, cleared)
  proof placeholders_cover_secrets(current, secrets, cleared)
  prove every part in parts {
    current.leaves_readable(part.bytes) == @would_leave_readable(part.bytes, secrets, cleared)
  }

  present.filter(index => current.shows(parts[index]))
}

// The text with a placeholder for each secret.
pub fn Masked.shown(self) -> Text {
  claim result.bytes == rendered(@original.bytes, @spans) + @original.bytes[end_of(@spans)..]

  var shown = "", done: Size = 0
  for i, span in @spans {
    invariant done == end_of(@spans[..i]) and shown.bytes == rendered(@original.bytes, @spans[..i])

    if done < span.start { shown.add(@original[done..span.start]) }
    shown.add(placeholder(span.number))
    done = span.end
  }

  shown.add(@original[done..])
  shown
}

// Where each placeholder is in the text that `shown` returns.
pub fn Masked.placeholders(self) -> List<Span> {
  var placed = List<Span>(), done: Size = 0, end: Size = 0
  for span in @spans {
    start = end + max(span.start - done, 0)
    end = start + placeholder_size(span.number)
    placed.push(Span { start, end, number: span.number })
    done = span.end
  }

  placed
}

pub fn Masked.placeholder_numbers(self) -> BitSet {
  var numbers = BitSet()
  for span in @spans { numbers.add(span.number) }

  numbers
}

// Where the finder's words are in the original, even under a placeholder.
pub fn Masked.matches(self, finder: Finder) -> List<Match> { finder.matches(@original) }

spec fn end_of(spans: [Span]) -> Int { spans.last()?.end else 0 }

// What's shown up to the end of the last span.
spec fn rendered(text: [u8], spans: [Span]) -> [u8] {
  last = spans.last() else return []
  earlier = spans[..spans.size - 1]
  gap = if end_of(earlier) < last.start <= text.size {
    text[end_of(earlier)..last.start]
  } else {
    []
  }

  rendered(text, earlier) + gap + placeholder_start.bytes + signed_decimal(last.number) + "]".bytes
}

// The harm that must never happen: whatever is under the placeholders, a reader sees the same.
pub proof fn hidden_bytes_make_no_difference(a: Masked, b: Masked) {
  require a.spans == b.spans and differ_only_under(a.spans, a.original.bytes, b.original.bytes)
  claim if a.shown() returns first and b.shown() returns second { first == second }
  claim if a.placeholders() returns first and b.placeholders() returns second { first == second }

  rendered_alike(a.spans, a.spans.size, a.original.bytes, b.original.bytes)
}

// If no secret is listed twice, the same hidden text has the same placeholder in any two texts.
pub proof fn same_secret_same_placeholder(
  a: Masked,
  b: Masked,
  secrets: [SecretText],
  cleared: Set<Int>,
) {
  require a.is_masked_with(secrets, cleared) and b.is_masked_with(secrets, cleared)
  require secrets.all_distinct(secret => secret)
  claim every x in a.spans {
    every y in b.spans {
      (a.original.bytes[x.start..x.end] == b.original.bytes[y.start..y.end])
        == (x.number == y.number)
    }
  }
}

spec fn differ_only_under(spans: [Span], a: [u8], b: [u8]) -> Bool {
  a.size == b.size and every at in 0..a.size { a[at] == b[at] or covers(spans, at, at + 1) }
}

proof fn nothing_is_covered_after(spans: [Span], count: Int) {
  require are_in_order(spans) and 0 <= count <= spans.size
  claim every i in 0..count { spans[i].end <= end_of(spans[..count]) }

  if count > 0 { nothing_is_covered_after(spans, count - 1) }
}

proof fn rendered_alike(spans: [Span], count: Int, a: [u8], b: [u8]) {
  require are_in_order(spans) and 0 <= count <= spans.size and differ_only_under(spans, a, b)
  claim rendered(a, spans[..count]) == rendered(b, spans[..count])

  if count > 0 {
    rendered_alike(spans, count - 1, a, b)
    nothing_is_covered_after(spans, count - 1)
  }
}

// `present` has the index of each sought secret that's in the text.
spec fn lists_all(present: [Size], text: [u8], secrets: [SecretText], sought: [Size]) -> Bool {
  every index in sought {
    every at in 0..text.size {
      if is_at(text, secrets, index, at) {
        any listed in present { listed == index }
      }
    }
  }
}

fn secrets_in(text: [u8], secrets: [SecretText], sought: [Size]) -> List<Size> {
  claim lists_all(result, text, secrets, sought)
  claim every index in result { sought.has(index) }
  claim every index in sought { index < secrets.size }

  var present = List<Size>()
  for index in sought {
    if text.contains(secrets[index].bytes) { present.push(index) }
  }

  present
}

// `present` has the index of each secret that was found, even if it's only inside another.
data Found { spans: List<Span>, present: List<Size> }

// Looks for the secrets whose indexes are `sought`.
fn find_spans(text: [u8], secrets: [SecretText], sought: [Size]) -> Found {
  claim every index in sought {
    index < secrets.size and hides(text, result.spans, secrets, index)
  }

  claim hides_only(text, result.spans, secrets)
  claim every span in result.spans { sought.has(span.number - 1) }
  claim are_in_order(result.spans) and lists_all(result.present, text, secrets, sought)

  present = secrets_in(text, secrets, sought)
  if present.is_empty() { return Found { spans: [], present } }

  longest = longest_secrets(text, secrets, present)
  var spans = List<Span>()
  for start, found in longest {
    invariant every span in spans { span.start < start }
    invariant every at in 0..start {
      if longest[at] is some(index) { covers(spans, at, at + secrets[index].size) }
    }

    index = found else continue
    end = start + secrets[index].size
    if spans.last() is some(last) and end <= last.end { continue }
    spans.push(Span { start, end, number: index + 1 })
  }

  Found { spans, present }
}

// `longest[at]` is a secret that's no shorter than `size`.
spec fn reaches(longest: [Size?], secrets: [SecretText], at: Int, size: Int) -> Bool {
  0 <= at < longest.size
    and longest[at] is some(index)
    and index < secrets.size
    and secrets[index].size >= size
}

// For each byte of the text, the index of the longest of these secrets that starts there.
fn longest_secrets(text: [u8], secrets: [SecretText], present: [Size]) -> List<Size?> {
  claim result.size == text.size
  claim every at, found in result {
    if found is some(index) { is_at(text, secrets, index, at) and present.has(index) }
  }

  claim every index in present {
    every at in 0..text.size {
      if is_at(text, secrets, index, at) { reaches(result, secrets, at, secrets[index].size) }
    }
  }

  var longest = List<Size?>.filled(text.size, none)
  for index in present { note_occurrences(edit longest, text, secrets, index) }

  longest
}

// Puts `index` wherever that secret starts, unless a longer one does. Occurrences may overlap.
fn note_occurrences(edit longest: [Size?], text: [u8], secrets: [SecretText], index: Size) {
  require longest.size == text.size and index < secrets.size
  claim every at in 0..text.size {
    longest[at]
      == if is_at(text, secrets, index, at)
          and not reaches(old longest, secrets, at, secrets[index].size) {
            some(index)
          } else {
            (old longest)[at]
          }
  }

  secret = secrets[index].bytes
  var from: Size = 0
  while text[from..].find_bytes(secret) is some(offset) {
    invariant every at in 0..text.size {
      longest[at]
        == if at < from
            and is_at(text, secrets, index, at)
            and not reaches(old longest, secrets, at, secret.size) {
              some(index)
            } else {
              (old longest)[at]
            }
    }

    at = from + offset
    from = at + 1
    if longest[at] is some(other) and secrets[other].size >= secret.size { continue }
    longest[at] = index
  }
}
