// Everything that people write, and each case's secrets. The tables are private, so text can only
// come in by being masked with all of its case's secrets, except those that are cleared.
import bitset { BitSet }
import server/store
import ./detect/detect
import ./exposure { Trail }
import ./masking { Masked, SecretText, Span }

// A case's subject is its first text, so a message's text has the message's number.
pub const subject_number = 0

// Each subject that a case has had is a version. The case is opened with the first, and each rename
// writes the next. Every table that's about subjects is keyed by version.
pub const first_version = 0

fn version_after(version: Int) -> Int { version + 1 }

// One of the texts that have been written in a case, which may be a subject that has been replaced.
pub type TextId = subject(version: Int) | message(number: Int)

// How a secret was recognized.
pub type Kind = labeled | connection | private_key | random | marked

// All that's known of a secret but its text. `was_visible` says whether a saved text was showing it
// when it was added, or a replaced subject would have been.
pub data Origin {
  kind: Kind,
  added_by: Text,
  added_at: Moment,

  // This counts the texts that had been saved by then. Only oldest_data.stet reads it, for a secret
  // that has no `was_visible`.
  texts_before: Int,
  was_visible: Bool? = none,
}

pub data Secret { text: SecretText, origin: Origin }

// Text that has been detected or marked, which may be one of the case's secrets already.
pub data Candidate { text: SecretText, kind: Kind }

// The numbers of the secrets that are cleared now, and of all that ever have been.
pub data Clears { now: Set<Int> = Set(), ever: Set<Int> = Set() }

pub type Threads {
  texts: store.Table<(Text, Int), Masked> = store.Table(),   // by case and number
  secrets: store.Table<Text, List<Secret>> = store.Table(),  // by case
  clears: store.Table<Text, Clears> = store.Table(),         // likewise

  // The subjects that have been replaced, by case and version. They're kept for `known_to` and
  // `was_visible`, and are never shown or changed.
  old_subjects: store.Table<(Text, Int), Masked> = store.Table(),
}

pub Threads is store.Tables

// Every text is masked with just those of its case's secrets that aren't cleared, whichever of them
// came first. A secret can't be cleared before it's added.
pub spec fn Threads.is_masked(self) -> Bool {
  (every case_id: Text, number: Int {
    if @texts.row((case_id, number)) is some(text) {
      text.is_masked_with(@all_secrets(case_id), @clears_of(case_id).now)
    }
  })
    and every case_id: Text, number: Int {
      if @is_cleared(case_id, number) { number <= @all_secrets(case_id).size }
    }
}

// No secret has two numbers.
pub spec fn Threads.has_no_repeats(self) -> Bool {
  every case_id: Text { @all_secrets(case_id).all_distinct(secret => secret) }
}

// The text of each of the case's secrets, in the order of their numbers.
pub spec fn Threads.all_secrets(self, case_id: Str) -> [SecretText] {
  if @secrets.row(case_id) is some(secrets) { secrets.map(secret => secret.text) } else { [] }
}

// What someone wrote, before it was masked.
pub spec fn Threads.written(self, case_id: Str, number: Int) -> [u8]? {
  if @texts.row((case_id, number)) is some(text) { some(text.written()) } else { none }
}

pub spec fn Threads.keeps_texts_of(self, before: Threads) -> Bool {
  every case_id: Text, number: Int {
    if before.written(case_id, number) is some(was) { @written(case_id, number) == some(was) }
  }
}

// The same, but a subject may have become one of its case's old subjects.
pub spec fn Threads.keeps_or_retires_texts_of(self, before: Threads) -> Bool {
  every case_id: Text, number: Int {
    if before.written(case_id, number) is some(was) {
      @written(case_id, number) == some(was)
        or (number == subject_number and any version: Int {
          before.old_subjects.row((case_id, version)) is none
            and @old_subjects.row((case_id, version)) is some(kept)
            and kept.written() == was
        })
    }
  }
}

// Everything that's detected in the text is one of the case's secrets.
pub spec fn Threads.has_secrets_of(self, case_id: Str, text: Str) -> Bool {
  if detect.find_secrets(text) returns findings {
    every finding in findings {
      finding.span.end <= text.size and any secret in @all_secrets(case_id) {
        secret.bytes == text.bytes[finding.span.start..finding.span.end]
      }
    }
  }
}

// The origin of each of the case's secrets, in the same order.
pub spec fn Threads.all_origins(self, case_id: Str) -> [Origin] {
  if @secrets.row(case_id) is some(secrets) { secrets.map(secret => secret.origin) } else { [] }
}

spec fn Threads.is_showing(self, case_id: Str, secret: SecretText) -> Bool {
  any number: Int {
    @texts.row((case_id, number)) is some(text) and text.leaves_readable(secret.bytes)
  }
}

spec fn Threads.old_subject_would_show(self, case_id: Str, secret: SecretText) -> Bool {
  any version: Int {
    @old_subjects.row((case_id, version)) is some(subject)
      and subject.would_leave_readable(secret.bytes, @all_secrets(case_id), @clears_of(case_id).now)
  }
}

spec fn Threads.says_if_showing(self, case_id: Str, origin: Origin, secret: SecretText) -> Bool {
  origin.was_visible is some(was_visible)
    and was_visible == (@is_showing(case_id, secret) or @old_subject_would_show(case_id, secret))
}

pub fn Threads.new() -> Threads {
  claim result.is_masked() and result.has_no_repeats()

  Threads {}
}

fn Threads.secrets_of(self, case_id: Str) -> List<Secret> { @secrets.get(case_id) else [] }

fn Threads.secret_texts(self, case_id: Str) -> List<SecretText> {
  claim result == @all_secrets(case_id)

  @secrets_of(case_id).map(secret => secret.text)
}

// One for each of the case's secrets, in the order of their numbers.
pub fn Threads.origins(self, case_id: Str) -> List<Origin> {
  claim result == @all_origins(case_id) and result.size == @all_secrets(case_id).size

  @secrets_of(case_id).map(secret => secret.origin)
}

pub fn Threads.clears_of(self, case_id: Str) -> Clears { @clears.get(case_id) else Clears {} }

pub fn Threads.is_cleared(self, case_id: Str, number: Int) -> Bool {
  @clears_of(case_id).now.has(number)
}

pub fn Threads.secret_number(self, case_id: Str, text: Str) -> Int? {
  claim if result is some(number) {
    @all_secrets(case_id).get(number - 1) is some(it) and it == text
  }

  index = try @secrets_of(case_id).find_where(secret => secret.text == text)
  index + 1
}

// The only way to a secret's text. A claim in main.stet says who may call it.
pub fn Threads.unmasked_secret(self, case_id: Str, number: Int) -> Text? {
  claim result == @all_secrets(case_id).get(number - 1)

  @secrets_of(case_id).get(number - 1)?.text
}

pub fn Threads.text_count(self, case_id: Str) -> Int { @texts.count_under(case_id) }

// The text with a placeholder for each secret. Every view is built from this.
pub fn Threads.shown(self, case_id: Str, number: Int) -> Text {
  claim @texts.row((case_id, number)) is some(text) and result == text.shown()

  @text(case_id, number).shown()
}

// Where each placeholder is in the text that `shown` returns.
pub fn Threads.placeholders(self, case_id: Str, number: Int) -> List<Span> {
  claim @texts.row((case_id, number)) is some(text) and result == text.placeholders()

  @text(case_id, number).placeholders()
}

// The number of each placeholder that the text had when it was last shown.
pub fn Threads.numbers_hidden_in(self, case_id: Str, id: TextId) -> BitSet {
  @text_by_id(case_id, id).placeholder_numbers()
}

// The index of each secret that each trail may have given away. A claim in main.stet says who may
// call it.
pub fn Threads.exposed_by(self, case_id: Str, trails: [Trail]) -> List<BitSet> {
  exposure.of_each(trails, @secret_texts(case_id), @text_ids(case_id), (finder, id) => {
    @text_by_id(case_id, id).matches(finder)
  })
}

// Every subject that the case has had, and every message.
fn Threads.text_ids(self, case_id: Str) -> List<TextId> {
  var ids = List<TextId>()
  for version in first_version..=@current_version(case_id) { ids.push(:subject(version)) }
  for number in 1..@text_count(case_id) { ids.push(:message(number)) }

  ids
}

fn Threads.current_version(self, case_id: Str) -> Int { @old_subjects.count_under(case_id) }

// This stays private: whoever held a Masked could compare it with a guess, or mask it again with
// fewer secrets.
fn Threads.text(self, case_id: Str, number: Int) -> Masked {
  @texts.get((case_id, number)) else panic("every subject and message has its text")
}

fn Threads.old_subject(self, case_id: Str, version: Int) -> Masked {
  @old_subjects.get((case_id, version)) else panic("a rename keeps the subject that it replaced")
}

fn Threads.text_by_id(self, case_id: Str, id: TextId) -> Masked {
  match id {
    :subject(version) if version < @current_version(case_id) => @old_subject(case_id, version)
    :subject(_) => @text(case_id, subject_number)
    :message(number) => @text(case_id, number)
  }
}

pub fn Threads.add_text(edit self, case_id: Str, number: Int, text: Str) {
  proved require @has_secrets_of(case_id, text)
  claim if (old self).is_masked() { @is_masked() }
  claim @written(case_id, number) == some(text.bytes) and @keeps_texts_of(old self)

  @texts.insert((case_id, number), Masked(text, @secret_texts(case_id), @clears_of(case_id).now))
}

// Makes this text the case's subject, and keeps the one that it had. Returns the new version.
pub fn Threads.replace_subject(edit self, case_id: Str, text: Str) -> Int {
  proved require @has_secrets_of(case_id, text)
  claim if (old self).is_masked() { @is_masked() }
  claim @written(case_id, subject_number) == some(text.bytes)
  claim @keeps_or_retires_texts_of(old self)

  replaced = @current_version(case_id)
  @old_subjects.insert((case_id, replaced), @text(case_id, subject_number))
  subject = Masked(text, @secret_texts(case_id), @clears_of(case_id).now)
  @texts.put((case_id, subject_number), subject)
  version_after(replaced)
}

// Makes each candidate one of the case's secrets, unless it's one already.
pub fn Threads.add_secrets(
  edit self,
  case_id: Str,
  candidates: [Candidate],
  added_by: Str,
  added_at: Moment,
) {
  claim if (old self).is_masked() { @is_masked() }
  claim if (old self).has_no_repeats() { @has_no_repeats() }
  claim @keeps_texts_of(old self)
  claim every candidate in candidates { @all_secrets(case_id).has(candidate.text) }
  claim (old self).all_secrets(case_id).is_prefix_of(@all_secrets(case_id))

  // Nothing else becomes secret.
  claim every secret in @all_secrets(case_id) {
    (old self).all_secrets(case_id).has(secret)
      or any candidate in candidates { candidate.text == secret }
  }

  // Each new secret's origin says who added it, when, and whether the thread was showing it.
  claim every index in (old self).all_secrets(case_id).size..@all_secrets(case_id).size {
    @all_origins(case_id).get(index) is some(origin)
      and origin.added_by == added_by
      and origin.added_at == added_at
      and (old self).says_if_showing(case_id, origin, @all_secrets(case_id)[index])
  }

  new = new_among(candidates, @secret_texts(case_id))
  if new.is_empty() { return }
  @append_secrets(case_id, new, added_by, added_at)
}

// The first candidate with each text that isn't known.
fn new_among(candidates: [Candidate], known: [SecretText]) -> List<Candidate> {
  claim result.all_distinct(candidate => candidate.text)
  claim every new in result { candidates.has(new) and not known.has(new.text) }
  claim every candidate in candidates {
    known.has(candidate.text) or any new in result { new.text == candidate.text }
  }

  var seen = Set.of(known), kept = List<Candidate>()
  for candidate in candidates {
    invariant every text: SecretText {
      seen.has(text) == (known.has(text) or any new in kept { new.text == text })
    }

    if seen.add(candidate.text) { kept.push(candidate) }
  }

  kept
}

// Gives each of these the next number, and masks it in all that has been written so far.
fn Threads.append_secrets(
  edit self,
  case_id: Str,
  new: [Candidate],
  added_by: Str,
  added_at: Moment,
) {
  claim if (old self).is_masked() { @is_masked() }
  claim @all_secrets(case_id) == (old self).all_secrets(case_id) + new.map(each => each.text)
  claim every i, candidate in new {
    @all_origins(case_id).get((old self).all_secrets(case_id).size + i) is some(origin)
      and origin.added_by == added_by
      and origin.added_at == added_at
      and (old self).says_if_showing(case_id, origin, candidate.text)
  }

  claim @keeps_texts_of(old self)

  // It never searches the thread for a known secret, so slow ones can't make a later mark run out
  // of time. The old subjects are searched for them, but have only 50,000 bytes in all.
  claim before Masked.masked_again(_, _, _, sought) {
    every index in sought { index >= (old self).all_secrets(case_id).size }
  }

  known = @secrets_of(case_id)
  texts_before = @text_count(case_id)
  new_texts = new.map(candidate => candidate.text)
  in_old_subjects = @shown_by_old_subjects(case_id, new_texts)
  secrets = @secret_texts(case_id) + new_texts
  sought = List<Size>.filled_by(new.size, i => known.size + i)
  proof masking.only_new_are_lacking(
    @all_secrets(case_id),
    secrets,
    @clears_of(case_id).now,
    sought,
  )
  prove every index in known.size..secrets.size { sought[index - known.size] == index }
  prove if @is_masked() {
    every index in sought { not @is_cleared(case_id, index + 1) }
  }

  prove every number: Int {
    if @is_masked() and @texts.row((case_id, number)) is some(text) {
      text.lacks_only(secrets, @clears_of(case_id).now, sought)
    }
  }

  were_showing = @mask_again(case_id, secrets, @clears_of(case_id).now, sought)
  added = List.filled_by(new.size, i => Secret {
    text: new[i].text,
    origin: Origin {
      kind: new[i].kind,
      added_by,
      added_at,
      texts_before,
      was_visible: were_showing.has(known.size + i) or in_old_subjects.has(i),
    },
  })

  @secrets.put(case_id, known + added)
  prove @all_secrets(case_id) == secrets
}

// The index of each of `texts` that a replaced subject would show, if it were still in the thread.
// Its saved placeholders won't do, since they're from before any later mark or clear.
fn Threads.shown_by_old_subjects(self, case_id: Str, texts: [SecretText]) -> Set<Size> {
  claim every index in 0..texts.size {
    result.has(index) == @old_subject_would_show(case_id, texts[index])
  }

  (secrets, cleared) = (@secret_texts(case_id), @clears_of(case_id).now)
  var shown = Set<Size>()
  keys = @old_subjects.keys_in(:under(case_id))
  for done, key in keys {
    invariant every index in 0..texts.size {
      if shown.has(index) { @old_subject_would_show(case_id, texts[index]) }
    }

    invariant every index in 0..texts.size {
      every i in 0..done {
        if @old_subjects.row(keys[i]) is some(subject)
            and subject.would_leave_readable(texts[index].bytes, secrets, cleared) {
          shown.has(index)
        }
      }
    }

    shown.extend(@old_subject(case_id, key.1).would_show(texts, secrets, cleared))
  }

  shown
}

// Shows the secret with this number in all of the case's texts, except where another hides it.
pub fn Threads.clear(edit self, case_id: Str, number: Int) {
  proved require 1 <= number <= @all_secrets(case_id).size
  claim if (old self).is_masked() { @is_masked() }
  claim @keeps_texts_of(old self) and @is_cleared(case_id, number)

  var clears = @clears_of(case_id)
  if not clears.now.add(number) { return }
  clears.ever.add(number)
  secrets = @secret_texts(case_id)
  inner = masking.secrets_under(number, secrets, clears.now)
  proof masking.only_inner_are_lacking(number, secrets, @clears_of(case_id).now, clears.now, inner)
  _ = @mask_again(case_id, secrets, clears.now, inner)
  @clears.put(case_id, clears)
}

// Masks the secret with this number again, if it's cleared.
pub fn Threads.hide_again(edit self, case_id: Str, number: Int) {
  proved require 1 <= number <= @all_secrets(case_id).size
  claim if (old self).is_masked() { @is_masked() }
  claim @keeps_texts_of(old self) and not @is_cleared(case_id, number)

  var clears = @clears_of(case_id)
  if not clears.now.swap_remove(number) { return }
  _ = @mask_again(case_id, @secret_texts(case_id), clears.now, [number - 1])
  @clears.put(case_id, clears)
}

// Takes the placeholders of `cleared` out of the case's texts, and masks the secrets whose indexes
// are `sought`. Returns the index of each of those that the texts had been showing.
fn Threads.mask_again(
  edit self,
  case_id: Str,
  secrets: [SecretText],
  cleared: Set<Int>,
  sought: [Size],
) -> Set<Size> {
  proved require every index in sought { index < secrets.size }
  claim identical(@secrets, old @secrets) and identical(@clears, old @clears)
  claim every key: (Text, Int) {
    if key.0 == case_id and (old @texts).row(key) is some(was) {
      @texts.row(key) is some(now)
        and now.written() == was.written()
        and if was.lacks_only(secrets, cleared, sought) { now.is_masked_with(secrets, cleared) }
    } else {
      identical(@texts.row(key), (old @texts).row(key))
    }
  }

  claim every index in sought {
    result.has(index) == (old self).is_showing(case_id, secrets[index])
  }

  keys = @texts.keys_in(:under(case_id))
  var were_showing = Set<Size>()
  for done, key in keys {
    invariant every other: (Text, Int) {
      if keys[..done].has(other) {
        (old @texts).row(other) is some(was)
          and @texts.row(other) is some(now)
          and now.written() == was.written()
          and if was.lacks_only(secrets, cleared, sought) { now.is_masked_with(secrets, cleared) }
      } else {
        identical(@texts.row(other), (old @texts).row(other))
      }
    }

    invariant every index in sought {
      if were_showing.has(index) { (old self).is_showing(case_id, secrets[index]) }
    }

    invariant every index in sought {
      every i in 0..done {
        if (old @texts).row(keys[i]) is some(was) and was.leaves_readable(secrets[index].bytes) {
          were_showing.has(index)
        }
      }
    }

    text = @text(case_id, key.1)
    prove (old @texts).row((case_id, key.1)) is some(was) and identical(was, text)
    again = text.masked_again(secrets, cleared, sought) else continue
    were_showing.extend(again.were_showing)
    @texts.put(key, again.masked)
  }

  were_showing
}

// Whether a change has left every secret in place, with its number.
pub fn Threads.keeps_secrets_of(self, before: Threads) -> Bool {
  @secrets.all_changes(before.secrets, (_, was, now) => {
    now is some(secrets)
      and (if was is some(earlier) { secrets.starts_with(earlier) } else { true })
  })
}

// Whether a change has touched the secrets of only those cases that pass the test.
pub fn Threads.only_changes_secrets_of(
  self,
  before: Threads,
  may_change: fn(Text) -> Bool,
) -> Bool {
  @secrets.all_changes(before.secrets, (case_id, _, _) => may_change(case_id))
    and @clears.all_changes(before.clears, (case_id, _, _) => may_change(case_id))
}

// Whether a change has kept every old subject, and has replaced one only with a new version that
// passes the test.
pub fn Threads.only_adds_versions(self, before: Threads, may_add: fn(Text, Int) -> Bool) -> Bool {
  @old_subjects.all_changes(before.old_subjects, ((case_id, replaced), was, _) => {
    was is none and may_add(case_id, version_after(replaced))
  })
}

// Whether a change has cleared only secrets that pass the test, and has every clear on record.
pub fn Threads.only_clears(self, before: Threads, may_clear: fn(Text, Int) -> Bool) -> Bool {
  @clears.all_changes(before.clears, (case_id, _, _) => {
    (was, clears) = (before.clears_of(case_id), @clears_of(case_id))
    clears.ever.has_all(was.ever) and clears.now.all(number => {
      was.now.has(number) or (clears.ever.has(number) and may_clear(case_id, number))
    })
  })
}
