// Everything that people write, and each case's secrets. The tables are private, so text can only
// come in by being masked with all of its case's secrets.
import server/store
import ./detect/detect
import ./masking { Masked, SecretText, Span }

// A case's subject is its first text, so a message's text has the message's number.
pub const subject_number = 0

// How a secret was recognized.
pub type Kind = labeled | connection | private_key | random | marked

// All that's known of a secret but its text. `texts_before` counts the texts that had already been
// saved, and so could be read, by then.
pub data Origin { kind: Kind, added_by: Text, added_at: Moment, texts_before: Int }

pub data Secret { text: SecretText, origin: Origin }

// Text that has been detected or marked, which may be one of the case's secrets already.
pub data Candidate { text: SecretText, kind: Kind }

pub type Threads {
  texts: store.Table<(Text, Int), Masked> = store.Table(),   // by case and number
  secrets: store.Table<Text, List<Secret>> = store.Table(),  // by case
}

pub Threads is store.Tables

// Every text is masked with all of its case's secrets, whichever of them came first.
pub spec fn Threads.is_masked(self) -> Bool {
  every case_id: Text, number: Int {
    if @texts.row((case_id, number)) is some(text) { text.is_masked_with(@all_secrets(case_id)) }
  }
}

// No secret has two numbers.
pub spec fn Threads.has_no_repeats(self) -> Bool {
  every case_id: Text { @all_secrets(case_id).all_distinct(secret => secret) }
}

// The text of each of the case's secrets, in the order of their numbers.
pub spec fn Threads.all_secrets(self, case_id: Str) -> [SecretText] {
  if @secrets.row(case_id) is some(secrets) { secrets.map(secret => secret.text) } else { [] }
}

// Everything that's detected in the text is one of the case's secrets.
pub spec fn Threads.has_secrets_of(self, case_id: Str, text: Str) -> Bool {
  if detect.find_secrets(text) returns findings {
    every finding in findings {
      finding.span.end <= text.size and any secret in @all_secrets(case_id) {
        secret.bytes == text.bytes[finding.span.start..finding.span.end]
      }
    }
  }
}

pub fn Threads.new() -> Threads {
  claim result.is_masked() and result.has_no_repeats()

  Threads {}
}

fn Threads.secrets_of(self, case_id: Str) -> List<Secret> { @secrets.get(case_id) else [] }

fn Threads.secret_texts(self, case_id: Str) -> List<SecretText> {
  claim result == @all_secrets(case_id)

  @secrets_of(case_id).map(secret => secret.text)
}

// One for each of the case's secrets, in the order of their numbers.
pub fn Threads.origins(self, case_id: Str) -> List<Origin> {
  claim result.size == @all_secrets(case_id).size

  @secrets_of(case_id).map(secret => secret.origin)
}

pub fn Threads.secret_number(self, case_id: Str, text: Str) -> Int? {
  claim if result is some(number) {
    @all_secrets(case_id).get(number - 1) is some(it) and it == text
  }

  index = try @secrets_of(case_id).find_where(secret => secret.text == text)
  index + 1
}

// The only way to a secret's text. A claim in main.stet says who may call it.
pub fn Threads.unmasked_secret(self, case_id: Str, number: Int) -> Text? {
  claim result == @all_secrets(case_id).get(number - 1)

  @secrets_of(case_id).get(number - 1)?.text
}

pub fn Threads.text_count(self, case_id: Str) -> Int { @texts.count_under(case_id) }

// The text with a placeholder for each secret. Every view is built from this.
pub fn Threads.shown(self, case_id: Str, number: Int) -> Text { @text(case_id, number).shown() }

// Where each placeholder is in the text that `shown` returns.
pub fn Threads.placeholders(self, case_id: Str, number: Int) -> List<Span> {
  @text(case_id, number).placeholders()
}

// This stays private: whoever held a Masked could compare it with a guess, or mask it again with
// fewer secrets.
fn Threads.text(self, case_id: Str, number: Int) -> Masked {
  @texts.get((case_id, number)) else panic("every subject and message has its text")
}

pub fn Threads.add_text(edit self, case_id: Str, number: Int, text: Str) {
  proved require @has_secrets_of(case_id, text)
  claim if (old self).is_masked() { @is_masked() }
  claim @texts.row((case_id, number)) is some(saved) and saved.written() == text.bytes

  @texts.insert((case_id, number), Masked(text, @secret_texts(case_id)))
}

// Makes each candidate one of the case's secrets, unless it's one already.
pub fn Threads.add_secrets(
  edit self,
  case_id: Str,
  candidates: [Candidate],
  added_by: Str,
  added_at: Moment,
) {
  claim if (old self).is_masked() { @is_masked() }
  claim if (old self).has_no_repeats() { @has_no_repeats() }
  claim every candidate in candidates { @all_secrets(case_id).has(candidate.text) }
  claim (old self).all_secrets(case_id).is_prefix_of(@all_secrets(case_id))

  // Nothing else becomes secret.
  claim every secret in @all_secrets(case_id) {
    (old self).all_secrets(case_id).has(secret)
      or any candidate in candidates { candidate.text == secret }
  }

  texts_before = @text_count(case_id)
  added = new_among(candidates, @secret_texts(case_id)).map(candidate => Secret {
    text: candidate.text,
    origin: Origin { kind: candidate.kind, added_by, added_at, texts_before },
  })

  @append_secrets(case_id, added)
}

// The first candidate with each text that isn't known.
fn new_among(candidates: [Candidate], known: [SecretText]) -> List<Candidate> {
  claim result.all_distinct(candidate => candidate.text)
  claim every new in result { candidates.has(new) and not known.has(new.text) }
  claim every candidate in candidates {
    known.has(candidate.text) or any new in result { new.text == candidate.text }
  }

  var seen = Set.of(known), kept = List<Candidate>()
  for done, candidate in candidates {
    invariant every text: SecretText {
      seen.has(text) == (known.has(text) or any new in kept { new.text == text })
    }

    invariant kept.all_distinct(new => new.text)
    invariant every new in kept { candidates.has(new) and not known.has(new.text) }
    invariant every i in 0..done { seen.has(candidates[i].text) }

    if seen.add(candidate.text) { kept.push(candidate) }
  }

  kept
}

// Gives each of these the next number, and masks it in all that has been written so far.
fn Threads.append_secrets(edit self, case_id: Str, added: [Secret]) {
  claim if (old self).is_masked() { @is_masked() }
  claim @all_secrets(case_id) == (old self).all_secrets(case_id) + added.map(secret => secret.text)
  claim every key: (Text, Int) {
    if (old @texts).row(key) is some(was) {
      @texts.row(key) is some(now) and now.written() == was.written()
    }
  }

  if added.is_empty() { return }
  known = @secrets_of(case_id)
  all = known + added
  secrets = all.map(secret => secret.text)
  keys = @texts.keys_in(:under(case_id))
  for done, key in keys {
    invariant every other: (Text, Int) {
      if keys[..done].has(other) {
        (old @texts).row(other) is some(was)
          and @texts.row(other) is some(now)
          and now.written() == was.written()
          and if was.is_masked_with(secrets[..known.size]) { now.is_masked_with(secrets) }
      } else {
        identical(@texts.row(other), (old @texts).row(other))
      }
    }

    if @texts.get(key)?.with_new_secrets(secrets, known.size) is some(masked) {
      @texts.put(key, masked)
    }
  }

  @secrets.put(case_id, all)
}

// Whether a change has left every secret in place, with its number.
pub fn Threads.keeps_secrets_of(self, before: Threads) -> Bool {
  @secrets.all_changes(before.secrets, (_, was, now) => {
    now is some(secrets)
      and (if was is some(earlier) { secrets.starts_with(earlier) } else { true })
  })
}

// Whether a change has touched the secrets of only those cases that pass the test.
pub fn Threads.only_changes_secrets_of(
  self,
  before: Threads,
  may_change: fn(Text) -> Bool,
) -> Bool {
  @secrets.all_changes(before.secrets, (case_id, _, _) => may_change(case_id))
}
