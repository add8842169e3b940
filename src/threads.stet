// Everything that people write, and each case's secrets. The tables are private, so text can only
// come in by being masked with all of its case's secrets.
import server/store
import ./masking { Masked, SecretText }

// A case's subject is its first text, so a message's text has the message's number.
pub const subject_number = 0

// How a secret was recognized.
pub type Kind = labeled | connection | private_key | random | marked

// All that's known of a secret but its text. `texts_before` counts the texts that had already been
// saved, and so could be read, by then.
pub data Origin { kind: Kind, added_by: Text, added_at: Moment, texts_before: Int }

pub data Secret { text: SecretText, origin: Origin }

pub type Threads {
  texts: store.Table<(Text, Int), Masked> = store.Table(),   // by case and number
  secrets: store.Table<Text, List<Secret>> = store.Table(),  // by case
}

pub Threads is store.Tables

pub fn Threads.new() -> Threads { Threads {} }

fn Threads.secrets_of(self, case_id: Str) -> List<Secret> { @secrets.get(case_id) else [] }

fn Threads.secret_texts(self, case_id: Str) -> List<SecretText> {
  @secrets_of(case_id).map(secret => secret.text)
}

// One for each of the case's secrets, in the order of their numbers.
pub fn Threads.origins(self, case_id: Str) -> List<Origin> {
  @secrets_of(case_id).map(secret => secret.origin)
}

pub fn Threads.secret_number(self, case_id: Str, text: Str) -> Int? {
  index = try @secrets_of(case_id).find_where(secret => secret.text == text)
  index + 1
}

// The only way to a secret's text. A claim in main.stet says who may call it.
pub fn Threads.unmasked_secret(self, case_id: Str, number: Int) -> Text? {
  @secrets_of(case_id).get(number - 1)?.text
}

pub fn Threads.text_count(self, case_id: Str) -> Int { @texts.count_under(case_id) }

pub fn Threads.text(self, case_id: Str, number: Int) -> Masked {
  @texts.get((case_id, number)) else panic("every subject and message has its text")
}

// A text that isn't saved, masked with the secrets that the case has so far.
pub fn Threads.draft(self, case_id: Str, text: Str) -> Masked {
  Masked(text, @secret_texts(case_id))
}

pub fn Threads.add_text(edit self, case_id: Str, number: Int, text: Str) {
  @texts.insert((case_id, number), @draft(case_id, text))
}

// Gives each of these the next number, and masks it in all that has been written so far.
pub fn Threads.add_secrets(edit self, case_id: Str, added: [Secret]) {
  if added.is_empty() { return }
  known = @secrets_of(case_id)
  @secrets.put(case_id, known + added)
  secrets = @secret_texts(case_id)
  for key in @texts.keys_in(:under(case_id)) {
    if @texts.get(key)?.with_new_secrets(secrets, known.size) is some(masked) {
      @texts.put(key, masked)
    }
  }
}

// Whether a change has left every secret in place, with its number.
pub fn Threads.keeps_secrets_of(self, before: Threads) -> Bool {
  @secrets.all_changes(before.secrets, (_, was, now) => {
    now is some(secrets)
      and (if was is some(earlier) { secrets.starts_with(earlier) } else { true })
  })
}
