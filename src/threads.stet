// Everything that people write, and each case's secrets. The tables are private, so text can only
// come in by being masked with all of its case's secrets.
import server/store
import ./masking { Masked, SecretText }

// A case's subject is its first text, so a message's text has the message's number.
pub const subject_number = 0

pub type Threads {
  texts: store.Table<(Text, Int), Masked> = store.Table(),       // by case and number
  secrets: store.Table<Text, List<SecretText>> = store.Table(),  // by case
}

pub Threads is store.Tables

pub fn Threads.new() -> Threads { Threads {} }

fn Threads.secrets_of(self, case_id: Str) -> List<SecretText> { @secrets.get(case_id) else [] }

pub fn Threads.text(self, case_id: Str, number: Int) -> Masked {
  @texts.get((case_id, number)) else panic("every subject and message has its text")
}

pub fn Threads.add_text(edit self, case_id: Str, number: Int, text: Str) {
  @texts.insert((case_id, number), Masked(text, @secrets_of(case_id)))
}
