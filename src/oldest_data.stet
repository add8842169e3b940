// A fallback for the oldest data. The first versions didn't record whether a secret was visible, so
// that's worked out from where its placeholders are. Nothing here applies to a secret added since.
import ./state { State }
import ./threads { first_version, Origin, subject_number, TextId }

// The number of each such secret that was visible, as far as can be told.
pub fn visible_secrets(state: State, case_id: Str, origins: [Origin]) -> Set<Int> {
  unrecorded = origins.filter(origin => origin.was_visible is none)
  text_count = unrecorded.map(origin => origin.texts_before).max() else return Set()

  var visible = Set<Int>()
  for message in 0..text_count {
    for number in state.threads.numbers_hidden_in(case_id, as_first_written(message)).iter() {
      if was_placed_earlier(origins[number - 1], message) { visible.add(number) }
    }
  }

  visible
}

// These secrets are older than any rename, so message 0 is the subject that opened the case.
fn as_first_written(message: Int) -> TextId {
  if message == subject_number { :subject(first_version) } else { :message(message) }
}

// Whether a placeholder in this message covers a text that was there before the secret was added.
fn was_placed_earlier(origin: Origin, message: Int) -> Bool {
  origin.was_visible is none and message < origin.texts_before
}
