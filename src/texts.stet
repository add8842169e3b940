// A case's limit of 2 MiB. Every subject and message is saved through this module, which counts it.
import error
import ./access { Access }
import ./state { State }

// A new secret is masked in the whole thread in one change, so this bounds how long that takes.
const max_case_size = 2 << 20

// This is apart from saving, since a write makes all of its checks before it looks for secrets.
pub fn check_size(to: Access, text: Str) {
  if to.case.size + text.size > max_case_size { fail case_full() }
}

pub fn case_full() -> error.Error {
  error.conflict("This case is full. Open another.", code: "case_full")
}

// Saves a message's text, or the first subject. The functions that edit are inline so that the
// proofs of `State.rules` can follow each edit.
pub inline fn add(edit state: State, case_id: Str, number: Int, text: Str) {
  proved require state.threads.has_secrets_of(case_id, text)

  state.threads.add_text(case_id, number, text)
  count(edit state, case_id, text)
}

// Returns the new subject's version. The old one is kept, so it still counts.
pub inline fn replace_subject(edit state: State, case_id: Str, text: Str) -> Int {
  proved require state.threads.has_secrets_of(case_id, text)

  version = state.threads.replace_subject(case_id, text)
  count(edit state, case_id, text)
  version
}

inline fn count(edit state: State, case_id: Str, text: Str) {
  state.update_case(case_id, case => case.size += text.size)
}
