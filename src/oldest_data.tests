import ./threads { Candidate }

fn origin_after(texts_before: Int) -> Origin {
  Origin { kind: :marked, added_by: "ann", added_at: Moment.epoch(), texts_before }
}

test "a secret from before visibility was recorded goes by its first place" {
  expect was_placed_earlier(origin_after(2), 1)
  expect not was_placed_earlier(origin_after(2), 2)
  expect not was_placed_earlier(Origin { ..origin_after(2), was_visible: false }, 1)
}

test "it goes by the first subject, and a secret that's in no text wasn't visible" {
  var state = State {}
  secrets: List<Candidate> =
    ["tiger", "zebra", "koala", "llama"].map(text => Candidate { text, kind: :marked })
  state.threads.add_secrets("case", secrets, "ann", Moment.epoch())
  for number, text in ["tiger fails", "I tried koala", "Now zebra"] {
    state.threads.add_text("case", number, text)
  }

  origins = List.filled(4, origin_after(2))
  expect visible_secrets(state, "case", origins) == Set.of([1, 3])
  _ = state.threads.replace_subject("case", "zebra koala llama")
  expect visible_secrets(state, "case", origins) == Set.of([1, 3])
}
