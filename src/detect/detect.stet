// Finds likely secrets. A secret is masked everywhere in its case unless the customer clears it, so
// a false alarm on a common word costs more than it would in a scanner of logs.
import ../masking { min_secret_size }
import ../threads { Kind }
import ./commands
import ./keys
import ./labels
import ./random_text
import ./spans { Span }
import ./urls
import ./words

pub data Finding { span: Span, kind: Kind }

// What suggests that a text is secret, and the kind that it's then listed as. A credential may be
// used on its own, so it's kept even inside another secret, as in `SECRET=redis://:tiger@cache`.
table Clue       | kind: Kind   | is_kept_inside: Bool {
  key_block      | :private_key | false
  url_password   | :connection  | true
  command        | :connection  | true
  inner_password | :connection  | true
  label          | :labeled     | false
  looks          | :random      | false
  inner_token    | :connection  | true
}

data Guess { span: Span, clue: Clue }

// In the order of the text. Two findings may overlap.
pub fn find_secrets(text: Str) -> List<Finding> {
  // A no-break space has two bytes, so this keeps every position.
  spaced = text.replace("\u{a0}", "  ")
  settle_overlaps(run_detectors(spaced.bytes))
}

// The surest guesses come first.
fn run_detectors(text: [u8]) -> List<Guess> {
  blocks = keys.find_blocks(text)
  labeled = labels.find(text)
  var all = guesses(text, blocks.filter(key => key.is_private).map(key => key.body), :key_block)
  all.append(guesses(text, urls.find_passwords(text), :url_password))
  all.append(guesses(text, commands.find(text), :command))
  all.append(guesses(text, labeled.inner, :inner_password))
  all.append(guesses(text, labeled.values, :label))

  // Looks are the weakest clue, so they only count where nothing else says what a text is.
  explained = all.map(guess => guess.span) + blocks.map(key => key.body)
  random = random_text.find(text, explained)
  all.append(guesses(text, random.values, :looks))
  all.append(guesses(text, random.inner, :inner_token))
  all
}

fn guesses(text: [u8], candidates: [Span], clue: Clue) -> List<Guess> {
  candidates
    .filter(span => span.of(text).size >= min_secret_size and not words.is_stand_in(span.of(text)))
    .map(span => Guess { span, clue })
}

// Drops a guess that repeats an earlier one, or that's inside another and isn't to be kept there.
fn settle_overlaps(take all: List<Guess>) -> List<Finding> {
  all.sort_by(guess => (guess.span.start, -guess.span.end))  // The sort is stable.
  all.dedup_by(guess => guess.span)
  var kept = List<Finding>(), end: Size = 0
  for Guess { span, clue } in all {
    if span.end > end or clue.is_kept_inside { kept.push(Finding { span, kind: clue.kind }) }
    end = max(end, span.end)
  }

  kept
}
