// Finds likely secrets. A secret is masked everywhere in its case and for good, so a false alarm
// on a common word costs more than it would in a scanner of logs.
import ../masking { min_secret_size }
import ../threads { Kind }
import ./labels
import ./spans { Span }
import ./words

pub data Finding { span: Span, kind: Kind }

// In the order of the text.
pub fn find_secrets(text: Str) -> List<Finding> {
  labels.find(text.bytes)
    .filter(
      span => span.end - span.start >= min_secret_size
        and not words.is_stand_in(span.of(text.bytes))
    )
    .map(span => Finding { span, kind: :labeled })
}
