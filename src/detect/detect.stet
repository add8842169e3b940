// Finds likely secrets. A secret is masked everywhere in its case and for good, so a false alarm
// on a common word costs more than it would in a scanner of logs.
import ../masking { min_secret_size }
import ../threads { Kind }
import ./connections
import ./labels
import ./spans { Span }
import ./words

pub data Finding { span: Span, kind: Kind }

// In the order of the text. Two findings may overlap, but neither is inside the other.
pub fn find_secrets(text: Str) -> List<Finding> {
  bytes = text.bytes
  var all = findings(bytes, connections.find_in_urls(bytes), :connection)
  all.append(findings(bytes, connections.find_in_commands(bytes), :connection))
  all.append(findings(bytes, labels.find(bytes), :labeled))

  // The sort is stable, so of two that are the same, the earlier detector's is kept.
  all.sort_by(finding => (finding.span.start, -finding.span.end))
  var outermost = List<Finding>()
  for finding in all {
    if finding.span.end > (outermost.last()?.span.end else 0) { outermost.push(finding) }
  }

  outermost
}

fn findings(text: [u8], candidates: [Span], kind: Kind) -> List<Finding> {
  candidates
    .filter(span => span.of(text).size >= min_secret_size and not words.is_stand_in(span.of(text)))
    .map(span => Finding { span, kind })
}
