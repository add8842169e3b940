// Finds likely secrets. A secret is masked everywhere in its case and for good, so a false alarm
// on a common word costs more than it would in a scanner of logs.
import ../masking { min_secret_size }
import ../threads { Kind }
import ./commands
import ./keys
import ./labels
import ./random_text
import ./spans { Span }
import ./urls
import ./words

pub data Finding { span: Span, kind: Kind }

// In the order of the text. Two findings may overlap, but only a connection's password or token
// can be inside another, as in `SECRET=redis://:tiger@cache`.
pub fn find_secrets(text: Str) -> List<Finding> {
  // A no-break space has two bytes, so this keeps every position.
  spaced = text.replace("\u{a0}", "  ")
  bytes = spaced.bytes
  blocks = keys.find_blocks(bytes)
  var all = findings(bytes, blocks.filter(key => key.is_private).map(key => key.body), :private_key)
  all.append(findings(bytes, urls.find_passwords(bytes), :connection))
  all.append(findings(bytes, commands.find(bytes), :connection))

  labeled = labels.find(bytes)
  all.append(findings(bytes, labeled.inner, :connection))

  // The key is the secret, and not the title that a label comes before.
  values = labeled.values.filter(span => not span.of(bytes).starts_with("-----BEGIN"))
  all.append(findings(bytes, values, :labeled))

  // Looks are the weakest sign, so they only count where nothing else says what a text is.
  explained = all.map(finding => finding.span) + blocks.map(key => key.body)
  names = urls.find_names(bytes)
  random = random_text.find(bytes, Span { start: 0, end: bytes.size })
    .filter(span => not span.overlaps_any(explained) and not span.overlaps_any(names))
  all.append(findings(bytes, random, :random))

  // A URL's name is judged without the rest of the URL. It's kept inside a secret, like a password.
  for name in names {
    tokens = random_text.find(bytes, name)
    if tokens.is_empty() { continue }
    all.append(
      findings(bytes, tokens, if name.overlaps_any(explained) { :connection } else { :random })
    )
  }

  // The sort is stable, so of two that are the same, the earlier detector's is kept.
  all.sort_by(finding => (finding.span.start, -finding.span.end))
  all.dedup_by(finding => finding.span)
  var kept = List<Finding>(), end: Size = 0
  for finding in all {
    if finding.span.end > end or finding.kind is :connection { kept.push(finding) }
    end = max(end, finding.span.end)
  }

  kept
}

fn findings(text: [u8], candidates: [Span], kind: Kind) -> List<Finding> {
  candidates
    .filter(span => span.of(text).size >= min_secret_size and not words.is_stand_in(span.of(text)))
    .map(span => Finding { span, kind })
}
