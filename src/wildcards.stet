// Finds the texts that fit a pattern, in which * is any run of characters and ? is any one.
import glob
import ./letter_case { fold_case }
import ./value { Value }

pub fn has_any(text: [u8]) -> Bool { text.has('*') or text.has('?') }

// `folded` is the pattern without its case. In `escaped`, a backslash is no longer special to glob.
pub type Pattern { folded: Text, escaped: Text }

pub fn Pattern.new(text: Str) -> Pattern {
  folded = fold_case(text)
  Pattern { folded, escaped: folded.replace(`\`, `\\`) }
}

// A pattern has to fit the whole of a text, and fits no other kind of value.
pub fn Pattern.fits(self, held: Value) -> Bool {
  held is :text(text) and glob.matches_wildcard(@escaped, fold_case(text))
}

// Saves trying each of thousands of patterns on every text in a column.
pub type TextIndex {
  // Each text once, without its case, and the records that have it.
  texts: List<(Text, List<Size>)>,
  by_trigram: Map<Trigram, List<Size>>,    // The positions in `texts` of those that contain it.
  answers: Map<Text, List<Size>> = Map(),  // By pattern.
}

type Trigram = [u8; 3]

fn trigrams(text: Str) -> List<Trigram> {
  List.filled_by(max(text.size - 2, 0), at => [text[at], text[at + 1], text[at + 2]])
}

pub fn TextIndex.new(column: [Value]) -> TextIndex {
  var records = Map<Text, List<Size>>()
  for record, held in column {
    if held is :text(text) { records.get_or_insert(fold_case(text), []).push(record) }
  }

  texts = records.map((text, own) => (text, own))
  var by_trigram = Map<Trigram, List<Size>>()
  for at, (text, _) in texts {
    for trigram in trigrams(text) {
      edit positions = by_trigram.get_or_insert(trigram, [])
      if positions.last() != at { positions.push(at) }
    }
  }

  TextIndex { texts, by_trigram }
}

// Returns the records whose text fits the pattern, but isn't the pattern itself.
pub fn TextIndex.others_that_fit(edit self, pattern: Pattern) -> List<Size> {
  if @answers.get(pattern.folded) is some(answer) { return answer }

  var others = List<Size>()
  for at in @candidates(pattern) {
    (text, records) = @texts[at]
    if text != pattern.folded and glob.matches_wildcard(pattern.escaped, text) {
      others.extend(records)
    }
  }

  @answers[pattern.folded] = others
  others
}

// A text that fits has each of the pattern's trigrams that has no wildcard, even the rarest.
fn TextIndex.candidates(self, pattern: Pattern) -> List<Size> {
  needed = trigrams(pattern.folded).filter(trigram => not has_any(trigram))
  rarest = needed.min_by(trigram => @by_trigram.get(trigram)?.size else 0)
    else return List.filled_by(@texts.size, at => at)
  @by_trigram.get(rarest) else []
}
