// Compares two versions word by word, and picks out the short replacements.
import diff
import unicode
import ./words { Word }

// A longer replacement is a rewrite, which isn't likely to suit another episode.
const max_phrase_words = 4

// One run of words that was replaced, inserted or deleted. `from` is in lower case, since the
// machine writes the same mistake with and without capitals, and `to` is as the editor typed it.
pub data Change { from: List<Text>, to: List<Text> }

pub data Comparison {
  changes: Set<Change>,  // A change that was made in many places is here once.
  kept: Size,            // How many words are in both versions, whatever their capitals.
}

pub fn Change.is_correction(self) -> Bool {
  1 <= @from.size <= max_phrase_words and 1 <= @to.size <= max_phrase_words
}

pub fn without_case(word: Word) -> Text { unicode.lower(word.text) }

pub fn compare(before: [Word], after: [Word]) -> Comparison {
  var changes = Set<Change>(), kept = 0
  var removed = List<Word>(), added = List<Word>()
  for step in diff.items(before.map(without_case), after.map(without_case)) {
    match step {
      :removed(at) => removed.push(before[at])
      :added(at) => added.push(after[at])
      :same(before_at, after_at) => {
        kept += 1
        if is_recapitalized(before[before_at], after[after_at]) {
          removed.push(before[before_at])
          added.push(after[after_at])
        } else {
          end_run(edit changes, edit removed, edit added)
        }
      }
    }
  }

  end_run(edit changes, edit removed, edit added)
  Comparison { changes, kept }
}

fn end_run(edit changes: Set<Change>, edit removed: List<Word>, edit added: List<Word>) {
  if removed.is_empty() and added.is_empty() { return }
  changes.add(Change { from: removed.map(without_case), to: added.map(word => word.text) })
  removed.clear()
  added.clear()
}

// A capital that comes or goes with the start of a sentence is only punctuation. If it counted,
// editors who split sentences would teach that every "and" should be "And".
fn is_recapitalized(before: Word, after: Word) -> Bool {
  before.text != after.text
    and not is_sentence_case(before, after)
    and not is_sentence_case(after, before)
}

fn is_sentence_case(word: Word, other: Word) -> Bool {
  word.starts_sentence and word.text == capitalized(other.text)
}

fn capitalized(text: Str) -> Text {
  first = unicode.first_graphemes(text, 1)
  unicode.upper(first) + text[first.size..]
}
