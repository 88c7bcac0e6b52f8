// Compares two versions word by word, and picks out the short replacements.
part matching

import diff
import unicode
import ./words { Word }

// A longer replacement is a rewrite, which isn't likely to suit another episode.
const max_phrase_words = 4

// One run of words that was replaced, inserted or deleted. `from` is in lower case, since the
// machine writes the same mistake with and without capitals, and `to` is as the editor typed it.
pub data Change { from: List<Text>, to: List<Text> }

pub data Comparison {
  changes: Set<Change>,   // A change that was made in many places is here once.
  kept: Size,             // How many words are in both versions, whatever their capitals.
  typed: List<Int> = [],  // The positions of the later version's words that were changed or added.
}

pub fn Change.is_correction(self) -> Bool {
  1 <= @from.size <= max_phrase_words and 1 <= @to.size <= max_phrase_words
}

// The same correction, with or without a capital first letter: "Podcast" for "podcast", and back. A
// fix that only changes capitals has no other spelling.
pub fn Change.other_spelling(self) -> Change? {
  other = try @with_initial_flipped()

  // A few letters don't flip back: İ gives i, whose capital is I.
  if other.with_initial_flipped() != self or other.is_capital() == @is_capital() { return none }
  if @only_changes_capitals() or other.only_changes_capitals() { none } else { other }
}

// The other spelling, for claims. Unlike the code, this is known to have a value for every fix.
pub spec fn Change.partner(self) -> Change? {
  opaque
  @other_spelling()
}

// Spellings come in pairs, so no third fix is ever joined to them.
pub proof fn spellings_pair_up(one: Change) {
  claim if one.partner() is some(other) {
    other.partner() == one and other.is_capital() != one.is_capital()
  }
}

pub fn Change.spellings(self) -> List<Change> {
  if @other_spelling() is some(other) { [self, other] } else { [self] }
}

// Whether the fix starts with a capital.
pub fn Change.is_capital(self) -> Bool {
  @initial() is some(initial) and unicode.lower_char(initial) != initial
}

fn Change.initial(self) -> Char? { (try @to.first()).decode_char(0)?.0 }

fn Change.with_initial_flipped(self) -> Change? {
  initial = try @initial()
  flipped = if @is_capital() { unicode.lower_char(initial) } else { unicode.upper_char(initial) }
  var other = copy self
  other.to[0] = "{flipped}{@to[0][initial.utf8_size()..]}"
  other
}

fn Change.only_changes_capitals(self) -> Bool { @to.map(word => unicode.lower(word)) == @from }

pub fn without_case(word: Word) -> Text { unicode.lower(word.text) }

// A place between words, in both versions.
data Point { before: Size = 0, after: Size = 0 }

// The words between two points.
data Run { start: Point, end: Point }

pub fn compare(before: [Word], after: [Word]) -> Comparison {
  claim every change in result.changes { was_made(change, before, after) }
  claim result.changes.is_empty() == have_same_words(before, after)
  claim if have_same_words(before, after) { result.kept == before.size }

  // Each run of words that differ gives a change.
  claim if not have_same_words(before, after) {
    every run in differences(before, after, common_words(before, after)) {
      any change in result.changes { spells(change, run, before, after) }
    }
  }

  // The words of those runs were typed, and no others.
  claim if have_same_words(before, after) { result.typed.is_empty() }
  claim if not have_same_words(before, after) {
    every at: Int {
      result.typed.has(at) == is_in_run(at, differences(before, after, common_words(before, after)))
    }
  }

  if are_alike(before, after) { return Comparison { changes: Set(), kept: before.size } }
  common = common_words(before, after)
  runs = differences(before, after, common)
  var changes = Set<Change>()
  for run in runs { changes.add(change_in(run, before, after)) }
  Comparison { changes, kept: common.size, typed: positions_in(runs) }
}

fn positions_in(runs: [Run]) -> List<Int> {
  claim every at: Int { result.has(at) == is_in_run(at, runs) }

  var positions = List<Int>()
  for run in runs {
    for at in run.start.after..run.end.after { positions.push(at) }
  }

  positions
}

// How many places each change was made in.
pub fn places(before: [Word], after: [Word]) -> Map<Change, Int> {
  claim every _, count in result { count >= 1 }
  claim if result.is_empty() { have_same_words(before, after) }

  var counts = Map<Change, Int>()
  for run in differences(before, after, common_words(before, after)) {
    counts.increment(change_in(run, before, after))
  }

  counts
}

fn differences(before: [Word], after: [Word], common: [Point]) -> List<Run> {
  claim explain(result, Point { before: before.size, after: after.size }, before, after)

  var runs = List<Run>(), start = Point {}
  for point in common {
    invariant explain(runs, start, before, after) and follows_kept_word(start, before, after)

    if not is_alike(before[point.before], after[point.after]) { continue }
    add_if_different(edit runs, Run { start, end: point }, before, after)
    start = Point { before: point.before + 1, after: point.after + 1 }
  }

  end = Point { before: before.size, after: after.size }
  add_if_different(edit runs, Run { start, end }, before, after)
  runs
}

fn add_if_different(edit runs: List<Run>, run: Run, before: [Word], after: [Word]) {
  proved require explain(runs, run.start, before, after)
  proved require follows_kept_word(run.start, before, after)
  proved require precedes_kept_word(run.end, before, after)
  claim explain(runs, run.end, before, after)

  if not are_alike(
    before[run.start.before..run.end.before],
    after[run.start.after..run.end.after],
  ) {
    runs.push(run)
  }
}

fn change_in(run: Run, before: [Word], after: [Word]) -> Change {
  claim spells(result, run, before, after)

  Change {
    from: before[run.start.before..run.end.before].map(without_case),
    to: after[run.start.after..run.end.after].map(word => word.text),
  }
}

pub fn are_alike(before: [Word], after: [Word]) -> Bool {
  claim result == have_same_words(before, after)

  before.size == after.size and every at in 0..before.size { is_alike(before[at], after[at]) }
}

// A capital that comes or goes with the start of a sentence is only punctuation. If it counted,
// editors who split sentences would teach that every "and" should be "And".
fn is_alike(before: Word, after: Word) -> Bool {
  claim result == is_kept(before, after)

  before.text == after.text or is_sentence_case(before, after) or is_sentence_case(after, before)
}

fn is_sentence_case(word: Word, other: Word) -> Bool {
  word.starts_sentence and word.text == capitalized(other.text)
}

pub fn capitalized(text: Str) -> Text {
  first = unicode.first_graphemes(text, 1)
  unicode.upper(first) + text[first.size..]
}

// The rest of this file defines the terms of the claims above.

// The word is as it was, apart from the capital that starts a sentence.
spec fn is_kept(before: Word, after: Word) -> Bool {
  before.text == after.text
    or (before.starts_sentence and before.text == capitalized(after.text))
    or (after.starts_sentence and after.text == capitalized(before.text))
}

spec fn is_in_run(at: Int, runs: [Run]) -> Bool {
  any run in runs { run.start.after <= at < run.end.after }
}

spec fn is_within(start: Point, end: Point, before: [Word], after: [Word]) -> Bool {
  start.before <= end.before <= before.size and start.after <= end.after <= after.size
}

spec fn is_all_kept(start: Point, end: Point, before: [Word], after: [Word]) -> Bool {
  is_within(start, end, before, after)
    and end.before - start.before == end.after - start.after
    and every at in start.before..end.before {
      is_kept(before[at], after[at - start.before + start.after])
    }
}

pub spec fn have_same_words(before: [Word], after: [Word]) -> Bool {
  before.size == after.size and every at in 0..before.size { is_kept(before[at], after[at]) }
}

// The run's words differ, and on each side of it there's a kept word or the end of both versions.
spec fn is_difference(run: Run, before: [Word], after: [Word]) -> Bool {
  (start, end) = (run.start, run.end)
  is_within(start, end, before, after)
    and not is_all_kept(start, end, before, after)
    and follows_kept_word(start, before, after)
    and precedes_kept_word(end, before, after)
}

spec fn follows_kept_word(point: Point, before: [Word], after: [Word]) -> Bool {
  (point.before == 0 and point.after == 0)
    or (0 < point.before <= before.size
      and 0 < point.after <= after.size
      and is_kept(before[point.before - 1], after[point.after - 1]))
}

spec fn precedes_kept_word(point: Point, before: [Word], after: [Word]) -> Bool {
  (point.before == before.size and point.after == after.size)
    or (point.before < before.size
      and point.after < after.size
      and is_kept(before[point.before], after[point.after]))
}

spec fn spells(change: Change, run: Run, before: [Word], after: [Word]) -> Bool {
  is_within(run.start, run.end, before, after)
    and change.from.size == run.end.before - run.start.before
    and change.to.size == run.end.after - run.start.after
    and (every at, word in change.from {
      word == unicode.lower(before[run.start.before + at].text)
    })
    and every at, word in change.to { word == after[run.start.after + at].text }
}

// Somewhere that `before` has the change's old words, `after` has its new ones in their place.
pub spec fn was_made(change: Change, before: [Word], after: [Word]) -> Bool {
  any run: Run {
    is_difference(run, before, after) and spells(change, run, before, after)
  }
}

spec fn end_of(runs: [Run], count: Int) -> Point {
  if 0 < count <= runs.size { runs[count - 1].end } else { Point {} }
}

// The runs are differences, they're in order, and all the other words up to `end` were kept.
spec fn explain(runs: [Run], end: Point, before: [Word], after: [Word]) -> Bool {
  (every run in runs { is_difference(run, before, after) })
    and (every at, run in runs { is_all_kept(end_of(runs, at), run.start, before, after) })
    and is_all_kept(end_of(runs, runs.size), end, before, after)
}
