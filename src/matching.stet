// Pairs up the words that two versions share. Nothing that's proved depends on how well it does so.
//
// A diff keeps as many words as it can, wherever they are. But a long passage has most of the
// common words, so a diff pairs the words beside a cut with ones inside it, and what's left between
// those looks like fixes. So phrases are paired first, and single words only between them.
part of changes

// A phrase of this many words that each version has just once is taken to be the same one.
const anchor_words = 5

// These keep the time in proportion to the size of the versions.
const max_rounds = 8
const max_steps_per_word = 2000

// Fewer kept words than this in a row may be chance, if they're among so many that were rewritten.
const min_sure_words = 4
const min_swapped_words = 20

// A version's words, a number for each that's the same whatever its capitals, and how many times it
// has each number.
data Version { words: [Word], numbers: List<u32> = [], counts: List<Int> = [] }

data Matcher { before: Version, after: Version }

fn common_words(before: [Word], after: [Word]) -> List<Point> {
  var vocabulary = Map<Text, u32>()
  earlier = numbered(before, edit vocabulary)
  matcher = Matcher { before: earlier, after: numbered(after, edit vocabulary) }
  whole = Run { start: Point {}, end: Point { before: before.size, after: after.size } }
  matcher.without_chance_pairs(matcher.pairs_in(whole, max_rounds), whole)
}

fn numbered(words: [Word], edit vocabulary: Map<Text, u32>) -> Version {
  var version = Version { words }
  for word in words {
    next = u32(vocabulary.size)
    version.numbers.push(vocabulary.get_or_insert(without_case(word), next))
  }

  version.counts = List.filled(vocabulary.size, 0)
  for number in version.numbers { version.counts[number] += 1 }
  version
}

// A phrase that's repeated in the whole text may be alone between two anchors, so there are rounds.
fn Matcher.pairs_in(self, run: Run, rounds: Int) -> List<Point> {
  if run.is_one_sided() { return [] }
  anchors = if rounds > 0 { @anchors_in(run) } else { [] }
  if anchors.is_empty() { return @best_pairs_in(run) else @quick_pairs_in(run) }

  var pairs = List<Point>(), start = run.start
  for anchor in anchors {
    pairs.append(@pairs_in(Run { start, end: anchor }, rounds - 1))
    pairs.push(anchor)
    start = anchor.next()
  }

  pairs.append(@pairs_in(Run { start, end: run.end }, rounds - 1))
  pairs
}

// Where a phrase was first seen in each version, and how many times.
data Sightings { middle: Point, before: Int = 0, after: Int = 0 }

// Only a phrase's middle word is paired, since its first or last may also be the edge of a cut.
fn Matcher.anchors_in(self, run: Run) -> List<Point> {
  var phrases = Map<[u32], Sightings>()
  for at in run.start.before..run.end.before - anchor_words + 1 {
    first = Sightings { middle: Point { before: at + anchor_words / 2 } }
    phrases.get_or_insert(@before.numbers[at..at + anchor_words], first).before += 1
  }

  for at in run.start.after..run.end.after - anchor_words + 1 {
    edit seen = phrases.get(@after.numbers[at..at + anchor_words]) else continue
    seen.middle.after = at + anchor_words / 2
    seen.after += 1
  }

  longest_chain(phrases.filter_map((_, seen) => {
    if seen.before == 1 and seen.after == 1 and @is_kept(seen.middle) { seen.middle } else { none }
  }))
}

// The pairs are in the earlier version's order. This picks the most that are in the later one's
// too.
fn longest_chain(pairs: [Point]) -> List<Point> {
  // For each length, the chain that ends soonest.
  var ends = List<Size>(), previous = List<Size?>()
  for at, pair in pairs {
    length = ends.partition_point(end => pairs[end].after < pair.after)
    previous.push(ends[..length].last())
    if length == ends.size { ends.push(at) } else { ends[length] = at }
  }

  chain_to(ends.last(), previous, pairs)
}

fn chain_to(last: Size?, previous: [Size?], pairs: [Point]) -> List<Point> {
  var chain = List<Point>(), next = last
  while next is some(at) {
    chain.push(pairs[at])
    next = previous[at]
  }

  chain.reverse()
  chain
}

// A kept word is worth more than a change costs, so one word is enough to part two fixes. It's
// worth less than two, so a phrase isn't scattered through a passage for the sake of one more.
const kept_score = 6
const recased_score = 1
const change_cost = 4
const rewrite_cost = 5

// The pairs with the best score, or none if there are too many to choose from.
fn Matcher.best_pairs_in(self, run: Run) -> List<Point>? {
  candidates = try @all_pairs_in(run)
  is_kept = candidates.map(pair => @is_kept(pair))

  // The best score of the pairs up to each one, and then up to the run's end.
  var scores = List<Int>(), previous = List<Size?>()
  for at, end in candidates + [run.end] {
    ends_kept = at == candidates.size or is_kept[at]
    var best = -cost_of(Run { start: run.start, end }, ends_kept), came_from: Size? = none
    for earlier, pair in candidates[..at] {
      if pair.before >= end.before or pair.after >= end.after { continue }

      // A word with new capitals is inside a change that has been paid for.
      cost = if is_kept[earlier] { cost_of(Run { start: pair.next(), end }, ends_kept) } else { 0 }
      if scores[earlier] - cost > best { (best, came_from) = (scores[earlier] - cost, earlier) }
    }

    scores.push(best + if ends_kept { kept_score } else { recased_score })
    previous.push(came_from)
  }

  chain_to(previous[candidates.size], previous, candidates)
}

fn cost_of(skipped: Run, ends_kept: Bool) -> Int {
  if skipped.size() == 0 and ends_kept { return 0 }
  if skipped.is_long() and not skipped.is_one_sided() { rewrite_cost } else { change_cost }
}

fn Matcher.all_pairs_in(self, run: Run) -> List<Point>? {
  var places = Map<u32, List<Size>>(), pairs = List<Point>()
  for at in run.start.after..run.end.after { places.get_or_insert(@after.numbers[at], []).push(at) }
  for before in run.start.before..run.end.before {
    for after in places.get(@before.numbers[before]) else continue {
      pairs.push(Point { before, after })
    }

    if pairs.size * pairs.size > max_steps_per_word * run.size() { return none }
  }

  pairs
}

// Pairs the words that the run starts and ends with, and leaves the rest to a diff.
fn Matcher.quick_pairs_in(self, run: Run) -> List<Point> {
  var rest = run, first = List<Point>(), last = List<Point>()
  while not rest.is_one_sided() and @is_kept(rest.start) {
    first.push(rest.start)
    rest.start = rest.start.next()
  }

  while not rest.is_one_sided() and @is_kept(rest.end.previous()) {
    rest.end = rest.end.previous()
    last.push(rest.end)
  }

  steps = diff.items(
    @before.numbers[rest.start.before..rest.end.before],
    @after.numbers[rest.start.after..rest.end.after],
  )
  middle = steps.filter_map(step => {
    :same(before, after) = step else return none
    Point { before: rest.start.before + before, after: rest.start.after + after }
  })

  first + middle + last.reversed()
}

// A passage that's inserted where another was cut shares some words with it by chance, which would
// make fixes of the words between them. This looks for such a swap between each two sure pairs.
fn Matcher.without_chance_pairs(self, pairs: [Point], whole: Run) -> List<Point> {
  var found = List<Point>(), start = whole.start, first = 0
  for at in 0..=pairs.size {
    if at < pairs.size and not is_in_sure_row(pairs, at, whole.end) { continue }
    (doubtful, end) = (pairs[first..at], pairs.get(at) else whole.end)
    if not @is_swap(Run { start, end }, doubtful) { found.extend(doubtful) }
    if at < pairs.size { found.push(end) }
    (start, first) = (end.next(), at + 1)
  }

  found
}

// Whether a pair is in a row that's long enough, or that starts or ends both versions.
fn is_in_sure_row(pairs: [Point], at: Size, end: Point) -> Bool {
  if pairs[at].before + pairs[at].after == 2 * at { return true }
  if Run { start: pairs[at], end }.size() == 2 * (pairs.size - at) { return true }
  span = min_sure_words - 1
  any first in max(at - span, 0)..min(at + 1, pairs.size - span) {
    Run { start: pairs[first], end: pairs[first + span] }.size() == 2 * span
  }
}

// Whether the pairs may be chance, and leave a fix among many changed words and a long change.
fn Matcher.is_swap(self, stretch: Run, pairs: [Point]) -> Bool {
  if not pairs.any(pair => @is_repeated(pair)) { return false }
  var runs = List.filled_by(pairs.size + 1, at => Run {
    start: if at == 0 { stretch.start } else { pairs[at - 1].next() },
    end: pairs.get(at) else stretch.end,
  })

  // An editor may well make a fix near a cut or an insertion, so the longest doesn't count. But one
  // word can't show that, if the passage has it too.
  if runs.find_max_by(run => (run.is_one_sided(), run.size())) is some(at)
      and runs[at].is_one_sided()
      and (pairs.size > 1 or not @has_word_of(runs[at], pairs[0])) {
    _ = runs.remove(at)
  }

  runs.sum(run => run.size()) >= min_swapped_words
    and runs.any(run => run.is_long())
    and runs.any(run => not (run.is_long() or run.is_one_sided()))
}

fn Matcher.is_repeated(self, pair: Point) -> Bool {
  number = @before.numbers[pair.before]
  @before.counts[number] > 1 or @after.counts[number] > 1
}

fn Matcher.has_word_of(self, run: Run, pair: Point) -> Bool {
  number = @before.numbers[pair.before]
  @before.numbers[run.start.before..run.end.before].has(number)
    or @after.numbers[run.start.after..run.end.after].has(number)
}

fn Matcher.is_kept(self, pair: Point) -> Bool {
  is_alike(@before.words[pair.before], @after.words[pair.after])
}

fn Point.next(self) -> Point { Point { before: @before + 1, after: @after + 1 } }

fn Point.previous(self) -> Point { Point { before: @before - 1, after: @after - 1 } }

fn Run.removed(self) -> Int { @end.before - @start.before }

fn Run.added(self) -> Int { @end.after - @start.after }

fn Run.size(self) -> Int { @removed() + @added() }

fn Run.is_one_sided(self) -> Bool { @removed() == 0 or @added() == 0 }

fn Run.is_long(self) -> Bool { max(@removed(), @added()) > max_phrase_words }
