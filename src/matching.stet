// Pairs up the words that two versions share. Nothing that's proved depends on how well it does so.
//
// A diff keeps as many words as it can, wherever they are. But a long passage has most of the
// common words, so a diff pairs the words beside a cut with ones inside it, and what's left between
// those looks like fixes. So phrases are paired first, and single words only between them.
part of changes

// A phrase of this many words that each version has just once is taken to be the same one.
const anchor_words = 5

// These keep the time in proportion to the size of the versions.
const max_rounds = 8
const max_steps_per_word = 2000

// Fewer kept words than this in a row may be chance, if they're among so many that were rewritten.
const min_sure_words = 4
const min_swapped_words = 20

// A version's words, a number for each that's the same whatever its capitals, and how many times it
// has each number.
data Version { words: [Word], numbers: List<u32> = [], counts: List<Int> = [] }

data Matcher { before: Version, after: Version }

fn common_words(before: [Word], after: [Word]) -> List<Point> {
  var vocabulary = Map<Text, u32>()
  earlier = numbered(before, edit vocabulary)
  matcher = Matcher { before: earlier, after: numbered(after, edit vocabulary) }
  whole = Run { start: Point {}, end: Point { before: before.size, after: after.size } }
  matcher.without_chance_pairs(matcher.pairs_in(whole, max_rounds), whole)
}

fn numbered(words: [Word], edit vocabulary: Map<Text, u32>) -> Version {
  var version = Version { words }
  for word in words {
    next = u32(vocabulary.size)
    version.numbers.push(vocabulary.get_or_insert(without_case(word), next))
  }

  version.counts = List.filled(vocabulary.size, 0)
  for number in version.numbers { version.counts[number] += 1 }
  version
}

// A phrase that's repeated in the whole text may be alone between two anchors, so there are rounds.
fn Matcher.pairs_in(self, run: Run, rounds: Int) -> List<Point> {
  if run.is_one_sided() { return [] }
  anchors = if rounds > 0 { @anchors_in(run) } else { [] }
  if anchors.is_empty() { return @best_pairs_in(run) else @quick_pairs_in(run) }

  var pairs = List<Point>(), start = run.start
  for anchor in anchors {
    pairs.append(@pairs_in(Run { start, end: anchor }, rounds - 1))
    pairs.push(anchor)
    start = anchor.next()
  }

  pairs.append(@pairs_in(Run { start, end: run.end }, rounds - 1))
  pairs
}

// Where a phrase was first seen in each version, and how many times.
data Sightings { middle: Point, before: Int = 0, after: Int = 0 }

// Only a phrase's middle word is paired, since its first or last may also be the edge of a cut.
fn Matcher.anchors_in(self, run: Run) -> List<Point> {
  var phrases = Map<[u32], Sightings>()
  for at in run.start.before..run.end.before - anchor_words + 1 {
    first = Sightings { middle: Point { before: at + anchor_words / 2 } }
    phrases.get_or_insert(@before.numbers[at..at + anchor_words], first).before += 1
  }

  for at in run.start.after..run.end.after - anchor_words + 1 {
    edit seen = phrases.get(@after.numbers[at..at + anchor_words]) else continue
    seen.middle.after = at + anchor_words / 2
    seen.after += 1
  }

  longest_chain(phrases.filter_map((_, seen) => {
    if seen.before == 1 and seen.after == 1 and @is_kept(seen.middle) { seen.middle } else { none }
  }))
}

// The pairs are in the earlier version's order. This picks the most that are in the later one's
// too.
fn longest_chain(pairs: [Point]) -> List<Point> {
  // For each length, the chain that ends soonest.
  var ends = List<Size>(), previous = List<Size?>()
  for at, pair in pairs {
    length = ends.partition_point(end => pairs[end].after < pair.after)
    previous.push(ends[..length].last())
    if length == ends.size { ends.push(at) } else { ends[length] = at }
  }

  chain_to(ends.last(), previous, pairs)
}

fn chain_to(last: Size?, previous: [Size?], pairs: [Point]) -> List<Point> {
  var chain = List<Point>(), next = last
  while next is some(at) {
    chain.push(pairs[at])
    next = previous[at]
  }

  chain.reverse()
  chain
}

// A kept word is worth more than a change costs, so one word is enough to part two fixes. It's
// worth less than two, so a phrase isn't scattered through a passage for the sake of one more.
const kept_score = 6
const recased_score = 1
const change_cost = 4
const rewrite_cost = 5

// The pairs with the best score, or none if there are too many to choose from. A chain of pairs
// scores for each of its words, and pays for each change that it leaves around them.
//
// Say that "jon and shivon" became "John and Siobhan". Pairing "and" scores 6 and leaves two
// changes at 4 each, which comes to -2. Pairing nothing leaves one change, at -4. So they're two
// fixes.
fn Matcher.best_pairs_in(self, run: Run) -> List<Point>? {
  candidates = try @all_pairs_in(run)
  var chains = List<Chain>()
  for pair in candidates {
    chains.push(best_chain(run.start, chains, pair, @is_kept(pair)))
  }

  // The run's end is treated as one more kept word, so that the last change is paid for too.
  whole = best_chain(run.start, chains, run.end, is_kept: true)
  chain_to(whole.previous, chains.map(chain => chain.previous), candidates)
}

// The best chain that ends with a pair. `previous` is the position of the one that it adds that to.
data Chain { end: Point, is_kept: Bool, score: Int, previous: Size? }

// Reaches `end` straight from `start`, or else from whichever earlier chain scores most.
fn best_chain(start: Point, earlier: [Chain], end: Point, is_kept: Bool) -> Chain {
  var best = -cost_of(Run { start, end }, is_kept), previous: Size? = none
  for at, chain in earlier {
    if chain.end.before >= end.before or chain.end.after >= end.after { continue }

    // A word with new capitals is inside a change that has been paid for.
    cost = if chain.is_kept { cost_of(Run { start: chain.end.next(), end }, is_kept) } else { 0 }
    if chain.score - cost > best { (best, previous) = (chain.score - cost, at) }
  }

  Chain { end, is_kept, score: best + if is_kept { kept_score } else { recased_score }, previous }
}

// What it costs to skip these words on the way to a pair. One with new capitals starts a change
// even if nothing is skipped.
fn cost_of(skipped: Run, ends_kept: Bool) -> Int {
  if skipped.size() == 0 and ends_kept { return 0 }
  if skipped.is_long() and not skipped.is_one_sided() { rewrite_cost } else { change_cost }
}

fn Matcher.all_pairs_in(self, run: Run) -> List<Point>? {
  var places = Map<u32, List<Size>>(), pairs = List<Point>()
  for at in run.start.after..run.end.after { places.get_or_insert(@after.numbers[at], []).push(at) }
  for before in run.start.before..run.end.before {
    for after in places.get(@before.numbers[before]) else continue {
      pairs.push(Point { before, after })
    }

    if pairs.size * pairs.size > max_steps_per_word * run.size() { return none }
  }

  pairs
}

// Pairs the words that the run starts and ends with, and leaves the rest to a diff.
fn Matcher.quick_pairs_in(self, run: Run) -> List<Point> {
  var rest = run, first = List<Point>(), last = List<Point>()
  while not rest.is_one_sided() and @is_kept(rest.start) {
    first.push(rest.start)
    rest.start = rest.start.next()
  }

  while not rest.is_one_sided() and @is_kept(rest.end.previous()) {
    rest.end = rest.end.previous()
    last.push(rest.end)
  }

  steps = diff.items(
    @before.numbers[rest.start.before..rest.end.before],
    @after.numbers[rest.start.after..rest.end.after],
  )
  middle = steps.filter_map(step => {
    :same(before, after) = step else return none
    Point { before: rest.start.before + before, after: rest.start.after + after }
  })

  first + middle + last.reversed()
}

// A passage that's inserted where another was cut shares some words with it by chance, which would
// make fixes of the words between them. This looks for such a swap between each two sure pairs.
fn Matcher.without_chance_pairs(self, pairs: [Point], whole: Run) -> List<Point> {
  var found = List<Point>(), start = whole.start, first = 0
  for at in 0..=pairs.size {
    if at < pairs.size and not is_in_sure_row(pairs, at, whole.end) { continue }
    (doubtful, end) = (pairs[first..at], pairs.get(at) else whole.end)
    if not @is_swap(Run { start, end }, doubtful) { found.extend(doubtful) }
    if at < pairs.size { found.push(end) }
    (start, first) = (end.next(), at + 1)
  }

  found
}

// Whether a pair is in a row that's long enough, or that starts or ends both versions. A row is
// pairs with no other word between them in either version.
fn is_in_sure_row(pairs: [Point], at: Size, end: Point) -> Bool {
  if is_row(Point {}, pairs[at], at) or is_row(pairs[at], end, pairs.size - at) { return true }
  span = min_sure_words - 1
  any first in max(at - span, 0)..min(at + 1, pairs.size - span) {
    is_row(pairs[first], pairs[first + span], span)
  }
}

// There are `pairs` pairs from `start` up to `end`, and each takes a word from both versions. So
// they're a row if neither has any more words there.
fn is_row(start: Point, end: Point, pairs: Int) -> Bool {
  end.before - start.before == pairs and end.after - start.after == pairs
}

// Whether a stretch is one passage in another's place, so that its pairs are chance. Here "the" and
// "in" are paired, which would make fixes of "Acme makes" and "best anvils":
//
//   Acme makes   the best anvils    in the whole wide world and ships them for free
//   Zenith bakes the freshest bread in our town every single morning before you wake up
//
// What gives it away is that much has changed, and that beside those there's a change that's too
// long for a fix.
fn Matcher.is_swap(self, stretch: Run, pairs: [Point]) -> Bool {
  // A word that each version has just once is hardly there by chance.
  if not pairs.any(pair => @is_repeated(pair)) { return false }

  var runs = runs_around(pairs, stretch)
  if @separate_cut(runs, pairs) is some(at) { _ = runs.remove(at) }
  runs.sum(run => run.size()) >= min_swapped_words
    and runs.any(run => run.is_long())
    and runs.any(run => run.could_be_a_fix())
}

// The words before the first pair, between each two, and after the last.
fn runs_around(pairs: [Point], stretch: Run) -> List<Run> {
  List.filled_by(pairs.size + 1, at => Run {
    start: if at == 0 { stretch.start } else { pairs[at - 1].next() },
    end: pairs.get(at) else stretch.end,
  })
}

// An editor may well make a fix near a cut or an insertion, so the longest of those is no sign of a
// swap. This finds it, unless all that parts it from the rest is one word that it has too, as that
// word could as well have been paired inside it.
fn Matcher.separate_cut(self, runs: [Run], pairs: [Point]) -> Size? {
  at = try runs.find_max_by(run => (run.is_one_sided(), run.size()))
  if not runs[at].is_one_sided() { return none }
  if pairs.size == 1 and @has_word_of(runs[at], pairs[0]) { none } else { at }
}

fn Matcher.is_repeated(self, pair: Point) -> Bool {
  number = @before.numbers[pair.before]
  @before.counts[number] > 1 or @after.counts[number] > 1
}

fn Matcher.has_word_of(self, run: Run, pair: Point) -> Bool {
  number = @before.numbers[pair.before]
  @before.numbers[run.start.before..run.end.before].has(number)
    or @after.numbers[run.start.after..run.end.after].has(number)
}

fn Matcher.is_kept(self, pair: Point) -> Bool {
  is_alike(@before.words[pair.before], @after.words[pair.after])
}

fn Point.next(self) -> Point { Point { before: @before + 1, after: @after + 1 } }

fn Point.previous(self) -> Point { Point { before: @before - 1, after: @after - 1 } }

fn Run.removed(self) -> Int { @end.before - @start.before }

fn Run.added(self) -> Int { @end.after - @start.after }

fn Run.size(self) -> Int { @removed() + @added() }

// Whether it's only a cut or only an insertion, if it's anything.
fn Run.is_one_sided(self) -> Bool { @removed() == 0 or @added() == 0 }

fn Run.is_long(self) -> Bool { max(@removed(), @added()) > max_phrase_words }

fn Run.could_be_a_fix(self) -> Bool { not (@is_long() or @is_one_sided()) }
