import random

fn compare_texts(before: Str, after: Str) -> Comparison {
  compare(words.parse(before, :plain).words, words.parse(after, :plain).words)
}

fn corrections(before: Str, after: Str) -> List<Text> {
  found = compare_texts(before, after).changes.filter(change => change.is_correction())
  found.map(change => "{change.from.join(" ")} > {change.to.join(" ")}")
}

expect corrections("we run Cooper Netties here", "we run Kubernetes here")
  == ["cooper netties > Kubernetes"]

expect corrections("Jon met Shivon", "John met Siobhan") == ["jon > John", "shivon > Siobhan"]

test "the same fix in two places is one correction" {
  expect corrections("Jon said that jon left", "John said that John left") == ["jon > John"]
}

test "insertions, deletions and long rewrites aren't corrections" {
  expect corrections("so um we left", "so we all left").is_empty()
  expect corrections("x a b c d y", "x e f g h y") == ["a b c d > e f g h"]
  expect corrections("x a b c d e y", "x f y").is_empty()
  expect corrections("x f y", "x a b c d e y").is_empty()
}

test "a passage that starts with the next word in other capitals is no correction" {
  (short, long) = ("we read the news", "we read The Times and the news")
  expect corrections(short, long).is_empty() and corrections(long, short).is_empty()
}

test "capitals count in a name, but not at the start of a sentence" {
  expect corrections("on apple. github too", "on Apple. GitHub too")
    == ["apple github > Apple GitHub"]
  expect corrections("we left and then. So on", "We left. And then, so on").is_empty()
  expect corrections("ask shivon and go", "ask Siobhan. And go") == ["shivon > Siobhan"]
  expect corrections("ask jon smyth now", "ask Jon Smith now") == ["jon smyth > Jon Smith"]
}

fn respelled(from: Str, to: Str) -> Text? {
  change = Change { from: from.words().map(it => copy it), to: to.words().map(it => copy it) }
  other = try change.other_spelling()
  expect other.from == change.from and other.other_spelling() == change
  other.to.join(" ")
}

test "a fix's other spelling differs in the case of its first character alone" {
  expect respelled("pod cast", "podcast") == "Podcast"
  expect respelled("ay claire", "Éclair") == "éclair"
  expect respelled("get hub", "GitHub") == "gitHub"
  expect respelled("times", "the Times") == "The Times"
  expect respelled("x", "ⱥb") == "Ⱥb"  // Those take three bytes and two.
}

test "a fix that only changes capitals has no other spelling" {
  for to in ["Apple pie", "apple pie", "apple Pie", "APPLE PIE"] {
    expect respelled("apple pie", to) is none
  }
}

test "a fix has no other spelling unless its first character has a partner of its own" {
  for to in ["", "3D", ".NET", "東京", "İzmir", "ışık", "ß"] { expect respelled("x", to) is none }
}

test "punctuation, wrapping and timestamps aren't changes" {
  comparison = compare_texts("[0:01] a well-known, name", "[0:03] a well-\nknown\n[0:04] name!")
  expect comparison.changes.is_empty() and comparison.kept == 3
}

// Past 500 changed words the diff uses another method, which leans on words that occur once.
test "a long episode with many fixes gives exactly those fixes" {
  var rng = random.new(1), before = "", after = "", expected = Set<Text>()
  for at in 0..12_000 {
    word = "w{rng.below(1 + rng.below(1 + rng.below(3000)))}"
    if at % 15 == 7 {
      before.add("bad{at % 400} ")
      expected.add("bad{at % 400} > {word}")
    } else {
      before.add("{word} ")
    }

    after.add("{word} ")
  }

  expect Set.of(corrections(before, after)) == expected
}

// Words that come nowhere else.
fn filler(name: Str, size: Int) -> Text { List.filled_by(size, at => "{name}{at}").join(" ") }

// What a word became: itself, another word, or two others.
type Fate = kept | respelled | split

test "each run of changed words is one change" (fates: List<Fate>) {
  var before = "", after = "", expected = Set<Change>(), run = Change { from: [], to: [] }
  var typed = List<Int>(), position = 0
  for at, fate in fates + [:kept] {
    became: List<Text> = match fate {
      :kept => ["Word{at}"]
      :respelled => ["Fix{at}"]
      :split => ["Fix{at}", "more"]
    }

    for _ in became {
      if fate is not :kept { typed.push(position) }
      position += 1
    }

    before.add("Word{at} ")
    after.add(became.join(" ") + " ")
    if fate is not :kept {
      run = Change { from: run.from + ["word{at}"], to: run.to + became }
    } else if not run.from.is_empty() {
      expected.add(replace(edit run, Change { from: [], to: [] }))
    }
  }

  kept = fates.count(fate => fate is :kept) + 1
  expect compare_texts(before, after) == Comparison { changes: expected, kept, typed }
}

// What an editor does at one place. A swap is a cut and an insertion there.
type Revision = fix | cut | insertion | swap

// Two versions of a made-up episode, and the fixes that were made between them.
type Revised { rng: random.Rng, before: Text = "", after: Text = "", fixes: Set<Text> = Set() }

// As in real speech, a few words are very common, and now and then one has a capital.
fn Revised.speech(edit self, size: Int) -> Text {
  var text = ""
  for _ in 0..size {
    rank = @rng.below(2 << @rng.below(12))
    text.add(if @rng.below(10) == 0 { "W{rank} " } else { "w{rank} " })
  }

  text
}

fn Revised.passage(edit self, min_size: Int) -> Text {
  size = min_size + @rng.below([5, 40, 400, 3000][@rng.below(4)])
  @speech(size)
}

// Half of the time, this leaves just five words before the next revision.
fn Revised.leave_alone(edit self) {
  text = if @rng.below(2) == 0 { @speech(5) } else { @passage(5) }
  @before.add(text)
  @after.add(text)
}

fn Revised.revise(edit self, revision: Revision) {
  min_size = if revision is :swap { 30 } else { 1 }
  if revision is :cut | :swap { @before.add(@passage(min_size)) }
  if revision is :insertion | :swap { @after.add(@passage(min_size)) }
  if revision is :fix {
    (from_size, to_size) = (1 + @rng.below(4), 1 + @rng.below(4))

    // The fix has ordinary words, which a passage beside it may have too.
    (from, to) = ("bad{@fixes.size} ".repeat(from_size), @speech(to_size))
    @before.add(from)
    @after.add(to)
    @fixes.add("{from}> {to.trim()}")
  }
}

// The seeds are fixed, since once in a long while chance repeats enough words to leave a doubt.
test "whatever is cut or inserted, the corrections are just the fixes five or more words away" {
  var episode = Revised { rng: random.new(u64(each(0..300))) }
  episode.leave_alone()
  for _ in 0..8 {
    revision = if episode.rng.below(2) == 0 { :fix } else { Revision.all[episode.rng.below(4)] }
    episode.revise(revision)
    episode.leave_alone()
  }

  expect Set.of(corrections(episode.before, episode.after)) == episode.fixes
}

test "a fix closer to a cut or an insertion keeps its vote, unless the match is in doubt" {
  (opening, passage) = ("so {filler("a", 9)}", "{filler("b", 15)} the {filler("c", 15)}")
  (between, is_sure) = each(("so", true), ("and the", true), ("the", false))
  (cut, inserted) = each((copy passage, ""), ("", copy passage))
  expect corrections(
    "{opening} {cut} {between} jon left",
    "{opening} {inserted} {between} John left",
  ) == if is_sure { ["jon > John"] } else { [] }
}

test "a swapped passage teaches nothing by the words that it shares, unless it's short" {
  (opening, ending) = (filler("a", 9), filler("d", 9))
  for (cut, inserted, expected) in [
    ("world and ships them for free", "single morning before you wake up", 0),
    ("world", "day", 3),
  ] {
    before = "{opening} Acme makes the best anvils in the whole wide {cut} {ending}"
    after = "{opening} Zenith bakes the freshest bread in our town every {inserted} {ending}"
    expect corrections(before, after).size == expected
  }
}

test "a fix keeps its vote if the words before it are in the cut too" {
  phrase = "welcome back to the show"
  cut = each(
    "welcome back to the {filler("b", 900)}",
    "{filler("b", 900)} {phrase} {filler("c", 9)}",
  )
  (opening, ending) = (filler("a", 9), filler("d", 9))
  expect corrections("{opening} {cut} {phrase} jon {ending}", "{opening} {phrase} John {ending}")
    == ["jon > John"]
}

test "words that are left between two cuts weren't typed" {
  (opening, ending) = ("the {filler("a", 9)}", filler("d", 9))
  before = "{opening} {filler("b", 40)} the pod cast {filler("c", 40)} {ending}"
  expect compare_texts(before, "{opening} the pod cast {ending}").typed.is_empty()
}

test "a cut or an insertion in one long refrain teaches nothing" {
  (short, long) = ("and so it goes on ".repeat(2000), "and so it goes on ".repeat(2500))
  expect corrections(short, long).is_empty() and corrections(long, short).is_empty()
}

test "a word is kept whatever its capitals, even if they all change" {
  var episode = Revised { rng: random.new(1) }
  size = each(3, 30, 3000)
  text = episode.speech(size)
  expect compare_texts(text.upper_ascii(), text.lower_ascii()).kept == size
}

test "a fix is found though the next word is the misheard one again" {
  expect corrections("I think there there now", "I think they're there now") == ["there > they're"]
}
