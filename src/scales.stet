// Remembers the stances of a show's signed-off transcripts. Working those out means reading a
// transcript's history, so each version is weighed just once for each correction, and only read
// again for one that it may have a place for.
import io
import unicode
import ./changes { Change }
import ./store { Store, VersionId }
import ./verdicts { Stances, Verdict }
import ./votes { Lesson }
import ./words { Word }

pub type Scales {
  // Every correction that has had enough votes in this run, in the order that they got them.
  corrections: List<Change> = [],
  weighings: Map<Text, Weighing> = Map(),
  // Every word of the transcripts that were weighed. It has one number, whatever its capitals.
  word_numbers: Map<Text, u32> = Map(),
}

// A version's stances on the first `count` corrections.
data Weighing {
  version: VersionId,
  count: Size = 0,
  stances: Stances = Stances {},
  vocabulary: List<u32>? = none,  // The numbers of its words, in order, once it has been read.
}

pub fn Scales.new() -> Scales { Scales {} }

// Returns the transcripts that have to be weighed before these lessons can be judged.
pub fn Scales.prepare(edit self, histories: Store, show: Str, lessons: [Lesson]) -> List<Text> {
  known = Set.of(@corrections)
  for lesson in lessons {
    if not known.has(lesson.correction) { @corrections.push(lesson.correction) }
  }

  signed = histories.signed_off_versions(show)
  @weighings.retain((name, weighing) => signed.get(name) == weighing.version)
  for name, version in signed { _ = @weighings.get_or_insert(name, Weighing { version }) }
  @weighings.keys().filter(name => @weighings[name].count < @corrections.size)
}

pub fn Scales.weigh(edit self, histories: Store, folder: io.Folder, name: Str) {
  fresh = copy @corrections[@weighings[name].count..]
  @weighings[name].count = @corrections.size
  if @weighings[name].vocabulary is some(vocabulary)
      and not fresh.any(correction => @has_words(vocabulary, correction.from))
      and not histories.has_any_edit(name, fresh) {
    return
  }

  (places, spoken) = histories.places_in(folder, name, fresh)
  found = verdicts.stances(places)
  edit weighing = @weighings[name]
  weighing.stances.favored.extend(found.favored)
  weighing.stances.opposed.extend(found.opposed)
  if weighing.vocabulary is none {
    weighing.vocabulary = number_words(edit @word_numbers, spoken)
  }
}

fn number_words(edit numbers: Map<Text, u32>, spoken: [Word]) -> List<u32> {
  var found = List<u32>()
  for word in spoken {
    if numbers.get(word.text) is some(number) {
      found.push(number)
      continue
    }

    next = u32(numbers.size)
    number = numbers.get_or_insert(unicode.lower(word.text), next)
    numbers[word.text] = number
    found.push(number)
  }

  found.sort_by_int(number => Int(number))
  found.dedup()
  copy found[..]  // That leaves the spare room behind.
}

fn Scales.has_words(self, vocabulary: [u32], phrase: [Text]) -> Bool {
  phrase.all(word => {
    number = @word_numbers.get(word) else return false
    vocabulary.get(vocabulary.partition_point(it => it < number)) == number
  })
}

pub fn Scales.judge(self, histories: Store, show: Str, lessons: [Lesson]) -> List<Verdict> {
  require @weighings.all((_, weighing) => weighing.count == @corrections.size)

  stances = Map.of(@weighings.keys(), name => (copy name, copy @weighings[name].stances))
  histories.judge(show, lessons, stances)
}
