// Remembers the stances of a show's signed-off transcripts. Working those out means reading a
// transcript's history, so each version is weighed just once for each correction.
import io
import ./changes { Change }
import ./store { Store, VersionId }
import ./verdicts { Stances, Verdict }
import ./votes { Lesson }

pub type Scales {
  // Every correction that has had enough votes in this run, in the order that they got them.
  corrections: List<Change> = [],
  weighings: Map<Text, Weighing> = Map(),
}

// A version's stances on the first `count` corrections.
data Weighing { version: VersionId, count: Size = 0, stances: Stances = Stances {} }

pub fn Scales.new() -> Scales { Scales {} }

// Returns the transcripts that have to be weighed before these lessons can be judged.
pub fn Scales.prepare(edit self, histories: Store, show: Str, lessons: [Lesson]) -> List<Text> {
  known = Set.of(@corrections)
  for lesson in lessons {
    if not known.has(lesson.correction) { @corrections.push(lesson.correction) }
  }

  signed = histories.signed_off_versions(show)
  @weighings.retain((name, weighing) => signed.get(name) == weighing.version)
  for name, version in signed { _ = @weighings.get_or_insert(name, Weighing { version }) }
  @weighings.keys().filter(name => @weighings[name].count < @corrections.size)
}

pub fn Scales.weigh(edit self, histories: Store, folder: io.Folder, name: Str) {
  edit weighing = @weighings[name]
  found = verdicts.stances(histories.places_in(folder, name, @corrections[weighing.count..]))
  weighing.stances.favored.extend(found.favored)
  weighing.stances.opposed.extend(found.opposed)
  weighing.count = @corrections.size
}

pub fn Scales.judge(self, histories: Store, show: Str, lessons: [Lesson]) -> List<Verdict> {
  require @weighings.all((_, weighing) => weighing.count == @corrections.size)

  stances = Map.of(@weighings.keys(), name => (copy name, copy @weighings[name].stances))
  histories.judge(show, lessons, stances)
}
