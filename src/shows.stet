// What's known of one show: the corrections that it has learned, what its signed-off episodes say
// of them, and which suggestions files are in step with those. All of it can be worked out again
// from the histories.
//
// After they change, a show is counted, then its signed-off transcripts are weighed, and then its
// lessons are judged.
import io
import ./changes { Change }
import ./scales { Scales }
import ./store { Store }
import ./verdicts { Verdict }
import ./votes { Lesson }

pub type Show {
  pub readonly lessons: List<Lesson> = [],
  // The transcripts whose episode has one that's signed off.
  pub readonly reviewed: Set<Text> = Set(),
  // What the signed-off transcripts say of the lessons, and those that they've turned down.
  scales: Scales = Scales.new(),
  pub readonly withheld: Set<Change> = Set(),
  // The transcripts whose suggestions are up to date, with how that file was left.
  pub published: Map<Text, io.Stat> = Map(),
}

pub fn Show.new() -> Show { Show {} }

pub fn Show.count(edit self, histories: Store, name: Str, min_votes: Int) {
  claim histories.teaches(@lessons, name, min_votes)

  lessons = histories.lessons(name, min_votes)
  if lessons != @lessons { @published.clear() }
  @lessons = lessons
  @reviewed = histories.reviewed(name)
}

// Returns the transcripts that have to be weighed before the lessons can be judged.
pub fn Show.prepare_weighing(edit self, histories: Store, name: Str) -> List<Text> {
  @scales.prepare(histories, name, @lessons)
}

pub fn Show.weigh(edit self, histories: Store, folder: io.Folder, transcript: Str) {
  @scales.weigh(histories, folder, transcript)
}

// Withholds the lessons that editors have turned down, and returns the verdict on each lesson.
pub fn Show.judge(edit self, histories: Store, name: Str, min_votes: Int) -> List<Verdict> {
  judged = @scales.judge(histories, name, @lessons)
  withheld = verdicts.withheld(judged, min_votes)
  if withheld != @withheld { @published.clear() }
  @withheld = withheld
  judged
}
