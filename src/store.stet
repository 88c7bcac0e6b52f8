// Keeps each transcript's history in a file of its own, and a summary of each in memory. A save
// replaces one whole file, so a crash leaves a transcript's history either old or new.
part departures, review, upgrades

import bytes { Bytes }
import error
import io
import sha256
import ./changes { Change }
import ./episodes { Episodes, Versions }
import ./history { Draft, History, Mark, Outcome, Survey }
import ./layout
import ./requests { Request }
import ./suggestions
import ./verdicts { Places, Stances, Verdict }
import ./votes { Ballot, Lesson }
import ./tokens { Format }
import ./wording { Digest, Wording }
import ./words

data Record {
  name: Text,
  history: History,
  // Earlier versions of the program set this on a history that they had yet to remove.
  is_superseded: Bool = false,
  source: Int? = none,  // If it began as a copy, the number of its original's history.
  // Edits that were undone here while they counted in another transcript, which may yet go.
  undone: List<Change> = [],
  has_gone: Bool = false,  // A pass found its transcript missing, and none has read it since.
}

Record is Bytes { is_saved = true }

data Summary {
  number: Int,     // Which file has the record. An older history has a lower one.
  digest: Digest,  // Of the latest version.
  size: Size,
  original_digest: Digest,
  machine: Frozen<Wording>,
  latest: Frozen<Wording>,
  own: List<Change>,       // The edits that count here.
  borrowed: List<Change>,  // Its other edits.
  typed: List<Int>,        // The positions of the words that editors changed or added.
  source: Int?,
  undone: List<Change>,
  has_gone: Bool,
  is_signed_off: Bool,
  // The machine's words of the overwritten versions that would come back signed off.
  kept_sign_offs: List<Wording>,
  draft: ProofOnly<Draft>,  // The versions that this sums up.
}

// It's false for a copy that has only the edits that it came with.
fn Summary.has_own_edits(self) -> Bool { not @own.is_empty() }

fn Summary.has_edits(self) -> Bool { @has_own_edits() or not @borrowed.is_empty() }

fn Summary.corrections(self) -> List<Change> { @own.filter(change => change.is_correction()) }

pub type Store { summaries: Map<Text, Summary> = Map(), next_number: Int = 1 }
  // What's kept in memory is never out of step with the versions that were last saved or loaded.
  claim every name, summary in @summaries { is_true_summary(summary, name) }
  claim every name, summary in @summaries { has_machine(summary.draft, name, summary.machine) }
  // A new history never takes another's file.
  claim every _, summary in @summaries { summary.number < @next_number }

// The library has to have its private folder already.
pub fn Store.open(folder: io.Folder) -> Store {
  var store = Store {}
  for file in folder.list_names(layout.state_folder) {
    number = file.strip_suffix(layout.history_ending)?.to_int() else continue
    store.admit(folder, number, load(folder, number))
  }

  store
}

fn load(folder: io.Folder, number: Int) -> Record {
  file = layout.history_file(number)
  if bytes.try_decode<Record>(folder.read(file)) is some(record)
      and layout.format_of(record.name) is not none {
    return record
  }

  fail error.other("{folder.name_of(file)} is damaged. Remove it to forget that transcript's fixes")
}

fn format_of(transcript: Str) -> Format {
  layout.format_of(transcript) else panic("only transcripts have a history")
}

fn Store.remember(edit self, number: Int, record: Record) {
  claim @differs_only_in(old self, [record.name])
  claim @draft_of(record.name) == record.history.draft
  claim @is_signed_off(record.name) == record.history.is_signed_off

  Survey { machine, latest, own, borrowed, typed } =
    record.history.draft.survey(format_of(record.name))
  @summaries[record.name] = Summary {
    number,
    digest: sha256.sha256(record.history.draft.latest),
    size: record.history.draft.latest.size,
    original_digest: sha256.sha256(record.history.draft.original),
    machine,
    latest,
    own,
    borrowed,
    typed,
    source: record.source,
    undone: record.undone,
    has_gone: record.has_gone,
    is_signed_off: record.history.is_signed_off,
    kept_sign_offs: record.history.kept_sign_offs(format_of(record.name)),
    draft: proof_only(record.history.draft),
  }

  @next_number = max(@next_number, number + 1)
}

fn Store.save(edit self, folder: io.Folder, number: Int, record: Record) {
  folder.save(layout.history_file(number), bytes.encode(record))
  @remember(number, record)
}

// Every change to a record starts from this, so that it keeps the fields that it doesn't set.
fn Store.record_of(self, folder: io.Folder, name: Str) -> Record {
  Record { ..load(folder, @summaries[name].number), name }
}

fn Store.save_changes(edit self, folder: io.Folder, record: Record) {
  claim @differs_only_in(old self, [record.name])

  @save(folder, @summaries[record.name].number, record)
}

// For a history that has been given a version from the disk, which shows that its transcript is
// there.
fn Store.save_new_version(edit self, folder: io.Folder, take record: Record) {
  undone = @undone_in(record.name, record.history)
  @save_changes(folder, Record { ..record, undone, has_gone: false })
}

pub fn Store.has(self, name: Str) -> Bool { @summaries.has(name) }

// Whether a file under this name may be a new transcript, and so a copy.
pub fn Store.is_new(self, name: Str) -> Bool {
  summary = @summaries.get(name) else return true
  summary.has_gone or not summary.latest.has_words()
}

pub fn Store.is_up_to_date(self, name: Str, text: Str) -> Bool {
  summary = @summaries.get(name) else return false
  not summary.has_gone and summary.digest == sha256.sha256(text)
}

// Those with edits of their own come first: if a renamed transcript took a mere copy's history, its
// own votes could never be taken back. After that, those in this show do.
pub fn Store.names_with_latest(self, text: Str, show: Str) -> List<Text> {
  digest = sha256.sha256(text)
  @summaries
    .filter_map((name, summary) => if summary.digest == digest { copy name } else { none })
    .sorted_by(name => (not @summaries[name].has_own_edits(), layout.show_of(name) != show))
}

// Whether the text carries on from words that this transcript has had, and isn't a fresh start.
pub fn Store.carries_on(self, folder: io.Folder, name: Str, text: Str) -> Bool {
  summary = @summaries.get(name) else return false
  summary.latest.has_words()
    and @record_of(folder, name).history.classify(text, format_of(name)) is not :regenerated
}

// Starts a history, with this text as the machine's version.
pub fn Store.add(edit self, folder: io.Folder, name: Str, text: Str) {
  require not @has(name)
  claim @differs_only_in(old self, [name])
  claim if succeeds { @draft_of(name) == Draft { original: text, latest: text } }

  @save(folder, @next_number, Record { name, history: History.new(text) })
}

// The transcript that a new one with this text is a copy of. A copy of the machine's words needs
// none, since it starts with those anyway.
pub fn Store.original_of(self, name: Str, text: Str) -> Text? {
  candidates = @summaries.filter_map((other, summary) => {
    if not summary.has_edits() or layout.show_of(other) != layout.show_of(name) { return none }

    copy other
  })

  if candidates.is_empty() { return none }
  (said, digest) = (wording_of(name, text), sha256.sha256(text))

  // It has only come back.
  if @summaries.get(name) is some(summary) and summary.latest.matches(said) { return none }

  // If several have these words, one with the very same text is likeliest, and then no backup.
  candidates.filter(other => @summaries[other].latest.matches(said)).min_by(other => {
    summary = @summaries[other]
    (summary.digest != digest, summary.borrowed.size, summary.number)
  })
}

pub fn wording_of(name: Str, text: Str) -> Wording {
  Wording.of(words.spoken_in(text, format_of(name)))
}

pub fn Store.add_copy(edit self, folder: io.Folder, name: Str, text: Str, original: Str) {
  require @is_new(name) and @has(original)
  claim @differs_only_in(old self, [name])
  claim if succeeds {
    last load returned saved
      and @draft_of(name) is some(draft)
      and draft.latest == text
      and draft.heard(format_of(name)) == saved.history.draft.heard(format_of(original))
  }

  // However many copies are made, they add no vote.
  claim if succeeds {
    every correction: Change { not @votes_for(name, correction) }
  }

  source = @summaries[original].number
  var copied =
    @record_of(folder, original).history.for_copy(format_of(original), text, format_of(name))

  // It has come back with more edits, which another of its episode's transcripts has too.
  if @is_signed_off(name) and @are_kin(name, original) { copied.mark(:sign_off) }

  // Nothing else is kept of an earlier transcript with this name, so the record is a new one.
  number = @summaries.get(name)?.number else @next_number
  @save(folder, number, Record { name, history: copied, source })
}

pub fn Store.update(edit self, folder: io.Folder, name: Str, text: Str) -> Outcome {
  require @has(name)
  claim @differs_only_in(old self, [name])

  // From now on the transcript votes by its saved history, with this version recorded in it.
  claim if succeeds {
    last load returned saved
      and @draft_of(name) == saved.history.after_saving(text, format_of(name)).draft
  }

  claim if succeeds and result is :regenerated {
    every correction: Change { not @votes_for(name, correction) }
  }

  var record = @record_of(folder, name)
  outcome = record.history.record(text, format_of(name))
  @save_new_version(folder, record)
  outcome
}

// The record stays in its file, so no crash can leave it under both names.
pub fn Store.rename(edit self, folder: io.Folder, from: Str, to: Str) {
  require @has(from) and not @has(to)
  claim @differs_only_in(old self, [from, to])

  // The votes move, and aren't copied.
  claim if succeeds {
    @draft_of(from) is none and last load returned saved and @draft_of(to) == saved.history.draft
  }

  var record = @record_of(folder, from)
  record.name = to
  record.has_gone = false
  @save(folder, @summaries[from].number, record)
  _ = @summaries.swap_remove(from)
}

// Puts a working copy's edits and sign-off in its original's history, and drops its own.
pub fn Store.absorb(edit self, folder: io.Folder, from: Str, into: Str) {
  require @has(from) and @has(into)
  claim @differs_only_in(old self, [from, into])
  claim if succeeds { @draft_of(from) is none }

  (moved, kept) = (@summaries[from], @summaries[into])
  if moved.has_edits() or moved.is_signed_off {
    var record = @record_of(folder, into)
    working_copy = @record_of(folder, from).history.draft
    if moved.has_edits() {
      is_same_episode = moved.source == kept.number or moved.machine.matches(kept.machine)
      if not is_same_episode { record.source = moved.source }
      record.history.absorb(working_copy, format_of(into), is_same_episode)
    } else {
      _ = record.history.record(working_copy.latest, format_of(into))
    }

    if moved.is_signed_off { record.history.mark(:sign_off) }
    @save_new_version(folder, record)
  }

  @forget(folder, from)
}

pub fn Store.forget(edit self, folder: io.Folder, name: Str) {
  require @has(name)
  claim @differs_only_in(old self, [name])
  claim if succeeds { @draft_of(name) is none }

  folder.remove(layout.history_file(@summaries[name].number))
  _ = @summaries.swap_remove(name)
}

pub fn Store.correction_count(self, name: Str) -> Size {
  summary = @summaries[name]
  (summary.own + summary.borrowed).count(change => change.is_correction())
}

pub fn Store.shows(self) -> Set<Text> {
  Set.of(@summaries.map((name, _) => copy layout.show_of(name)))
}

pub fn Store.typed_in(self, name: Str) -> Set<Int> { Set.of(@summaries[name].typed) }

pub fn Store.lessons(self, show: Str, min_votes: Int) -> List<Lesson> {
  claim @teaches(result, show, min_votes)

  grouped = episodes.group(@versions(show))
  learned = votes.lessons(@ballots(show, grouped), show, min_votes)
  prove @episodes_teach(grouped, learned, min_votes)
  learned
}

// These include the transcripts that have since been removed.
fn Store.versions(self, show: Str) -> Versions {
  claim @has_versions(result, show)

  var versions = Versions()
  for name, summary in @summaries {
    if layout.show_of(name) == show { versions[name] = summary.machine }
  }

  versions
}

fn Store.ballots(self, show: Str, grouped: Episodes) -> List<Ballot> {
  claim every episode: Text, correction: Change {
    votes.has_made(result, show, episode, correction) == @has_made(grouped, episode, correction)
  }

  grouped.map((name, episode) => Ballot {
    show,
    episode,
    corrections: @summaries[name].corrections(),
  })
}

// The rest of this file defines the terms of the claims above.

spec fn is_true_summary(summary: Summary, name: Str) -> Bool {
  every change: Change {
    summary.own.has(change) == has_own_edit(summary.draft, name, change)
  }
}

spec fn has_own_edit(draft: Draft, name: Str, change: Change) -> Bool {
  opaque
  layout.format_of(name) is some(format) and draft.survey(format).own.has(change)
}

// The latest version replaces one to four of the machine's words with one to four others, and that
// counts here.
spec fn has_correction(draft: Draft, name: Str, change: Change) -> Bool {
  has_own_edit(draft, name, change) and 1 <= change.from.size <= 4 and 1 <= change.to.size <= 4
}

spec fn has_machine(draft: Draft, name: Str, machine: Wording) -> Bool {
  opaque
  layout.format_of(name) is some(format) and machine == Wording.of(draft.heard(format))
}

// The versions that a transcript votes by, which is none if it's unknown.
pub spec fn Store.draft_of(self, name: Text) -> Draft? {
  if @summaries.get(name) is some(summary) { summary.draft } else { none }
}

pub spec fn Store.votes_for(self, name: Text, correction: Change) -> Bool {
  @draft_of(name) is some(draft) and has_correction(draft, name, correction)
}

spec fn Store.machine_of(self, name: Text) -> Frozen<Wording>? {
  if @summaries.get(name) is some(summary) { summary.machine } else { none }
}

spec fn Store.has_versions(self, versions: Versions, show: Str) -> Bool {
  every name: Text {
    versions.get(name) == if layout.show_of(name) == show { @machine_of(name) } else { none }
  }
}

// These are the show's transcripts, each with the episode that its name and its words put it in.
spec fn Store.has_episodes(self, grouped: Episodes, show: Str) -> Bool {
  any versions: Versions {
    @has_versions(versions, show) and episodes.is_grouping(grouped, versions)
  }
}

// One of this episode's transcripts has the correction.
spec fn Store.has_made(self, grouped: Episodes, episode: Text, correction: Change) -> Bool {
  any name: Text {
    grouped.get(name) == episode and @votes_for(name, correction)
  }
}

spec fn Store.has_made_either(self, grouped: Episodes, episode: Text, correction: Change) -> Bool {
  @has_made(grouped, episode, correction)
    or (correction.partner() is some(other) and @has_made(grouped, episode, other))
}

pub spec fn Store.teaches(self, lessons: [Lesson], show: Str, min_votes: Int) -> Bool {
  opaque
  any grouped: Episodes {
    @has_episodes(grouped, show) and @episodes_teach(grouped, lessons, min_votes)
  }
}

// These are just the corrections that enough separate episodes have made in either spelling, once
// each, and each one's votes are just those episodes. Every spelling that they offer has a vote.
spec fn Store.episodes_teach(self, grouped: Episodes, lessons: [Lesson], min_votes: Int) -> Bool {
  (every lesson in lessons { lesson.episodes.size >= min_votes })
    and (every lesson in lessons {
      every episode: Text {
        lesson.episodes.has(episode) == @has_made_either(grouped, episode, lesson.correction)
      }
    })
    and (every lesson in lessons {
      every spelling: Change {
        if lesson.offers(spelling) {
          any episode: Text { @has_made(grouped, episode, spelling) }
        }
      }
    })
    and lessons.all_distinct(lesson => lesson.correction)
    and votes.keeps_spellings_together(lessons)
    and every correction: Change, voters: Set<Text> {
      if voters.size >= max(min_votes, 1)
          and every episode in voters { @has_made_either(grouped, episode, correction) } {
        any lesson in lessons { lesson.is_for(correction) }
      }
    }
}

pub spec fn Store.differs_only_in(self, other: Store, names: [Text]) -> Bool {
  every name: Text { names.has(name) or @agrees_on(other, name) }
}

pub spec fn Store.differs_only_within(self, other: Store, show: Str) -> Bool {
  every name: Text { layout.show_of(name) == show or @agrees_on(other, name) }
}

spec fn Store.agrees_on(self, other: Store, name: Text) -> Bool {
  identical(@draft_of(name), other.draft_of(name)) and @machine_of(name) == other.machine_of(name)
}

// A show's lessons don't depend on other shows' transcripts.
pub proof fn other_shows_are_unaffected(
  now: Store,
  before: Store,
  names: [Text],
  lessons: [Lesson],
  show: Str,
  min_votes: Int,
) {
  about now.differs_only_in(before, names), before.teaches(lessons, show, min_votes)
  claim if now.differs_only_in(before, names)
      and before.teaches(lessons, show, min_votes)
      and every name in names { layout.show_of(name) != show } {
    now.teaches(lessons, show, min_votes)
  }

  same_transcripts_teach_the_same(now, before, lessons, show, min_votes)
}

pub proof fn one_show_affects_no_other(
  now: Store,
  before: Store,
  changed: Str,
  lessons: [Lesson],
  show: Str,
  min_votes: Int,
) {
  about now.differs_only_within(before, changed), before.teaches(lessons, show, min_votes)
  claim if now.differs_only_within(before, changed)
      and before.teaches(lessons, show, min_votes)
      and changed != show {
    now.teaches(lessons, show, min_votes)
  }

  same_transcripts_teach_the_same(now, before, lessons, show, min_votes)
}

proof fn same_transcripts_teach_the_same(
  now: Store,
  before: Store,
  lessons: [Lesson],
  show: Str,
  min_votes: Int,
) {
  spec is_same = every name: Text { layout.show_of(name) != show or now.agrees_on(before, name) }
  claim if is_same and before.teaches(lessons, show, min_votes) {
    now.teaches(lessons, show, min_votes)
  }

  prove every grouped: Episodes {
    if is_same
        and before.has_episodes(grouped, show)
        and before.episodes_teach(grouped, lessons, min_votes) {
      now.has_episodes(grouped, show) and now.episodes_teach(grouped, lessons, min_votes)
    }
  } by {
    prove every episode: Text, correction: Change {
      before.has_made(grouped, episode, correction) == now.has_made(grouped, episode, correction)
    }
  }
}
