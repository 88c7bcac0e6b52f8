// Keeps each transcript's history in a file of its own, and a summary of each in memory. A save
// replaces one whole file, so a crash leaves a transcript's history either old or new.
import bytes { Bytes }
import error
import io
import sha256
import ./changes { Change }
import ./history { History, Outcome }
import ./layout
import ./votes { Ballot }
import ./tokens { Format }

data Record {
  name: Text,
  history: History,
  // Another transcript has taken this one's text, and votes for it. The record is only kept until
  // it's certain that this one has gone.
  is_superseded: Bool = false,
}

Record is Bytes { is_saved = true }

data Summary {
  number: Int,       // Which file has the record.
  digest: [u8; 32],  // Of the latest version.
  is_superseded: Bool,
  is_edited: Bool,
  corrections: List<Change>,
}

pub type Store { summaries: Map<Text, Summary> = Map(), next_number: Int = 1 }

pub fn Store.open(folder: io.Folder) -> Store {
  // Histories hold whole transcripts, which not everyone may be allowed to read.
  folder.make_folders(layout.state_folder, mode: 0o700)
  var store = Store {}
  for file in folder.list_names(layout.state_folder) {
    number = file.strip_suffix(layout.history_ending)?.to_int() else continue
    store.remember(number, load(folder, number))
  }

  store
}

fn load(folder: io.Folder, number: Int) -> Record {
  file = layout.history_file(number)
  if bytes.try_decode<Record>(folder.read(file)) is some(record)
      and layout.format_of(record.name) is not none {
    return record
  }

  fail error.other("{folder.name_of(file)} is damaged. Remove it to forget that transcript's fixes")
}

fn format_of(transcript: Str) -> Format {
  layout.format_of(transcript) else panic("only transcripts have a history")
}

fn Store.remember(edit self, number: Int, record: Record) {
  edits: Set<Change> = if record.is_superseded {
    Set()
  } else {
    record.history.edits(format_of(record.name))
  }

  @summaries[record.name] = Summary {
    number,
    digest: sha256.sha256(record.history.draft.latest),
    is_superseded: record.is_superseded,
    is_edited: not edits.is_empty(),
    corrections: edits.keys().filter(change => change.is_correction()),
  }

  @next_number = max(@next_number, number + 1)
}

fn Store.save(edit self, folder: io.Folder, number: Int, record: Record) {
  folder.save(layout.history_file(number), bytes.encode(record))
  @remember(number, record)
}

pub fn Store.has(self, name: Str) -> Bool { @summaries.has(name) }

pub fn Store.is_up_to_date(self, name: Str, text: Str) -> Bool {
  summary = @summaries.get(name) else return false
  not summary.is_superseded and summary.digest == sha256.sha256(text)
}

// Superseded ones come last, since reviving one would double the votes of the one that replaced it.
pub fn Store.names_with_latest(self, text: Str) -> List<Text> {
  digest = sha256.sha256(text)
  @summaries
    .filter_map((name, summary) => if summary.digest == digest { copy name } else { none })
    .sorted_by(name => @summaries[name].is_superseded)
}

// Starts a history, with this text as the machine's version.
pub fn Store.add(edit self, folder: io.Folder, name: Str, text: Str) {
  require not @has(name)

  @save(folder, @next_number, Record { name, history: History.new(text) })
}

pub fn Store.update(edit self, folder: io.Folder, name: Str, text: Str) -> Outcome {
  require @has(name)

  number = @summaries[name].number
  var updated = load(folder, number).history
  outcome = updated.record(text, format_of(name))
  @save(folder, number, Record { name, history: updated, is_superseded: false })
  outcome
}

// The record stays in its file, so no crash can leave it under both names.
pub fn Store.rename(edit self, folder: io.Folder, from: Str, to: Str) {
  require @has(from) and not @has(to)

  number = @summaries[from].number
  @save(folder, number, Record { ..load(folder, number), name: to, is_superseded: false })
  _ = @summaries.swap_remove(from)
}

pub fn Store.supersede(edit self, folder: io.Folder, name: Str) {
  require @has(name)

  number = @summaries[name].number
  @save(folder, number, Record { ..load(folder, number), is_superseded: true })
}

// Otherwise a later copy of its text, or a new file with its name, would bring its votes back.
pub fn Store.forget_superseded(edit self, folder: io.Folder) {
  for _, summary in @summaries {
    if summary.is_superseded { folder.remove(layout.history_file(summary.number)) }
  }

  @summaries.retain((_, summary) => not summary.is_superseded)
}

pub fn Store.correction_count(self, name: Str) -> Size { @summaries[name].corrections.size }

// These include the transcripts that have since been removed.
pub fn Store.ballots(self, show: Str) -> List<Ballot> {
  @summaries.filter_map((name, summary) => {
    if layout.show_of(name) != show { return none }
    Ballot { show, episode: layout.episode_of(name), corrections: summary.corrections }
  })
}

pub fn Store.reviewed_episodes(self) -> Set<Text> {
  var episodes = Set<Text>()
  for name, summary in @summaries {
    if summary.is_edited { episodes.add(layout.episode_of(name)) }
  }

  episodes
}
