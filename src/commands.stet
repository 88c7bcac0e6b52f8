// The runs that end by themselves. With no watcher, each one catches up as a watcher would have.
import cli
import file_details
import io
import system
import tasks
import ./layout
import ./library { Library }
import ./locks
import ./private_folder
import ./report
import ./requests { Action, Request }
import ./store

// How often a report looks again while a watcher has requests to carry out.
const retry_interval = 20ms

// Makes one pass. The caller has the locks on the library and its histories.
pub fn catch_up(edit shows: Library) {
  shows.begin_pass()
  while shows.is_in_pass() and tasks.yield_now() { shows.step() }
}

// Signs the files off or reopens them, and returns the exit code. `top` is the library's path.
pub fn ask(top: Path, action: Action, files: [cli.File], min_votes: Int) -> u8 {
  // Nothing is announced until it would outlast a kill.
  claim before io.write_stdout(_) { requests.add returned _ }

  // They're read before any wait, as a machine may be about to write over them.
  folder = io.Folder.open_to_edit(top)
  var versions = Map<Text, Frozen<Text>>(), stats = Map<Text, io.Stat>(), is_refused = false
  for file in files {
    {
      name = name_in(top, file)
      stat = folder.stat(name) else fail folder.error(name, :missing)
      text = library.read_unchanged(folder, name, stat)
      if not store.wording_of(name, text).has_words() { fail Refusal.no_words }
      versions[name] = Frozen.of(text)
      stats[name] = stat
    } catch e {
      is_refused = true
      match e {
        io.Error(failure) => Log.line("transcript-fixes: {file.text()}: {failure.reason}")
        Refusal(refusal) => Log.line("transcript-fixes: {file.text()}: {refusal.message}")
      }
    }
  }

  if is_refused { return 1 }
  submit(folder, Request { action, versions }, stats, min_votes)

  done: Str = if action is :sign_off { "signed off" } else { "reopened" }
  io.write_stdout(system.raw_name_bytes(files.map(file => "{done} {file.text()}\n").join("")))
  0
}

table Refusal      | message: LogLine {
  not_a_transcript | "not a transcript in this library"
  no_words         | "has no words"
}

// The library's name for a file, which may be reached through linked folders.
fn name_in(top: Path, file: cli.File) -> Text {
  path = io.real_path(file.path())
  inside = io.real_path(top).trim_suffix("/") + "/"
  name = path.strip_prefix(inside) else fail Refusal.not_a_transcript
  kind = file_details.metadata(file.path(), follow: false)?.kind
  if kind != :file or layout.format_of(name) is none { fail Refusal.not_a_transcript }
  name
}

// `stats` says how the transcripts were when they were read.
fn submit(
  take folder: io.Folder,
  take request: Request,
  stats: Map<Text, io.Stat>,
  min_votes: Int,
) {
  private_folder.make(folder)
  _turn = locks.requests(folder, forever)

  // A later version may have been learned from during that wait.
  for name, stat in stats {
    if folder.stat(name) != stat { fail folder.error(name, :changed) }
  }

  requests.add(folder, request)
  _ = take request
  _lock = locks.library(folder) else return
  _learning = locks.histories(folder, forever)
  var shows = Library.open(folder, min_votes, is_quiet: true)
  catch_up(edit shows)
}

pub fn print_report(top: Path, min_votes: Int) {
  loop {
    if make_report(top, min_votes) is some(text) { return io.write_stdout(text) }
    if tasks.sleep(retry_interval) is not :woke { return }
  }
}

// Returns none if a watcher has yet to carry out a request, which the report mustn't leave out.
fn make_report(top: Path, min_votes: Int) -> List<u8>? {
  folder = io.Folder.open_to_edit(top)
  private_folder.make(folder)
  var turn = locks.requests(folder, forever)
  library_lock = locks.library(folder)
  has_watcher = library_lock is none
  if has_watcher { _ = turn.take() }

  _reading = locks.histories(folder, forever)
  if has_watcher and not requests.numbers(folder).is_empty() { return none }
  var shows = Library.open(folder, min_votes, is_quiet: true)
  if not has_watcher { catch_up(edit shows) }
  report.text(shows.judge_all(), min_votes)
}
