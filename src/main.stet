// transcript-fixes FOLDER [--votes N] [--settle DURATION] [--once]
//
// Learns the corrections that editors make to the transcripts in FOLDER, and suggests them for the
// episodes that nobody has reviewed.
import cli
import io
import sockets
import tasks
import ./layout
import ./library { Library }
import ./requests
import ./store { Store }
import ./watcher

// Transcripts are never altered: nothing that's saved or removed has a transcript's name, and the
// program has no other way to change a file.
claim before io.Folder.save(_, name, _, _, _) { layout.format_of(name) is none }
claim before io.Folder.remove(_, name, _) { layout.format_of(name) is none }

// That doesn't depend on telling transcripts by their names: it only touches its own three kinds.
claim before io.Folder.save(_, name, _, _, _) { layout.is_own_file(name) }
claim before io.Folder.remove(_, name, _) { layout.is_own_file(name) }

// So that the claims on these cover every file that's written.
claim never uses io.Folder.save except [Library.publish, Store.save, requests.add]

claim never uses files except [
  files.read,
  io.Folder.open_to_edit,
  io.Folder.lock,
  io.Folder.make_folders,
  io.Folder.sync,
  io.Folder.save,
  io.Folder.remove,
]

// Suggests the corrections that editors keep making to a show's transcripts.
data Options {
  folder: cli.File,         // the library, which has a folder for each show
  votes: Votes = 3,         // how many episodes have to make a correction before it's suggested
  settle: SettleTime = 2s,  // how long a transcript has to be left alone before it's read
  once: Bool,               // catch up and exit, instead of watching
}

Options is cli.Cli {
  folder as "FOLDER", votes as "--votes N", settle as "--settle DURATION"
}

type Votes = Int where it >= 1
type SettleTime = Duration where it > 0s

// How long the save in hand has to finish after a signal.
const grace = 5s

fn run(options: Options) -> u8 {
  folder = io.Folder.open_to_edit(options.folder.path())

  // The system releases the lock however this process ends, so it's never left stale.
  _lock = folder.lock(wait: 0s) catch io.Error { reason: :busy, .. } {
    return io.report(1, "transcript-fixes: another copy is using {options.folder}")
  }

  var shows = Library.open(folder, options.votes)
  if not options.once {
    watcher.run(options.folder.path(), shows, options.settle)
    return 0
  }

  shows.begin_pass()
  while shows.is_in_pass() and tasks.yield_now() { shows.step() }
  if shows.has_problems() { 1 } else { 0 }
}

fn main() -> u8 {
  options = cli.read<Options>("transcript-fixes") catch e { return cli.report(e) }
  (exit_code, received) = sockets.until_signal([:int, :term, :hup], grace, () => {
    // A signal makes the file calls fail, which isn't worth reporting.
    run(options) catch e {
      if tasks.is_canceled() { 0 } else { io.report(1, "transcript-fixes: {e}") }
    }
  })

  if received is some(signal) { Signals.exit_with_signal(signal) }
  exit_code
}
