// transcript-fixes FOLDER [--votes N] [--settle DURATION] [COMMAND]
//
// Learns the corrections that editors make to the transcripts in FOLDER, and suggests them for the
// episodes that nobody has signed off.
import cli
import io
import sockets
import tasks
import ./commands
import ./layout
import ./library { Library }
import ./locks
import ./private_folder
import ./requests
import ./store { Store }
import ./watcher

// Transcripts are never altered: nothing that's saved or removed has a transcript's name, and the
// program has no other way to change a file.
claim before io.Folder.save(_, name, _, _, _) { layout.format_of(name) is none }
claim before io.Folder.remove(_, name, _) { layout.format_of(name) is none }

// That doesn't depend on telling transcripts by their names: it only touches its own three kinds.
claim before io.Folder.save(_, name, _, _, _) { layout.is_own_file(name) }
claim before io.Folder.remove(_, name, _) { layout.is_own_file(name) }

// So that the claims on these cover every file that's written.
claim never uses io.Folder.save except [Library.publish, Store.save, requests.add]

claim never uses files except [
  files.read,
  io.Folder.open_to_edit,
  io.Folder.subfolder,
  io.Folder.lock,
  io.Folder.make_folders,
  io.Folder.sync,
  io.Folder.save,
  io.Folder.remove,
]

// Suggests the corrections that editors keep making to a show's transcripts.
data Options {
  folder: cli.File,         // the library, which has a folder for each show
  votes: Votes = 3,         // how many episodes have to make a correction before it's suggested
  settle: SettleTime = 2s,  // how long a transcript has to be left alone before it's read
  once: Bool,               // catch up and exit, instead of watching
  sign_off: Bool,           // mark each FILE finished, as it is now
  reopen: Bool,             // end every sign-off in each FILE's episode
  report: Bool,             // list what's been learned
  files: List<cli.File>,    // the transcripts to sign off or reopen
}
  where [once, sign_off, reopen, report].count(it => it) <= 1, "give only one command, or --once",
    (sign_off or reopen) != files.is_empty(),
    "a FILE goes with --sign-off or --reopen, which need one"

Options is cli.Cli {
  folder as "FOLDER", files as "FILE", votes as "--votes N", settle as "--settle DURATION"
}

type Votes = Int where it >= 1
type SettleTime = Duration where it > 0s

// How long the save in hand has to finish after a signal.
const grace = 5s

fn run(options: Options) -> u8 {
  top = options.folder.path()
  if options.sign_off {
    return commands.ask(top, :sign_off, options.files, options.votes)
  }

  if options.reopen {
    return commands.ask(top, :reopen, options.files, options.votes)
  }

  if options.report {
    commands.print_report(top, options.votes)
    return 0
  }

  folder = io.Folder.open_to_edit(top)
  private_folder.make(folder)
  turn = locks.requests(folder, forever)
  _lock = locks.library(folder)
    else return io.report(1, "transcript-fixes: another copy is using {options.folder}")

  learning = locks.histories(folder, forever)
  if not options.once {
    _ = take turn
    watcher.run(top, Library.open(folder, options.votes), learning, options.settle)
    return 0
  }

  var shows = Library.open(folder, options.votes)
  commands.catch_up(edit shows)
  if shows.has_problems() { 1 } else { 0 }
}

fn main() -> u8 {
  options = cli.read<Options>("transcript-fixes") catch e { return cli.report(e) }
  (exit_code, received) = sockets.until_signal([:int, :term, :hup], grace, () => {
    // A signal makes the file calls fail, which isn't worth reporting.
    run(options) catch e {
      if tasks.is_canceled() { 0 } else { io.report(1, "transcript-fixes: {e}") }
    }
  })

  if received is some(signal) { Signals.exit_with_signal(signal) }
  exit_code
}
