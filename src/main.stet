// transcript-fixes FOLDER [--votes N]
//
// Learns the corrections that editors make to the transcripts in FOLDER, and suggests them for the
// episodes that nobody has reviewed.
import cli
import io
import ./layout
import ./library { Library }

// Transcripts are never altered: nothing that's saved or removed has a transcript's name, and the
// program has no other way to change a file.
claim before io.Folder.save(_, name, _, _, _) { layout.format_of(name) is none }
claim before io.Folder.remove(_, name, _) { layout.format_of(name) is none }

claim never uses files except [
  files.read,
  io.Folder.open_to_edit,
  io.Folder.lock,
  io.Folder.make_folders,
  io.Folder.save,
  io.Folder.remove,
]

// Suggests the corrections that editors keep making to a show's transcripts.
data Options {
  folder: cli.File,  // the library, which has a folder for each show
  votes: Votes = 3,  // how many episodes have to make a correction before it's suggested
}

Options is cli.Cli { folder as "FOLDER", votes as "--votes N" }

type Votes = Int where it >= 1

fn run(options: Options) -> u8 {
  folder = io.Folder.open_to_edit(options.folder.path())

  // The system releases the lock however this process ends, so it's never left stale.
  _lock = folder.lock(wait: 0s) catch io.Error { reason: :busy, .. } {
    return io.report(1, "transcript-fixes: another copy is using {options.folder}")
  }

  var shows = Library.open(folder, options.votes)
  shows.refresh()
  if shows.has_problems() { 1 } else { 0 }
}

fn main() -> u8 {
  options = cli.read<Options>("transcript-fixes") catch e { return cli.report(e) }
  run(options) catch e { io.report(1, "transcript-fixes: {e}") }
}
