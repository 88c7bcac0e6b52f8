// A library on a fake disk, for the tests that draw what editors do with their files.
import io
import ./library { Library }
import ./moves { Moves }
import ./private_folder
import ./requests { Action, Request }

// Ways to write the same words.
pub table Layout | extension: Str {
  plain          | ".txt"
  timed          | ".txt"
  repunctuated   | ".txt"
  srt            | ".srt"
  vtt            | ".vtt"
}

pub fn Layout.write(self, speech: Str) -> Text {
  match self {
    :plain => speech
    :timed => "[0:01] " + speech.replace(" ", "\n[1m02s] ")
    :repunctuated => "So" + speech.trim_prefix("so").replace(". And then", ", and then.")
    :srt => "1\r\n00:00:01,000 --> 00:00:04,000\r\n<i>{speech}</i>\r\n"
    :vtt => "WEBVTT\n\nNOTE draft\n\n00:01.000 --> 00:04.000\n<v Bo>{speech.replace(" ", "\n")}\n"
  }
}

pub type Shelf {
  pub library: Library,
  // Some other transcript is being written all along, as a live show's would be.
  pub is_busy: Bool,
}

// Starts the program on whatever is on the disk, so this is also how to restart it.
pub fn Shelf.new(is_busy: Bool = false) -> Shelf {
  for show in ["news", "sport"] { io.make_folders("shows/{show}") }
  Shelf { library: Library.open(folder(), 1), is_busy }
}

// What's done through this has no event.
pub fn folder() -> io.Folder { io.Folder.open_to_edit("shows") }

// For the tests that open a store by itself.
pub fn empty_library() -> io.Folder {
  library = io.Folder.open_or_create("shows")
  private_folder.make(library)
  library
}

pub fn Shelf.save(edit self, name: Str, text: Str) {
  folder().save(name, text)
  @library.expect_new_version(name)
}

pub fn Shelf.remove(self, name: Str) { folder().remove(name) }

// Leaves a request, as a command does.
pub fn Shelf.ask(self, action: Action, names: [Str]) {
  versions = Map.of(names, name => (copy name, Frozen.of(folder().read_text(name))))
  requests.add(folder(), Request { action, versions })
}

pub fn Shelf.rename(edit self, from: Str, to: Str) {
  folder().rename(from, to)
  @library.expect_new_version(to)
}

pub fn Shelf.pass(edit self, unsettled: [Text] = [], moves: Moves = Moves.new()) {
  var names = Set.of(unsettled)
  if @is_busy { names.add("news/live.txt") }
  @library.begin_pass(names)
  @finish_pass(moves)
  expect not @library.has_problems()
}

pub fn Shelf.finish_pass(edit self, moves: Moves = Moves.new()) {
  while @library.is_in_pass() { @library.step(moves) }
}

pub fn Shelf.save_and_pass(edit self, name: Str, text: Str) {
  @save(name, text)
  @pass()
}

pub fn Shelf.remove_and_pass(edit self, name: Str) {
  @remove(name)
  @pass()
}

pub fn suggestions_of(name: Str) -> Text? {
  folder().read_text("{name}.suggestions") catch io.Error { reason: :missing, .. } { none }
}

pub fn is_reviewed(name: Str) -> Bool { not folder().exists("{name}.suggestions") }

// The votes that an unreviewed transcript is offered for a fix, or 0 if it isn't offered.
pub fn votes(name: Str, fix: Str) -> Int {
  lines = folder().read_text("{name}.suggestions")
  lines.cut_text("-> \"{fix}\" (").1?.cut(' ').0.to_int() else 0
}
