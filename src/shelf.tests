// A library on a fake disk, for the tests that draw what editors do with their files.
import io
import ./library { Library }
import ./requests { Action, Request }

// Ways to write the same words.
pub table Layout | extension: Str {
  plain          | ".txt"
  timed          | ".txt"
  repunctuated   | ".txt"
  srt            | ".srt"
  vtt            | ".vtt"
}

pub fn Layout.write(self, speech: Str) -> Text {
  match self {
    :plain => speech
    :timed => "[0:01] " + speech.replace(" ", "\n[1m02s] ")
    :repunctuated => "So" + speech.trim_prefix("so").replace(". And then", ", and then.")
    :srt => "1\r\n00:00:01,000 --> 00:00:04,000\r\n<i>{speech}</i>\r\n"
    :vtt => "WEBVTT\n\nNOTE draft\n\n00:01.000 --> 00:04.000\n<v Bo>{speech.replace(" ", "\n")}\n"
  }
}

pub type Shelf { library: Library }

fn open() -> Library { Library.open(io.Folder.open_to_edit("shows"), 1) }

pub fn Shelf.new() -> Shelf {
  for show in ["news", "sport"] { io.make_folders("shows/{show}") }
  Shelf { library: open() }
}

pub fn Shelf.save(edit self, name: Str, text: Str) {
  io.Folder.open_to_edit("shows").save(name, text)
  @library.expect_new_version(name)
}

pub fn Shelf.remove(self, name: Str) { io.Folder.open_to_edit("shows").remove(name) }

// Leaves a request, as a command does.
pub fn Shelf.ask(self, action: Action, names: [Str]) {
  folder = io.Folder.open_to_edit("shows")
  versions = Map.of(names, name => (copy name, Frozen.of(folder.read_text(name))))
  requests.add(folder, Request { action, versions })
}

pub fn Shelf.rename(edit self, from: Str, to: Str) {
  io.Folder.open_to_edit("shows").rename(from, to)
  @library.expect_new_version(to)
}

pub fn Shelf.pass(edit self, unsettled: [Text] = []) {
  @library.begin_pass(Set.of(unsettled))
  while @library.is_in_pass() { @library.step() }
  expect not @library.has_problems()
}

pub fn is_reviewed(name: Str) -> Bool {
  not io.Folder.open_to_edit("shows").exists("{name}.suggestions")
}

// The votes that an unreviewed transcript is offered for a fix, or 0 if it isn't offered.
pub fn votes(name: Str, fix: Str) -> Int {
  lines = io.Folder.open_to_edit("shows").read_text("{name}.suggestions")
  lines.cut_text("-> \"{fix}\" (").1?.cut(' ').0.to_int() else 0
}
