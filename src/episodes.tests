// These tests draw libraries in which an episode has many transcripts, and run passes over them.
import system { FakeDisk, FakeLog }
import ./shelf { Layout, Shelf, is_reviewed, votes }

with Fs, Disk, FileInfo, FileControl = FakeDisk.new(), Log = FakeLog.new()

type Recording = Int where 0 <= it <= 2
type Title = Int where 0 <= it <= 3
type Show = news | sport

data File {
  show: Show,
  title: Title,
  layout: Layout,
  recording: Recording,
  is_fixed: Bool,
  is_signed_off: Bool,
}

type Files = List<File> where it.size <= 8

fn File.name(self) -> Text { "{@show.name}/{@title}{@layout.extension}" }

fn File.text(self, name: Str) -> Text {
  @layout.write("so we asked {name} about part{@recording}. And then Ann left")
}

fn File.is_linked_to(self, other: File) -> Bool {
  @show == other.show and (@title == other.title or @recording == other.recording)
}

// The positions of the files that are one episode with this one, in order.
fn episode_of(files: [File], start: Int) -> List<Int> {
  var found = Set.of([start])
  for _ in files {
    for at, file in files {
      if found.any(known => files[known].is_linked_to(file)) { found.add(at) }
    }
  }

  found.keys().sorted()
}

test "an episode has one vote and one review, however many transcripts it has" (drawn: Files) {
  var library = Shelf.new(), files = List<File>()
  for file in drawn {
    if not files.any(other => other.name() == file.name()) { files.push(file) }
  }

  for show in Show.all { library.save("{show.name}/next.txt", "ask Jon") }
  for file in files { library.save(file.name(), file.text("Jon")) }
  library.pass()
  for file in files.filter(file => file.is_fixed) { library.save(file.name(), file.text("John")) }
  for file in files.filter(file => file.is_signed_off) { library.ask(:sign_off, [file.name()]) }
  library.pass()

  var voters = Set<(Show, List<Int>)>(), leads = Map<(Show, List<Int>), Int>()
  for at, file in files {
    episode = episode_of(files, at)
    has_fix = episode.any(member => files[member].is_fixed)
    expect is_reviewed(file.name()) == episode.any(member => files[member].is_signed_off)
    if has_fix { voters.add((file.show, episode)) }
    if file.is_signed_off {
      is_for = episode.any(member => files[member].is_signed_off and files[member].is_fixed)
      leads[(file.show, episode)] = if is_for { 1 } else { -1 }
    }
  }

  for show in Show.all {
    is_withheld = leads.filter_map((key, lead) => if key.0 == show { lead } else { none }).sum() < 0
    offered = if is_withheld { 0 } else { voters.count(voter => voter.0 == show) }
    expect votes("{show.name}/next.txt", "John") == offered
  }
}

test "transcripts are only one episode while their machine's versions have the same words" {
  var library = Shelf.new()
  library.save("news/next.txt", "ask Jon")
  for text in ["so Jon met Ann", "so John met Ann"] {
    for name in ["news/1.txt", "news/2.txt"] { library.save(name, text) }
    library.pass()
  }

  expect votes("news/next.txt", "John") == 1
  for text in ["here is Jon with the weather", "here is John with the weather"] {
    library.save("news/2.txt", text)
    library.pass()
  }

  expect votes("news/next.txt", "John") == 2
}

test "a file without words joins no episodes together" {
  var library = Shelf.new()
  library.save("news/next.txt", "ask Jon")
  for name in ["Jon", "John"] {
    for number in [1, 2] {
      library.save("news/{number}.txt", "so {name} met guest{number}")
      library.save("news/{number}.vtt", "WEBVTT\n")
    }

    library.pass()
  }

  expect votes("news/next.txt", "John") == 2
}
