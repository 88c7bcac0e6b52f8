// These tests follow one episode, with three places to fix, as its transcripts are copied.
import system { FakeDisk, FakeLog }
import ./shelf { Layout, Shelf, is_reviewed, votes }

with Fs, Disk, FileInfo, FileControl = FakeDisk.new(), Log = FakeLog.new()

table Fix | heard: Str | right: Str {
  john    | "Jon"      | "John"
  siobhan | "shivon"   | "Siobhan"
  anne    | "Ann"      | "Anne"
}

data File {
  name: Text,
  layout: Layout = :plain,
  fixes: Set<Fix> = Set(),
  made_here: Set<Fix> = Set(),  // The ones that it didn't come with.
  undone: Set<Fix> = Set(),
}

fn File.text(self) -> Text {
  said = Fix.all.map(fix => if @fixes.has(fix) { copy fix.right } else { copy fix.heard })
  @layout.write("so we asked {said[0]} about {said[1]} today. And then {said[2]} left the room")
}

// `files` are those that haven't been removed.
type Episode { shelf: Shelf, files: List<File>, removed: List<File> = [], copies: Int = 0 }

fn Episode.new() -> Episode {
  var episode = Episode { shelf: Shelf.new(), files: [File { name: "news/5.txt" }] }
  places = Fix.all.map(fix => "{fix.heard} or {fix.right}").join(" or ")
  episode.shelf.save("news/next.txt", "Hi {places}")
  episode.save(0)
  episode.shelf.pass()
  episode
}

fn Episode.save(edit self, at: Int) { @shelf.save(@files[at].name, @files[at].text()) }

fn Episode.toggle(edit self, at: Int, fix: Fix) {
  edit file = @files[at]
  if file.fixes.has(fix) {
    _ = file.fixes.swap_remove(fix)
    _ = file.made_here.swap_remove(fix)
    file.undone.add(fix)
  } else {
    file.fixes.add(fix)
    file.made_here.add(fix)
  }

  @save(at)
}

// The copies are listed before and after the first file by turns.
fn Episode.copy_file(edit self, at: Int, layout: Layout) {
  @copies += 1
  name = "news/{if @copies % 2 == 0 { 9 } else { 0 }}-{@copies}{layout.extension}"
  @files.push(File { name, layout, fixes: @files[at].fixes })
  @save(@files.size - 1)
}

fn Episode.remove(edit self, at: Int) {
  @shelf.remove(@files[at].name)
  @removed.push(@files.remove(at))
}

// A file with the very text of one that was removed is that one, under another name.
fn Episode.follow_renames(edit self) {
  for edit file in @files {
    for gone in @removed {
      if gone.text() == file.text() { file.undone.add_all(gone.undone) }
    }
  }
}

// Runs a pass, and returns the fixes that have a vote.
fn Episode.voted(edit self) -> List<Fix> {
  @shelf.pass()
  for fix in Fix.all {
    expect votes("news/next.txt", fix.right) <= 1 and votes("news/next.txt", fix.heard) == 0
  }

  voted = Fix.all.filter(fix => votes("news/next.txt", fix.right) == 1)
  expect @files.all(file => {
    Fix.all.all(fix => {
      is_offered = voted.has(fix) and not file.fixes.has(fix)
      votes(file.name, fix.right) == if is_offered { 1 } else { 0 }
    })
  })

  voted
}

// The watcher may read one of two files a pass before the other.
type Settling = together | original_first | copy_first

type Job =
  | toggle(u8, Fix)
  | copy_file(u8, Layout)
  | toggle_and_copy(u8, Fix, Layout, is_copied_first: Bool, Settling)
  | reformat(u8)
  | restart

type Jobs = List<Job> where it.size <= 10

fn Episode.do(edit self, job: Job) {
  count = @files.size
  match job {
    :toggle(at, fix) => @toggle(at % count, fix)
    :copy_file(at, layout) => @copy_file(at % count, layout)
    :toggle_and_copy(at, fix, layout, is_copied_first, settling) => {
      if is_copied_first { @copy_file(at % count, layout) }
      @toggle(at % count, fix)
      if not is_copied_first { @copy_file(at % count, layout) }
      match settling {
        :together => {}
        :copy_first => @shelf.pass(unsettled: [copy @files[at % count].name])

        // A copy of the earlier version would be first seen with other words.
        :original_first => if not is_copied_first {
          @shelf.pass(unsettled: [copy @files[count].name])
        }
      }
    }
    :reformat(at) => @shelf.save(@files[at % count].name, "\n{@files[at % count].text()}")
    :restart => @shelf = Shelf.new()
  }
}

test "a fix has a vote just while a file that it was made in still has it" (jobs: Jobs) {
  var episode = Episode.new()
  for job in jobs {
    episode.do(job)
    expect episode.voted() == episode.made()
  }
}

fn Episode.made(self) -> List<Fix> {
  Fix.all.filter(fix => @files.any(file => file.made_here.has(fix)))
}

type Rounds = List<(Job, u8?)> where it.size <= 8

test "backups that come and go under one name change no vote" (rounds: Rounds) {
  var episode = Episode.new()
  for (job, backed_up) in rounds {
    if backed_up is some(at) {
      episode.shelf.remove("news/backup.txt")
      episode.shelf.pass()
      file = File { ..episode.files[at % episode.files.size], layout: :timed }
      episode.shelf.save("news/backup.txt", file.text())
      expect episode.voted() == episode.made()
    }

    episode.do(job)
    expect episode.voted() == episode.made()
  }
}

// An episode whose first file has one fix.
fn Episode.fixed() -> Episode {
  var episode = Episode.new()
  episode.toggle(0, :john)
  expect episode.voted() == [:john]
  episode
}

fn Episode.expect_after(edit self, jobs: [Job], voted: [Fix]) {
  for job in jobs {
    @do(job)
    _ = @voted()
  }

  expect @voted() == voted
}

test "a fix that's undone in a copy and made again is the copy's own" {
  var episode = Episode.fixed()
  episode.expect_after([:copy_file(0, :vtt), :toggle(0, :john), :toggle(1, :john)], [])
  episode.expect_after([:toggle(1, :john)], [:john])
}

test "a fix that a copy came with is its own while it's also made in another place" {
  var shelf = Shelf.new()
  shelf.save("news/next.txt", "Hi Jon")
  for (name, first, second, count) in [
    ("1", "Jon", "Jon", 0),
    ("1", "John", "Jon", 1),
    ("copy", "John", "Jon", 1),
    ("1", "Jon", "Jon", 0),
    ("copy", "John", "John", 1),
    ("copy", "John", "Jon", 0),
  ] {
    shelf.save("news/{name}.txt", "we met {first} and then {second} left")
    shelf.pass()
    expect votes("news/next.txt", "John") == count
  }
}

test "a backup that's cut short and put back still holds no vote" {
  var episode = Episode.fixed()
  episode.expect_after([:copy_file(0, :srt), :toggle(0, :john)], [])
  episode.shelf.save(episode.files[1].name, Layout.srt.write("so we"))
  episode.shelf.pass()
  episode.expect_after([:toggle(1, :anne)], [:anne])
}

test "a backup holds no vote once its original has been regenerated" {
  var episode = Episode.fixed()
  episode.expect_after([:copy_file(0, :plain)], [:john])
  episode.shelf.save(episode.files[0].name, "a wholly different take on the morning's news")
  expect episode.voted() == []
}

test "a file that was first seen empty can be a copy" {
  var episode = Episode.fixed()
  episode.shelf.save("news/0-1.vtt", "WEBVTT\n")
  episode.shelf.pass()
  episode.expect_after([:copy_file(0, :vtt), :toggle(1, :john), :toggle(0, :john)], [])
}

test "a file in another show is no copy" {
  var episode = Episode.fixed()
  episode.shelf.save("sport/5.txt", episode.files[0].text())
  episode.shelf.save("sport/next.txt", "Hi Jon")
  expect episode.voted() == [:john] and votes("sport/next.txt", "John") == 0
}

type Chore = job(Job) | remove(u8) | convert(u8, Layout)
type Chores = List<Chore> where it.size <= 12

test "a removal neither casts nor costs a vote, and every vote can be undone" (chores: Chores) {
  var episode = Episode.fixed(), had = episode.voted()
  for chore in chores {
    count = episode.files.size
    match chore {
      :job(job) => episode.do(job)
      :remove(at) => if count > 1 { episode.remove(at % count) }
      :convert(at, layout) => {
        episode.copy_file(at % count, layout)
        episode.remove(at % count)
      }
    }

    episode.follow_renames()
    has = episode.voted()
    if chore is not :job(:toggle(_, _) | :toggle_and_copy(_, _, _, _, _)) {
      // It may leave only files in which a fix was undone.
      expect has.all(fix => had.has(fix))
      expect had.all(fix => has.has(fix) or episode.files.any(file => file.undone.has(fix)))
    }

    had = has
  }

  for fix in Fix.all { episode.expect_to_undo(fix) }
}

// The vote goes once the fix is undone in each file that has it, after being made in one if need
// be.
fn Episode.expect_to_undo(edit self, fix: Fix) {
  if not @files.any(file => file.fixes.has(fix)) {
    @toggle(0, fix)
    expect @voted().has(fix)
  }

  for at in 0..@files.size {
    if @files[at].fixes.has(fix) { @toggle(at, fix) }
  }

  expect not @voted().has(fix)
}

test "a removed original's fix counts until it's undone in each of its copies" {
  var episode = Episode.fixed()
  episode.expect_after([:copy_file(0, :srt), :copy_file(0, :vtt)], [:john])
  episode.remove(0)
  first = each(u8(0), 1)
  episode.expect_after([:restart, :toggle(first, :john)], [:john])
  episode.expect_after([:toggle(1 - first, :john)], [])
}

test "a converted file inherits a fix, though its original is then merged with a copy" {
  var episode = Episode.fixed()
  episode.expect_after([:copy_file(0, :vtt), :copy_file(0, :plain)], [:john])
  episode.remove(0)
  episode.expect_after([:restart, :toggle(1, :john)], [:john])
  episode.expect_after([:toggle(0, :john)], [])
}

test "a fix can be undone in one file as the other that had it is removed" {
  var episode = Episode.new()
  (copy_it, fix_it) = (Job.copy_file(0, :vtt), Job.toggle(0, :john))
  jobs: List<Job> = if each(false, true) {
    [fix_it, copy_it]
  } else {
    [copy_it, fix_it, :toggle(1, :john)]
  }

  episode.expect_after(jobs, [:john])

  undone = each(0, 1)
  episode.toggle(undone, :john)
  if each(false, true) { _ = episode.voted() }
  episode.remove(1 - undone)
  expect episode.voted() == []
}

test "a removed original keeps the votes that its copies never had" {
  var episode = Episode.fixed()
  episode.expect_after([:copy_file(0, :vtt), :toggle(0, :anne)], [:john, :anne])
  episode.remove(0)
  episode.expect_after([:toggle(0, :john)], [:anne])
}

test "a fix that was undone before the original went doesn't count in its backup" {
  var episode = Episode.fixed()
  episode.expect_after([:copy_file(0, each(Layout.all)), :toggle(0, :john)], [])
  episode.remove(0)
  expect episode.voted() == []
}

test "a converted file's backup holds no vote when the first file goes" {
  var episode = Episode.fixed()
  episode.expect_after([:copy_file(0, :vtt), :copy_file(1, :vtt)], [:john])
  episode.remove(0)
  episode.expect_after([:restart, :toggle(0, :john)], [])
}

test "undoing a fix in a copy that's thrown away costs the original nothing" {
  var episode = Episode.fixed()
  episode.expect_after([:copy_file(0, :vtt), :toggle(1, :john)], [:john])
  for at in [1, 0] {
    episode.remove(at)
    expect episode.voted() == [:john]
  }
}

test "a converted file keeps its vote when the original's name is reused" {
  var episode = Episode.fixed()
  episode.copy_file(0, :vtt)
  episode.remove(0)
  expect episode.voted() == [:john]
  episode.shelf.save("news/5.txt", "a wholly different take on the morning's news")
  expect episode.voted() == [:john] and not is_reviewed("news/5.txt")
}

test "a new transcript doesn't wait for a save that has other words" {
  var episode = Episode.fixed()
  episode.toggle(0, :anne)
  episode.shelf.save("news/new.txt", "bye Jon")
  episode.shelf.pass(unsettled: [copy episode.files[0].name])
  expect votes("news/new.txt", "John") == 1
}

test "a backup holds no vote when it has the name of one that was removed" {
  var episode = Episode.new()
  episode.expect_after([:copy_file(0, :plain), :toggle(0, :john)], [:john])
  episode.remove(1)
  episode.copies = 0
  episode.expect_after([:restart, :copy_file(0, :plain), :toggle(0, :john)], [])
}

test "a transcript that was out for editing keeps its history, though it has a backup" {
  var episode = Episode.new()
  episode.expect_after([:copy_file(0, :plain), :toggle(0, :john)], [:john])
  for fix in [Fix.anne, :john] {
    episode.shelf.remove(episode.files[0].name)
    episode.shelf.pass()
    if each(false, true) { episode.expect_after([:reformat(0)], episode.made()) }
    episode.toggle(0, fix)
    expect episode.voted() == episode.made()
  }
}

test "a copy may take the name of another episode's transcript that was removed" {
  var episode = Episode.fixed()
  layout = each(Layout.all)
  name = "news/0-1{layout.extension}"
  for said in ["Jon", each("Jon", "Joan")] {
    episode.shelf.save(name, layout.write("last week {said} had the weather"))
    episode.shelf.pass()
  }

  episode.shelf.remove(name)
  episode.expect_after([:restart, :copy_file(0, layout)], [:john])
  episode.expect_after([:toggle(1, :john), :toggle(0, :john)], [])
}

test "a transcript that comes back edited is the original of a copy that comes with it" {
  var episode = Episode.fixed()
  episode.shelf.remove(episode.files[0].name)
  episode.shelf.pass()
  episode.expect_after([:toggle_and_copy(0, :anne, :vtt, false, :together)], [:john, :anne])
}

test "a copy that can't be read yet when its original goes still gets its share" {
  var episode = Episode.fixed()
  for layout in [Layout.srt, :vtt] { episode.copy_file(0, layout) }
  episode.remove(0)
  late = each(u8(0), 1)
  episode.shelf.pass(unsettled: [copy episode.files[late].name])
  episode.expect_after([:restart, :toggle(1 - late, :john)], [:john])
  episode.expect_after([:toggle(late, :john)], [])
}

test "a fix that's made again in a backup counts, though another backup was merged with it" {
  var episode = Episode.fixed()
  episode.expect_after([:copy_file(0, :vtt), :copy_file(1, :vtt), :toggle(0, :john)], [])
  episode.remove(1)
  episode.expect_after([:restart, :toggle(1, :john), :toggle(1, :john)], [:john])
}

test "a removed original keeps its vote when it's merged with a copy of its backup" {
  var episode = Episode.fixed()
  copies: List<Job> = [:copy_file(0, :timed), :copy_file(1, :timed), :toggle(0, :anne)]
  episode.expect_after(copies, [:john, :anne])
  episode.files[2].layout = :plain
  episode.expect_after([:toggle(2, :anne)], [:john, :anne])
  episode.remove(0)
  expect episode.voted() == [:john, :anne]
}
