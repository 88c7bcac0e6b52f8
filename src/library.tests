// These tests take a pass one step at a time, so that a save can fall between any two steps.
import codec
import sha256
import system { FakeDisk, FakeLog }
import ./newsroom { fixed, machine }

with Fs, Disk, FileInfo, FileControl = FakeDisk.new(), Log = FakeLog.new()

const transcripts: List<Text> = ["news/1.txt", "news/2.txt", "news/3.txt"]

fn open() -> Library { Library.open(io.Folder.open_to_edit("shows"), 1) }

fn Library.catch_up(edit self) {
  while @is_in_pass() { @step() }
  @begin_pass()
  while @is_in_pass() { @step() }
}

fn new_library() -> Library {
  io.make_folders("shows/news")
  for at, name in transcripts { Fs.files["shows/{name}"] = machine(at + 1).into_bytes() }
  var library = open()
  library.catch_up()
  library
}

fn Library.suggestions_of(self, name: Str) -> Text? {
  @folder.read_text("{name}.suggestions") catch io.Error { reason: :missing, .. } { none }
}

fn Library.has_stale_suggestions(self, name: Str) -> Bool {
  text = @suggestions_of(name) else return false
  not text.lines()[0].ends_with(codec.hex(sha256.sha256(@folder.read(name))))
}

type Episode = Int where 0 <= it <= 2
type Action = save(Episode, is_fixed: Bool) | step | restart | lose_events
type Actions = List<Action> where it.size <= 30

test "no suggestions outlast the news of a save, and a pass puts them right" (actions: Actions) {
  var library = new_library(), is_fixed = [false; 3]
  for number, action in actions {
    match action {
      :save(at, has_fix) => {
        is_fixed[at] = has_fix
        library.folder.save(
          transcripts[at],
          "\n".repeat(number) + if has_fix { fixed(at + 1) } else { machine(at + 1) },
        )
        library.expect_new_version(transcripts[at])
      }
      :step => if library.is_in_pass() { library.step() } else { library.begin_pass() }
      :restart => library = open()
      :lose_events => library.expect_any_change()
    }

    expect not transcripts.any(name => library.has_stale_suggestions(name))
  }

  library.catch_up()
  votes = is_fixed.count(it => it)
  ending = if votes == 0 { "none yet.\n" } else { "\"John\" ({votes.with_noun("episode")})\n" }
  for at, name in transcripts {
    expect not library.has_stale_suggestions(name)
    expected: Str = if is_fixed[at] { "none yet.\n" } else { ending }
    expect library.suggestions_of(name)?.ends_with(expected) == true
  }
}

test "a save that has no event isn't read until the next pass, wherever it falls in this one" {
  var library = new_library()
  library.folder.save("news/1.txt", fixed(1))
  library.folder.save("news/3.txt", "\n" + machine(3))
  library.begin_pass()
  for _ in 0..each(0..=6) { library.step() }

  // That's before the pass has written the suggestions for news/3.txt, which is its last step.
  library.folder.save("news/3.txt", "today Joan tells us how they run cooper netties at work")
  while library.is_in_pass() { library.step() }
  expect library.has_problems() and library.suggestions_of("news/3.txt") is none

  library.catch_up()
  expect library.suggestions_of("news/2.txt")?.lines().size == 3 and not library.has_problems()
}

test "suggestions that can't be saved are removed, so that an undone correction isn't offered" {
  var library = new_library()
  library.folder.save("news/1.txt", fixed(1))
  library.catch_up()

  library.folder.save("news/1.txt", machine(1))
  library.begin_pass()
  library.step()
  Fs.max_file_size = 0  // A full disk would have room again after the first removal.
  while library.is_in_pass() { library.step() }
  expect library.has_problems() and transcripts.all(name => library.suggestions_of(name) is none)
}

// One real episode with a dozen places to fix, in a library that's otherwise left alone.
type Desk {
  library: Library,
  // Some other transcript is being written all along, as a live show's would be.
  is_busy: Bool,
  name: Text = "news/0.txt",
  fixes: Fixes = 0,
}

type Fixes = Int where 0 <= it <= 12

fn with_fixes(fixes: Int) -> Text {
  List.filled_by(12, at => "w{at} {if at < fixes { "Fix" } else { "bad" }}{at} x{at}").join(" ")
}

fn Desk.new(is_busy: Bool) -> Desk {
  io.make_folders("shows/news")
  var desk = Desk { library: open(), is_busy }
  desk.save("news/next.txt", "{with_fixes(0)} {with_fixes(12)}")
  desk.save("news/0.txt", with_fixes(0))
  desk
}

fn Desk.pass(edit self) {
  @library.begin_pass(unsettled: if @is_busy { Set.of(["news/live.txt"]) } else { Set() })
  while @library.is_in_pass() { @library.step() }
}

fn Desk.save(edit self, name: Str, text: Str) {
  @library.folder.save(name, text)
  @library.expect_new_version(name)
  @pass()
}

fn Desk.remove(edit self, name: Str) {
  @library.folder.remove(name)
  @pass()
}

// A slow move is a copy and a removal, with a pass between them.
fn Desk.move(edit self, from: Str, to: Str, is_slow: Bool = false) {
  text = @library.folder.read_text(from)
  if is_slow {
    @save(to, text)
    return @remove(from)
  }

  @library.folder.remove(from)
  @save(to, text)
}

// Moves the episode and its backups to a new folder, with no events.
fn Desk.move_all(edit self, folder: Str) {
  @library.folder.make_folders(folder)
  for name in @library.seen.keys().filter(name => name != "news/next.txt") {
    moved = "{folder}/{layout.without_folders(name)}"
    @library.folder.rename(name, moved)
    if name == @name { @name = moved }
  }

  @pass()
}

// Makes or undoes one fix with each save.
fn Desk.edit_until(edit self, name: Str, fixes: Fixes) {
  while @fixes != fixes {
    @fixes += (fixes - @fixes).sign()
    @save(name, with_fixes(@fixes))
  }
}

fn Desk.edit_a_copy(edit self, fixes: Fixes) {
  @save("news/copy.txt", with_fixes(@fixes))
  @edit_until("news/copy.txt", fixes)
}

// Each fix that the episode has now has one vote, and nothing else has any.
fn Desk.expect_votes(self) {
  lines = @library.suggestions_of("news/next.txt") else panic("the next episode is unreviewed")
  expect lines.lines().filter_map(line => line.cut_text(": ").1).join("\n")
    == List.filled_by(@fixes, at => "\"bad{at}\" -> \"Fix{at}\" (1 episode)").join("\n")
  expect @library.suggestions_of(@name)?.ends_with("none yet.\n") == true
}

test "a backup doesn't revive a moved working copy's vote while another file is busy" {
  var desk = Desk.new(is_busy: true)
  desk.edit_a_copy(1)
  desk.move("news/copy.txt", "news/0.txt")
  desk.save("news/backup.txt", with_fixes(1))
  desk.expect_votes()
}

test "a working copy's fixes are all kept when it's moved over its original, however many" {
  var desk = Desk.new(is_busy: false)
  desk.edit_a_copy(12)
  desk.move("news/copy.txt", "news/0.txt")
  desk.expect_votes()
}

test "a working copy that's copied back, and removed later, leaves no vote behind" {
  var desk = Desk.new(is_busy: false)
  desk.edit_a_copy(1)
  desk.save("news/0.txt", with_fixes(1))
  desk.remove("news/copy.txt")
  desk.expect_votes()
}

test "a fix can be undone after a rename that was done by copying, and removing later" {
  var desk = Desk.new(is_busy: false)
  desk.edit_until("news/0.txt", 1)
  desk.save("news/final.txt", with_fixes(1))
  desk.remove(replace(edit desk.name, "news/final.txt"))
  desk.edit_until("news/final.txt", 0)
  desk.expect_votes()
}

// Ten or more changes in one save would be a regeneration.
table Progress | fixes: Fixes {
  untouched    | 0
  begun        | 1
  halfway      | 6
  nearly       | 11
  finished     | 12
}

type Job =
  | edit_in_place(Progress)
  | move_copy_over(Progress, is_slow: Bool)
  | rename(is_slow: Bool)
  | back_up
  | move_all
  | restart

type Jobs = List<Job> where it.size <= 8

fn Desk.do(edit self, job: Job, new_name: Str) {
  match job {
    :edit_in_place(progress) => @edit_until(@name, progress.fixes)
    :move_copy_over(progress, is_slow) => {
      @edit_a_copy(progress.fixes)
      @move("news/copy.txt", @name, is_slow)
    }
    :rename(is_slow) => @move(replace(edit @name, new_name), new_name, is_slow)
    :back_up => @save(new_name, with_fixes(@fixes))
    :move_all => @move_all(new_name + ".d")
    :restart => {
      @library = open()
      @pass()
    }
  }
}

test "however an episode's files are handled, its votes are its fixes" (jobs: Jobs, is_busy: Bool) {
  try_jobs(jobs, is_busy)
}

fn try_jobs(jobs: [Job], is_busy: Bool) {
  var desk = Desk.new(is_busy)
  for number, job in jobs {
    // Each new name is listed before the earlier ones.
    desk.do(job, "news/0-{9 - number}.txt")
    desk.expect_votes()
  }
}

test "a working copy that's removed after more editing leaves no vote behind" {
  var desk = Desk.new(is_busy: false)
  desk.edit_a_copy(1)
  desk.save("news/0.txt", with_fixes(1))
  desk.edit_until("news/0.txt", 2)
  desk.remove("news/copy.txt")
  desk.expect_votes()
}

test "a removed transcript keeps the votes that no other in its show has" {
  var desk = Desk.new(is_busy: false)
  io.make_folders("shows/sport")
  for fixes in [0, 3] { desk.save("sport/0.txt", with_fixes(fixes)) }
  for fixes in [0, 1] { desk.save("news/abandoned.txt", with_fixes(fixes)) }
  desk.edit_until("news/0.txt", 3)
  desk.remove("news/0.txt")
  expect desk.library.suggestions_of("news/next.txt")?.contains(`"Fix2" (1 episode)`) == true
}

test "a backup doesn't take the history of a transcript that's being saved or renamed" {
  var desk = Desk.new(is_busy: false), moves = Moves.new()
  desk.edit_until("news/0.txt", 1)
  desk.save("news/backup.txt", with_fixes(1))

  desk.name = each("news/0.txt", "news/final.txt")
  desk.library.folder.remove("news/0.txt")
  if desk.name != "news/0.txt" {
    moves.begin(1, "news/0.txt")
    moves.end(1, desk.name)
  }

  for unsettled in [Set.of([desk.name]), Set()] {
    desk.library.begin_pass(unsettled)
    while desk.library.is_in_pass() { desk.library.step(moves) }
    desk.library.folder.save(desk.name, with_fixes(2))
  }

  desk.fixes = 2
  desk.expect_votes()
}

test "an older backup doesn't take a working copy's history" {
  undo_in_copy = Job.move_copy_over(:untouched, true)
  try_jobs([:back_up, :rename(true), :edit_in_place(:finished), undo_in_copy], is_busy: false)
}

test "an older backup doesn't take a renamed transcript's history" {
  (fix, undo) = (Job.edit_in_place(:nearly), Job.edit_in_place(:untouched))
  try_jobs([fix, :back_up, undo, :rename(true), fix, :rename(true)], is_busy: false)
}

test "a working copy doesn't start from an earlier one's history" {
  earlier: List<Job> = [:edit_in_place(:halfway), :move_copy_over(:halfway, false)]
  try_jobs(earlier + [:edit_in_place(:begun), :move_copy_over(:nearly, true)], is_busy: false)
}

test "a transcript and its backup keep their own histories when their folder is moved" {
  var desk = Desk.new(is_busy: false)
  desk.edit_until("news/0.txt", 1)
  desk.save("news/0-backup.txt", with_fixes(1))
  desk.move_all("news/2027")
  desk.edit_until("news/2027/0.txt", 0)
  desk.expect_votes()
}

test "a history that's merged under a name in use is no longer one that has gone" {
  copy_back = [Job.move_copy_over(:nearly, true), :move_copy_over(:finished, true)]
  try_jobs([Job.rename(true)] + copy_back, is_busy: false)
}

test "a working copy isn't taken for the original because its name is older" {
  earlier: List<Job> = [:move_copy_over(:untouched, false), :edit_in_place(:begun), :rename(true)]
  try_jobs(earlier + [:move_copy_over(:nearly, true)], is_busy: false)
}
