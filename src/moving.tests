// These tests follow one episode, with a dozen places to fix, through working copies and renames.
import system { FakeDisk, FakeLog }
import ./layout
import ./moves { Moves }
import ./shelf { Shelf, folder, suggestions_of }

with Fs, Disk, FileInfo, FileControl = FakeDisk.new(), Log = FakeLog.new()

// `name` is what the episode's transcript is called now.
type Desk { shelf: Shelf, name: Text = "news/0.txt", fixes: Fixes = 0 }

type Fixes = Int where 0 <= it <= 12

fn with_fixes(fixes: Int) -> Text {
  List.filled_by(12, at => "w{at} {if at < fixes { "Fix" } else { "bad" }}{at} x{at}").join(" ")
}

fn Desk.new(is_busy: Bool) -> Desk {
  var desk = Desk { shelf: Shelf.new(is_busy) }
  desk.shelf.save_and_pass("news/next.txt", "{with_fixes(0)} {with_fixes(12)}")
  desk.shelf.save_and_pass("news/0.txt", with_fixes(0))
  desk
}

// A slow move is a copy and a removal, with a pass between them.
fn Desk.move(edit self, from: Str, to: Str, is_slow: Bool = false) {
  text = folder().read_text(from)
  if is_slow {
    @shelf.save_and_pass(to, text)
    return @shelf.remove_and_pass(from)
  }

  @shelf.remove(from)
  @shelf.save_and_pass(to, text)
}

// Moves the episode and its backups to a new folder, with no events.
fn Desk.move_all(edit self, destination: Str) {
  folder().make_folders(destination)
  for entry in folder().walk(enter: _ => true) {
    name = entry.name
    if layout.format_of(name) is none or name == "news/next.txt" { continue }
    moved = "{destination}/{layout.without_folders(name)}"
    folder().rename(name, moved)
    if name == @name { @name = moved }
  }

  @shelf.pass()
}

// Makes or undoes one fix with each save.
fn Desk.edit_until(edit self, name: Str, fixes: Fixes) {
  while @fixes != fixes {
    @fixes += (fixes - @fixes).sign()
    @shelf.save_and_pass(name, with_fixes(@fixes))
  }
}

fn Desk.edit_a_copy(edit self, fixes: Fixes) {
  @shelf.save_and_pass("news/copy.txt", with_fixes(@fixes))
  @edit_until("news/copy.txt", fixes)
}

// Each fix that the episode has now has one vote, and nothing else has any.
fn Desk.expect_votes(self) {
  lines = suggestions_of("news/next.txt") else panic("the next episode is unreviewed")
  expect lines.lines().filter_map(line => line.cut_text(": ").1).join("\n")
    == List.filled_by(@fixes, at => "\"bad{at}\" -> \"Fix{at}\" (1 episode)").join("\n")
  expect suggestions_of(@name)?.ends_with("none yet.\n") == true
}

// Ten or more changes in one save would be a regeneration.
table Progress | fixes: Fixes {
  untouched    | 0
  begun        | 1
  halfway      | 6
  nearly       | 11
  finished     | 12
}

type Job =
  | edit_in_place(Progress)
  | move_copy_over(Progress, is_slow: Bool)
  | rename(is_slow: Bool)
  | back_up
  | move_all
  | restart

type Jobs = List<Job> where it.size <= 8

fn Desk.do(edit self, job: Job, new_name: Str) {
  match job {
    :edit_in_place(progress) => @edit_until(@name, progress.fixes)
    :move_copy_over(progress, is_slow) => {
      @edit_a_copy(progress.fixes)
      @move("news/copy.txt", @name, is_slow)
    }
    :rename(is_slow) => @move(replace(edit @name, new_name), new_name, is_slow)
    :back_up => @shelf.save_and_pass(new_name, with_fixes(@fixes))
    :move_all => @move_all(new_name + ".d")
    :restart => {
      @shelf = Shelf.new(@shelf.is_busy)
      @shelf.pass()
    }
  }
}

fn try_jobs(jobs: [Job], is_busy: Bool) {
  var desk = Desk.new(is_busy)
  for number, job in jobs {
    // Each new name is listed before the earlier ones.
    desk.do(job, "news/0-{9 - number}.txt")
    desk.expect_votes()
  }
}

test "a backup doesn't revive a moved working copy's vote while another file is busy" {
  var desk = Desk.new(is_busy: true)
  desk.edit_a_copy(1)
  desk.move("news/copy.txt", "news/0.txt")
  desk.shelf.save_and_pass("news/backup.txt", with_fixes(1))
  desk.expect_votes()
}

test "a working copy's fixes are all kept when it's moved over its original, however many" {
  var desk = Desk.new(is_busy: false)
  desk.edit_a_copy(12)
  desk.move("news/copy.txt", "news/0.txt")
  desk.expect_votes()
}

test "a working copy that's copied back, and removed later, leaves no vote behind" {
  var desk = Desk.new(is_busy: false)
  desk.edit_a_copy(1)
  desk.shelf.save_and_pass("news/0.txt", with_fixes(1))
  desk.shelf.remove_and_pass("news/copy.txt")
  desk.expect_votes()
}

test "a fix can be undone after a rename that was done by copying, and removing later" {
  var desk = Desk.new(is_busy: false)
  desk.edit_until("news/0.txt", 1)
  desk.shelf.save_and_pass("news/final.txt", with_fixes(1))
  desk.shelf.remove_and_pass(replace(edit desk.name, "news/final.txt"))
  desk.edit_until("news/final.txt", 0)
  desk.expect_votes()
}

test "however an episode's files are handled, its votes are its fixes" (jobs: Jobs, is_busy: Bool) {
  try_jobs(jobs, is_busy)
}

test "a working copy that's removed after more editing leaves no vote behind" {
  var desk = Desk.new(is_busy: false)
  desk.edit_a_copy(1)
  desk.shelf.save_and_pass("news/0.txt", with_fixes(1))
  desk.edit_until("news/0.txt", 2)
  desk.shelf.remove_and_pass("news/copy.txt")
  desk.expect_votes()
}

test "a removed transcript keeps the votes that no other in its show has" {
  var desk = Desk.new(is_busy: false)
  for fixes in [0, 3] { desk.shelf.save_and_pass("sport/0.txt", with_fixes(fixes)) }
  for fixes in [0, 1] {
    desk.shelf.save_and_pass("news/abandoned.txt", with_fixes(fixes))
  }

  desk.edit_until("news/0.txt", 3)
  desk.shelf.remove_and_pass("news/0.txt")
  expect suggestions_of("news/next.txt")?.contains(`"Fix2" (1 episode)`) == true
}

test "a backup doesn't take the history of a transcript that's being saved or renamed" {
  var desk = Desk.new(is_busy: false), moves = Moves.new()
  desk.edit_until("news/0.txt", 1)
  desk.shelf.save_and_pass("news/backup.txt", with_fixes(1))

  desk.name = each("news/0.txt", "news/final.txt")
  desk.shelf.remove("news/0.txt")
  if desk.name != "news/0.txt" {
    moves.begin(1, "news/0.txt")
    moves.end(1, desk.name)
  }

  desk.shelf.pass(unsettled: [copy desk.name], moves: moves)
  folder().save(desk.name, with_fixes(2))
  desk.shelf.pass(moves: moves)

  desk.fixes = 2
  desk.expect_votes()
}

test "an older backup doesn't take a working copy's history" {
  undo_in_copy = Job.move_copy_over(:untouched, true)
  try_jobs([:back_up, :rename(true), :edit_in_place(:finished), undo_in_copy], is_busy: false)
}

test "an older backup doesn't take a renamed transcript's history" {
  (fix, undo) = (Job.edit_in_place(:nearly), Job.edit_in_place(:untouched))
  try_jobs([fix, :back_up, undo, :rename(true), fix, :rename(true)], is_busy: false)
}

test "a working copy doesn't start from an earlier one's history" {
  earlier: List<Job> = [:edit_in_place(:halfway), :move_copy_over(:halfway, false)]
  try_jobs(earlier + [:edit_in_place(:begun), :move_copy_over(:nearly, true)], is_busy: false)
}

test "a transcript and its backup keep their own histories when their folder is moved" {
  var desk = Desk.new(is_busy: false)
  desk.edit_until("news/0.txt", 1)
  desk.shelf.save_and_pass("news/0-backup.txt", with_fixes(1))
  desk.move_all("news/2027")
  desk.edit_until("news/2027/0.txt", 0)
  desk.expect_votes()
}

test "a history that's merged under a name in use is no longer one that has gone" {
  copy_back = [Job.move_copy_over(:nearly, true), :move_copy_over(:finished, true)]
  try_jobs([Job.rename(true)] + copy_back, is_busy: false)
}

test "a working copy isn't taken for the original because its name is older" {
  earlier: List<Job> = [:move_copy_over(:untouched, false), :edit_in_place(:begun), :rename(true)]
  try_jobs(earlier + [:move_copy_over(:nearly, true)], is_busy: false)
}
