// These tests leave requests for a pass, with saves before and after them that it hasn't yet read.
import error
import system { FakeDisk, FakeLog }
import ./newsroom { fixed, machine, regenerated }
import ./shelf { Layout, Shelf, is_reviewed, votes }

with Fs, Disk, FileInfo, FileControl = FakeDisk.new(), Log = FakeLog.new()

const first = "news/1.txt"

fn with_one_episode() -> Shelf {
  var shelf = Shelf.new()
  shelf.save("news/next.txt", "Hi Jon")
  shelf.save(first, machine(1))
  shelf.pass()
  shelf
}

fn Shelf.sign_off(edit self, name: Str) {
  @ask(:sign_off, [name])
  @pass()
}

test "a sign-off is for the version that was on the disk, settled or not" {
  var shelf = with_one_episode()
  shelf.save(first, each(fixed(1), copy regenerated))
  shelf.ask(:sign_off, [first])
  shelf.pass(unsettled: [first])
  shelf.pass()
  expect is_reviewed(first)
}

test "a sign-off doesn't cover the machine's text that comes before the next pass" {
  var shelf = with_one_episode()
  shelf.ask(:sign_off, [first])
  shelf.save(first, each(copy regenerated, machine(1) + " and more"))
  if each(false, true) { shelf = Shelf.new() }
  shelf.pass()
  expect not is_reviewed(first)
}

test "requests are carried out in order, each for its own version" {
  var shelf = with_one_episode()
  shelf.save(first, fixed(1))
  for _ in 0..5 {
    shelf.ask(:reopen, [first])
    shelf.ask(:sign_off, [first])
  }

  shelf.save(first, regenerated)
  is_reopened = each(false, true)
  if is_reopened { shelf.ask(:reopen, [first]) }
  shelf.pass()
  expect not is_reviewed(first)

  shelf.save(first, fixed(1))
  shelf.pass()
  expect is_reviewed(first) != is_reopened and votes("news/next.txt", "John") == 1
}

test "a sign-off follows a rename that comes before the next pass, on either side of it" {
  var shelf = with_one_episode()
  shelf.save(first, fixed(1))
  if each(false, true) {
    shelf.pass()
    shelf.rename(first, "news/0.txt")
    shelf.ask(:sign_off, ["news/0.txt"])
    shelf.rename("news/0.txt", "sport/1.txt")
  } else {
    shelf.ask(:sign_off, [first])
    shelf.rename(first, "sport/1.txt")
  }

  shelf.save("sport/next.txt", "Jon scores")
  shelf.pass()
  expect is_reviewed("sport/1.txt")
  expect votes("sport/next.txt", "John") == 1 and votes("news/next.txt", "John") == 0
}

test "a reopening under a new name ends the sign-off that was asked for under the old" {
  var shelf = with_one_episode()
  shelf.ask(:sign_off, [first])
  shelf.rename(first, "news/0.txt")
  shelf.ask(:reopen, ["news/0.txt"])
  shelf.pass()
  expect not is_reviewed("news/0.txt")
}

test "signing off a copy of an unsettled save leaves them one episode" {
  var shelf = with_one_episode()
  for name in [first, "news/copy.txt"] { shelf.save(name, fixed(1)) }
  shelf.ask(:sign_off, ["news/copy.txt"])
  shelf.pass(unsettled: [first, "news/copy.txt"])
  shelf.pass()
  expect is_reviewed(first) and is_reviewed("news/copy.txt")
  expect votes("news/next.txt", "John") == 1
}

test "signing off a save leaves it one episode with an unsettled backup of the one before" {
  var shelf = with_one_episode()
  shelf.save(first, fixed(1))
  shelf.pass()
  shelf.save("news/backup.txt", fixed(1))
  shelf.save(first, fixed(1).replace("cooper netties", "Kubernetes"))
  shelf.ask(:sign_off, [first])
  shelf.pass(unsettled: [first, "news/backup.txt"])
  shelf.pass()
  expect is_reviewed("news/backup.txt")
}

test "a sign-off doesn't hurry half a save" {
  var shelf = with_one_episode()
  shelf.save(first, fixed(1))
  shelf.pass()
  shelf.save(first, "today")
  shelf.save("news/2.txt", regenerated)
  shelf.ask(:sign_off, ["news/2.txt"])
  shelf.pass(unsettled: [first, "news/2.txt"])
  expect votes("news/next.txt", "John") == 1
}

test "a removed transcript's sign-off passes to a copy with just its words, and ends there" {
  var shelf = with_one_episode()
  (text, layout) = (each(machine(1), fixed(1)), each(Layout.plain, :timed, :vtt))
  heir = "news/final{layout.extension}"
  shelf.save_and_pass("news/raw.txt", "\n" + machine(1).replace("Jon", "Jon,"))
  shelf.save_and_pass("news/raw.txt", machine(1).replace("work", "home"))
  shelf.save_and_pass(first, text)
  shelf.sign_off(first)

  is_copied_first = each(true, false)
  if is_copied_first { shelf.save_and_pass(heir, layout.write(text)) }
  shelf.remove_and_pass(first)
  if not is_copied_first { shelf.save_and_pass(heir, layout.write(text)) }
  expect is_reviewed(heir) and is_reviewed("news/raw.txt")

  shelf.save_and_pass(heir, layout.write(regenerated))
  expect not is_reviewed(heir) and not is_reviewed("news/raw.txt")
}

test "with no such copy it stays with the last version, until the episode is reopened" {
  var shelf = with_one_episode()
  shelf.save_and_pass("news/raw.txt", machine(1))
  shelf.save_and_pass(first, fixed(1).replace("us", "us all"))
  shelf.save_and_pass("news/raw.txt", fixed(1))
  shelf.sign_off(first)
  shelf.remove(first)
  for text in [fixed(1), regenerated, machine(1)] { shelf.save_and_pass("news/raw.txt", text) }
  expect is_reviewed("news/raw.txt")

  shelf.ask(:reopen, ["news/raw.txt"])
  shelf.pass()
  expect not is_reviewed("news/raw.txt")
}

test "a copy doesn't keep a sign-off that a regeneration of its original has ended" {
  var shelf = with_one_episode()
  shelf.save_and_pass(first, each(machine(1), fixed(1)))
  shelf.sign_off(first)
  shelf.save_and_pass("news/copy.txt", fixed(1))
  shelf.save_and_pass(first, regenerated)
  expect not is_reviewed("news/copy.txt")
}

test "a working copy and its original are signed off together once it's moved over it" {
  var shelf = with_one_episode()
  working = "news/working.txt"
  start = each(machine(1), fixed(1))
  for name in [first, working] { shelf.save_and_pass(name, start) }
  text = each(copy start, start.replace("work", "home"))
  shelf.save_and_pass(working, text)
  shelf.sign_off(each(first, working))
  if each(false, true) { shelf.save_and_pass(first, text) }
  shelf.rename(working, first)
  shelf.pass()
  expect is_reviewed(first)
}

test "a signed-off transcript that was out for editing comes back signed off" {
  var shelf = with_one_episode()
  shelf.save_and_pass("news/working.txt", machine(1))
  shelf.save_and_pass("news/working.txt", fixed(1))
  shelf.sign_off(first)
  shelf.remove_and_pass(first)
  shelf.save_and_pass(first, each(machine(1), fixed(1), machine(1).replace("Jon", "Joan")))
  expect is_reviewed(first)
}

test "a correction is withheld while signed-off episodes are against it, and then returns" {
  var shelf = with_one_episode()
  shelf.save_and_pass(first, fixed(1))
  for name in ["news/2.txt", "news/2-copy.txt"] {
    shelf.save_and_pass(name, machine(2))
    expect votes("news/next.txt", "John") == if is_reviewed("news/2.txt") { 0 } else { 1 }
    shelf.sign_off(name)
    expect votes("news/next.txt", "John") == 0
  }

  // One for and one against is a tie, however many transcripts each has.
  shelf.sign_off(first)
  expect votes("news/next.txt", "John") == 1

  // A removed transcript still counts, by its last version.
  shelf.save_and_pass("news/3.txt", machine(3))
  shelf.sign_off("news/3.txt")
  shelf.remove("news/3.txt")
  shelf = Shelf.new()
  shelf.pass()
  expect votes("news/next.txt", "John") == 0

  shelf.save_and_pass("news/2.txt", fixed(2))
  expect votes("news/next.txt", "John") == 2
}

test "a signed-off copy is for the fixes that it came with, though they have no vote there" {
  var shelf = with_one_episode()
  shelf.save_and_pass(first, fixed(1))
  shelf.save_and_pass("news/export.srt", Layout.srt.write(fixed(1)))
  shelf.save_and_pass("news/2.txt", machine(2))
  for name in ["news/2.txt", "news/export.srt"] { shelf.sign_off(name) }
  expect votes("news/next.txt", "John") == 1
}

test "a copy or a new name of a save that follows a request isn't taken for a new episode" {
  var shelf = with_one_episode()
  shelf.ask(:sign_off, [first])
  shelf.save(first, fixed(1))
  if each(false, true) {
    shelf.save("news/0.txt", fixed(1))
  } else {
    shelf.ask(:sign_off, [first])
    shelf.rename(first, "news/0.txt")
  }

  shelf.pass()
  expect is_reviewed("news/0.txt")
  shelf.ask(:reopen, ["news/0.txt"])
  for name in [first, "news/0.txt"] { shelf.save(name, machine(1)) }
  shelf.pass()
  expect not is_reviewed(first) and votes("news/next.txt", "John") == 0
}

test "a request for a version without words, which no command makes, is reported as damaged" {
  var shelf = with_one_episode()
  shelf.save(first, "")
  shelf.ask(:sign_off, [first])
  expect shelf.pass() fails error.Error { .. }
}
