// These tests leave requests for a pass, with saves before and after them that it hasn't yet read.
import system { FakeDisk, FakeLog }
import ./shelf { Shelf, is_reviewed, votes }
import ./shows { fixed, machine, regenerated }

with Fs, Disk, FileInfo, FileControl = FakeDisk.new(), Log = FakeLog.new()

const first = "news/1.txt"

fn with_one_episode() -> Shelf {
  var shelf = Shelf.new()
  shelf.save("news/next.txt", "Hi Jon")
  shelf.save(first, machine(1))
  shelf.pass()
  shelf
}

test "a sign-off is for the version that was on the disk, settled or not" {
  var shelf = with_one_episode()
  shelf.save(first, each(fixed(1), copy regenerated))
  shelf.ask(:sign_off, [first])
  shelf.pass(unsettled: [first])
  shelf.pass()
  expect is_reviewed(first)
}

test "a sign-off doesn't cover the machine's text that comes before the next pass" {
  var shelf = with_one_episode()
  shelf.ask(:sign_off, [first])
  shelf.save(first, each(copy regenerated, machine(1) + " and more"))
  if each(false, true) { shelf = Shelf.new() }
  shelf.pass()
  expect not is_reviewed(first)
}

test "requests are carried out in order, each for its own version" {
  var shelf = with_one_episode()
  shelf.save(first, fixed(1))
  for _ in 0..5 {
    shelf.ask(:reopen, [first])
    shelf.ask(:sign_off, [first])
  }

  shelf.save(first, regenerated)
  is_reopened = each(false, true)
  if is_reopened { shelf.ask(:reopen, [first]) }
  shelf.pass()
  expect not is_reviewed(first)

  shelf.save(first, fixed(1))
  shelf.pass()
  expect is_reviewed(first) != is_reopened and votes("news/next.txt", "John") == 1
}

test "a sign-off follows a rename that comes before the next pass, on either side of it" {
  var shelf = with_one_episode()
  shelf.save(first, fixed(1))
  if each(false, true) {
    shelf.pass()
    shelf.rename(first, "news/0.txt")
    shelf.ask(:sign_off, ["news/0.txt"])
    shelf.rename("news/0.txt", "sport/1.txt")
  } else {
    shelf.ask(:sign_off, [first])
    shelf.rename(first, "sport/1.txt")
  }

  shelf.save("sport/next.txt", "Jon scores")
  shelf.pass()
  expect is_reviewed("sport/1.txt")
  expect votes("sport/next.txt", "John") == 1 and votes("news/next.txt", "John") == 0
}

test "a reopening under a new name ends the sign-off that was asked for under the old" {
  var shelf = with_one_episode()
  shelf.ask(:sign_off, [first])
  shelf.rename(first, "news/0.txt")
  shelf.ask(:reopen, ["news/0.txt"])
  shelf.pass()
  expect not is_reviewed("news/0.txt")
}

test "signing off a copy of an unsettled save leaves them one episode" {
  var shelf = with_one_episode()
  for name in [first, "news/copy.txt"] { shelf.save(name, fixed(1)) }
  shelf.ask(:sign_off, ["news/copy.txt"])
  shelf.pass(unsettled: [first, "news/copy.txt"])
  shelf.pass()
  expect is_reviewed(first) and is_reviewed("news/copy.txt")
  expect votes("news/next.txt", "John") == 1
}

test "signing off a save leaves it one episode with an unsettled backup of the one before" {
  var shelf = with_one_episode()
  shelf.save(first, fixed(1))
  shelf.pass()
  shelf.save("news/backup.txt", fixed(1))
  shelf.save(first, fixed(1).replace("cooper netties", "Kubernetes"))
  shelf.ask(:sign_off, [first])
  shelf.pass(unsettled: [first, "news/backup.txt"])
  shelf.pass()
  expect is_reviewed("news/backup.txt")
}

test "a sign-off doesn't hurry half a save" {
  var shelf = with_one_episode()
  shelf.save(first, fixed(1))
  shelf.pass()
  shelf.save(first, "today")
  shelf.save("news/2.txt", machine(2))
  shelf.ask(:sign_off, ["news/2.txt"])
  shelf.pass(unsettled: [first, "news/2.txt"])
  expect votes("news/next.txt", "John") == 1
}
