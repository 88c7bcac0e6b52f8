// These tests take a pass one step at a time, so that a save can fall between any two steps.
import codec
import sha256
import system { FakeDisk, FakeLog }
import ./newsroom { fixed, machine }
import ./shelf { Shelf, folder, suggestions_of }

with Fs, Disk, FileInfo, FileControl = FakeDisk.new(), Log = FakeLog.new()

const transcripts: List<Text> = ["news/1.txt", "news/2.txt", "news/3.txt"]

fn with_three_episodes() -> Shelf {
  var shelf = Shelf.new()
  for at, name in transcripts { shelf.save(name, machine(at + 1)) }
  shelf.pass()
  shelf
}

fn has_stale_suggestions(name: Str) -> Bool {
  text = suggestions_of(name) else return false
  not text.lines()[0].ends_with(codec.hex(sha256.sha256(folder().read(name))))
}

type Episode = Int where 0 <= it <= 2
type Action = save(Episode, is_fixed: Bool) | step | restart | lose_events
type Actions = List<Action> where it.size <= 35

test "no suggestions outlast the news of a save, and a pass puts them right" (actions: Actions) {
  var shelf = with_three_episodes(), is_fixed = [false; 3]
  for number, action in actions {
    match action {
      :save(at, has_fix) => {
        is_fixed[at] = has_fix
        shelf.save(
          transcripts[at],
          "\n".repeat(number) + if has_fix { fixed(at + 1) } else { machine(at + 1) },
        )
      }
      :step => if shelf.library.is_in_pass() {
        shelf.library.step()
      } else {
        shelf.library.begin_pass()
      }
      :restart => shelf = Shelf.new()
      :lose_events => shelf.library.expect_any_change()
    }

    expect not transcripts.any(name => has_stale_suggestions(name))
  }

  shelf.finish_pass()
  shelf.pass()
  votes = is_fixed.count(it => it)
  ending = if votes == 0 { "none yet.\n" } else { "\"John\" ({votes.with_noun("episode")})\n" }
  for at, name in transcripts {
    expect not has_stale_suggestions(name)
    expected: Str = if is_fixed[at] { "none yet.\n" } else { ending }
    expect suggestions_of(name)?.ends_with(expected) == true
  }
}

test "a save that has no event isn't read until the next pass, wherever it falls in this one" {
  var shelf = with_three_episodes()
  folder().save("news/1.txt", fixed(1))
  folder().save("news/3.txt", "\n" + machine(3))
  shelf.library.begin_pass()
  for _ in 0..each(0..=7) { shelf.library.step() }

  // That's before the pass has written the suggestions for news/3.txt, which is its last step.
  folder().save("news/3.txt", "today Joan tells us how they run cooper netties at work")
  shelf.finish_pass()
  expect shelf.library.has_problems() and suggestions_of("news/3.txt") is none

  shelf.pass()
  expect suggestions_of("news/2.txt")?.lines().size == 3
}

test "suggestions that can't be saved are removed, so that an undone correction isn't offered" {
  var shelf = with_three_episodes()
  folder().save("news/1.txt", fixed(1))
  shelf.pass()

  folder().save("news/1.txt", machine(1))
  shelf.library.begin_pass()
  shelf.library.step()
  Fs.max_file_size = 0  // A full disk would have room again after the first removal.
  shelf.finish_pass()
  expect shelf.library.has_problems() and transcripts.all(name => suggestions_of(name) is none)
}
