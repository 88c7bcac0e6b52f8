// These tests run the real main as a watcher, on a simulated machine.
import io
import server/scenarios { HostProcess, read_file, remove_file, run_command, start_command, wait }
import ./main
import ./newsroom { fix, fixed, john, machine, nothing, regenerated, save, suggested }

fn with_watcher(scene: fn(HostProcess)) {
  scenarios.run(main.main, autostart: false, files: newsroom.files, () => {
    process = start_command("shows --votes 2")
    wait(1s)
    scene(process)
  })
}

test "editors who save at the same time each get a vote" with scenarios {
  with_watcher(_ => {
    fix([1, 2, 3, 1, 1])
    wait(3s)
    expect suggested() == john(3)
  })
}

test "suggestions go as soon as their transcript changes, and come back for the new version"
    with scenarios {
  with_watcher(_ => {
    fix([1, 2])
    wait(3s)
    save("news/next.txt", "Hello, says Jon.")
    wait(100ms)
    expect suggested() is none
    wait(3s)
    expect suggested() == `1:13: "Jon" -> "John" (2 episodes)`
  })
}

test "a save that takes several steps is read once, and holds nobody else up" with scenarios {
  with_watcher(process => {
    save("news/2.txt", fixed(2))
    for size in [0, 9, 15, 21] {
      save("news/1.txt", fixed(1)[..size])
      wait(1s)
    }

    expect process.stderr().contains(`"news/2.txt": edited`)
    save("news/1.txt", fixed(1))
    wait(3s)
    expect suggested() == john(2) and not process.stderr().contains("regenerated")
  })
}

test "a long pass doesn't keep stale suggestions waiting" with scenarios {
  with_watcher(process => {
    for number in 0..200 { save("sport/{number}.txt", machine(number)) }
    wait(2200ms)
    save("news/next.txt", "Goodbye")
    wait(200ms)
    expect suggested() is none and process.stderr().contains("sport/0.txt")
    expect suggested("sport/99.txt") is none

    wait(1m)
    expect suggested() == nothing and suggested("sport/99.txt") == nothing
  })
}

test "a suggestions file that's removed comes back" with scenarios {
  with_watcher(_ => {
    remove_file("shows/news/next.txt.suggestions")
    wait(3s)
    expect suggested() == nothing
  })
}

test "a second copy is refused until a signal stops the first" with scenarios {
  with_watcher(process => {
    expect run_command("shows --once").stderr == "transcript-fixes: another copy is using shows\n"
    process.signal(:term)
    expect process.wait_for_exit(1s) == 143
    expect run_command("shows --once").exit_code == 0
  })
}

type Episode = Int where 0 <= it <= 2
type Step = fix(Episode) | undo(Episode) | rewrap(Episode) | regenerate(Episode) | restart
type Steps = List<Step> where it.size <= 12

// What the spec says about one episode. Each take is a different run of the machine.
data Model { number: Int, take_number: Int = 0, is_fixed: Bool = false, is_wrapped: Bool = false }

fn Model.text(self) -> Text {
  if @take_number == 0 {
    return @wrap(if @is_fixed { fixed(@number) } else { machine(@number) })
  }

  filler = " part{@number}take{@take_number}".repeat(8)
  @wrap("today {if @is_fixed { "John" } else { "Jon" }}{filler}")
}

fn Model.wrap(self, text: Str) -> Text {
  if @is_wrapped { text.replace(" ", "\n") } else { text }
}

test "any run of saves and restarts matches a simple model" (steps: Steps) with scenarios {
  with_watcher(first => {
    var process = first, episodes = List.filled_by(3, at => Model { number: at + 1 })
    for step in steps {
      match step {
        :fix(at) => episodes[at].is_fixed = true
        :undo(at) => episodes[at].is_fixed = false
        :rewrap(at) => episodes[at].is_wrapped = not episodes[at].is_wrapped
        :regenerate(at) => episodes[at] = Model {
          number: at + 1,
          take_number: episodes[at].take_number + 1,
        }
        :restart => {
          process.signal(:kill)
          _ = process.wait_for_exit(1s)
          process = start_command("shows --votes 2")
        }
      }

      for at, episode in episodes { save("news/{at + 1}.txt", episode.text()) }
      wait(3s)

      votes = episodes.count(episode => episode.is_fixed)
      expect suggested() == if votes >= 2 { john(votes) } else { nothing }
      for at, episode in episodes {
        place = if episode.is_wrapped { "2:1" } else { "1:7" }
        offer: Text = if votes >= 2 { "{place}: \"Jon\" -> \"John\" (2 episodes)" } else { nothing }
        expect suggested("news/{at + 1}.txt") == if episode.is_fixed { nothing } else { offer }
        expect read_file("shows/news/{at + 1}.txt") == episode.text()
      }
    }
  })
}

// Each new episode arrives as today.txt, and is fixed there.
type Routine = file_away | archive | resave_filed
type Routines = List<Routine> where it.size <= 5

// Lets saves settle, while a live show's transcript never does.
fn wait_during_live_show() {
  for second in 0..3 {
    save("sport/live.txt", "minute {second}")
    wait(1s)
  }
}

fn of_day(day: Int, name: Str) -> Text { "says {name}" + " on{day}".repeat(8) }

test "a rename is followed just once, though a name is reused" (routines: Routines) with scenarios {
  with_watcher(_ => {
    var filed = List<Int>(), has_archived = false
    for day, routine in routines {
      if routine is not :resave_filed {
        for name in ["Jon", "John"] {
          save("news/today.txt", of_day(day, name))
          wait_during_live_show()
        }

        // A new file with a removed transcript's name counts as its regeneration.
        has_archived = routine is :archive
      }

      match routine {
        :file_away => {
          io.rename("shows/news/today.txt", "shows/news/day{day}.txt")
          filed.push(day)
        }
        :archive => remove_file("shows/news/today.txt")
        :resave_filed => for earlier in filed {
          save("news/day{earlier}.txt", of_day(earlier, "John") + "\n".repeat(day))
        }
      }

      wait_during_live_show()
      votes = filed.size + if has_archived { 1 } else { 0 }
      expect suggested() == if votes >= 2 { john(votes) } else { nothing }
    }
  })
}

test "a copy that's saved just before its original is still its copy" with scenarios {
  with_watcher(_ => {
    fix([2, 3])
    save("news/copy.txt", fixed(1))
    wait(1s)
    fix([1])
    wait(4s)
    expect suggested() == john(3) and suggested("news/copy.txt") == nothing
  })
}

fn ask(verb: Str, episode: Int) {
  expect run_command("shows --votes 2 {verb} shows/news/{episode}.txt").exit_code == 0
}

test "a watcher acts on a sign-off and a reopening at once" with scenarios {
  with_watcher(_ => {
    ask("--sign-off", 1)
    wait(500ms)
    expect suggested("news/1.txt") is none
    ask("--reopen", 1)
    wait(500ms)
    expect suggested("news/1.txt") == nothing
  })
}

test "a sign-off beside a watcher covers what was just saved, and not what comes next"
    with scenarios {
  with_watcher(process => {
    fix([1, 2])
    for episode in [1, 2] { ask("--sign-off", episode) }
    save("news/2.txt", regenerated)
    if each(false, true) {
      process.signal(:kill)
      _ = process.wait_for_exit(1s)
      _ = start_command("shows --votes 2")
    }

    wait(3s)
    expect suggested("news/1.txt") is none and suggested("news/2.txt") == nothing
    fix([2])
    wait(3s)
    expect suggested("news/2.txt") is none and suggested() == john(2)
  })
}

test "commands that run together are all carried out, and keep no watcher from starting"
    with scenarios {
  scenarios.run(main.main, autostart: false, files: newsroom.files, () => {
    has_watcher = each(false, true)
    simulate(only: [], () => {
      commands = [1, 2, 3].map(at => start_command("shows --sign-off shows/news/{at}.txt"))
      watching = if has_watcher { start_command("shows") } else { none }
      for command in commands { expect command.wait_for_exit(1m) == 0 }
      wait(10s)
      expect watching?.exit_code() is none
    })

    expect [1, 2, 3].all(at => suggested("news/{at}.txt") is none) and suggested() == nothing
  })
}

test "a report beside a watcher has each sign-off that was printed, and no half of a save"
    with scenarios {
  scenarios.run(main.main, autostart: false, files: newsroom.files, () => {
    expect run_command("shows --once").exit_code == 0
    fix([1, 2])
    _ = start_command("shows --settle 1h")
    wait(each(100ms, 1s))
    report = "shows --votes 1 --report"
    expect run_command(report).stdout.ends_with(": votes 2, for 0, against 0, offered\n")

    save("news/1.txt", "today")
    ask("--sign-off", 3)
    expect run_command(report).stdout.ends_with(": votes 2, for 0, against 1, withheld\n")
    fix([3])
    ask("--sign-off", 3)
    expect run_command(report).stdout.ends_with(": votes 3, for 1, against 0, offered\n")
  })
}

test "a rename over the same episode in another show is a move, if the watcher saw it"
    with scenarios {
  with_watcher(_ => {
    save("sport/x.txt", machine(1))
    fix([1, 2])
    wait(3s)
    ask("--sign-off", 1)

    // The rename may come as the watcher begins its pass for that request.
    wait(each(0ms, 5ms, 10ms, 20ms, 50ms, 1s))
    io.rename("shows/news/1.txt", "shows/sport/x.txt")
    wait(3s)
    expect suggested() == nothing and suggested("sport/x.txt") is none
  })
}
