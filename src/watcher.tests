// These tests run the real main as a watcher, on a simulated machine.
import server/scenarios { HostProcess, read_file, remove_file, run_command, start_command, wait }
import ./main
import ./shows { fixed, john, machine, nothing, save, suggested }

fn with_watcher(scene: fn(HostProcess)) {
  scenarios.run(main.main, autostart: false, files: shows.files, () => {
    process = start_command("shows --votes 2")
    wait(1s)
    scene(process)
  })
}

test "editors who save at the same time each get a vote" with scenarios {
  with_watcher(_ => {
    for name in ["1", "2", "3", "1", "1"] { save("news/{name}.txt", fixed) }
    wait(3s)
    expect suggested() == john(3)
  })
}

test "suggestions go as soon as their transcript changes, and come back for the new version"
    with scenarios {
  with_watcher(_ => {
    for name in ["1", "2"] { save("news/{name}.txt", fixed) }
    wait(3s)
    save("news/next.txt", "Hello, says Jon.")
    wait(100ms)
    expect suggested() is none
    wait(3s)
    expect suggested() == `1:13: "Jon" -> "John" (2 episodes)`
  })
}

test "a save that takes several steps is read once, and holds nobody else up" with scenarios {
  with_watcher(process => {
    save("news/2.txt", fixed)
    for size in [0, 9, 15, 21] {
      save("news/1.txt", fixed[..size])
      wait(1s)
    }

    expect process.stderr().contains(`"news/2.txt": edited`)
    save("news/1.txt", fixed)
    wait(3s)
    expect suggested() == john(2) and not process.stderr().contains("regenerated")
  })
}

test "a suggestions file that's removed comes back" with scenarios {
  with_watcher(_ => {
    remove_file("shows/news/next.txt.suggestions")
    wait(3s)
    expect suggested() == nothing
  })
}

test "a second copy is refused until a signal stops the first" with scenarios {
  with_watcher(process => {
    expect run_command("shows --once").stderr == "transcript-fixes: another copy is using shows\n"
    process.signal(:term)
    expect process.wait_for_exit(1s) == 143
    expect run_command("shows --once").exit_code == 0
  })
}
