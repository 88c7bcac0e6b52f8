// Runs that meet a file that they can't read, a kill, a power cut or a failing disk.
import io
import server/scenarios { power_loss, read_file, remove_file, run_command, write_file }
import /src/newsroom {
  fix, fixed, john, machine, move, nothing, pass, printed, regenerated, save, srt_cue, suggested,
  vtt_cue, with_library, with_two_votes,
}
import /src/requests

test "a transcript that can't be read has no suggestions, and holds nobody up" with scenarios {
  with_library(() => {
    write_file("shows/news/1.txt", [0xff])
    fix([2, 3])
    expect pass(exit_code: 1).contains("news/1.txt")
    expect suggested("news/1.txt") is none and suggested() == john(2)
  })
}

test "a command only logs a file that it skips" with scenarios {
  with_library(() => {
    write_file("shows/news/2.txt", [0xff])
    outcome = run_command("shows --votes 2 --sign-off shows/news/1.txt")
    expect outcome.exit_code == 0 and outcome.stderr.contains("news/2.txt")
  })
}

// The pass changes several files, so it needn't be all or nothing. But the next one has to finish
// it.
test "no vote is lost or doubled by a kill, a power cut or a failing disk" with scenarios {
  with_two_votes(() => {
    move("news/1.txt", "news/final.txt")
    save("news/2.txt", machine(2))
    save("news/3.txt", fixed(3))
    save("news/4.txt", machine(4))
    simulate(() => { _ = run_command("shows --votes 2 --once") })

    _ = pass()
    expect suggested() == john(2) and suggested("news/final.txt") == nothing
    expect suggested("news/2.txt") == `1:7: "Jon" -> "John" (2 episodes)`
    expect read_file("shows/news/final.txt") == fixed(1)
    expect read_file("shows/news/2.txt") == machine(2)
  })
}

test "a move that takes two passes survives a kill, a power cut or a failing disk" with scenarios {
  with_library(() => {
    // The first episode is renamed, and the second is fixed in a working copy.
    save("news/a.txt", machine(4))
    for name in ["b", "c"] { save("news/{name}.txt", machine(5)) }
    _ = pass()
    save("news/a.txt", fixed(4))
    for name in ["c", "b"] { save("news/{name}.txt", fixed(5)) }
    _ = pass()
    save("news/final.txt", fixed(4))
    _ = pass()
    for name in ["a", "c"] { remove_file("shows/news/{name}.txt") }
    simulate(() => { _ = run_command("shows --votes 2 --once") })

    _ = pass()
    expect suggested() == john(2) and suggested("news/final.txt") == nothing
  })
}

test "a conversion survives a kill, a power cut or a failing disk" with scenarios {
  with_two_votes(() => {
    copies: List<(Str, Str)> = [("news/a.srt", srt_cue), ("news/b.vtt", vtt_cue)]
    for (name, cue) in copies { save(name, cue + fixed(1)) }
    remove_file("shows/news/1.txt")
    simulate(() => { _ = run_command("shows --votes 2 --once") })

    for (name, cue) in copies {
      _ = pass()
      expect suggested() == john(2)
      save(name, cue + machine(1))
    }

    _ = pass()
    expect suggested() == nothing
  })
}

test "a sign-off or reopening that was printed outlasts a kill or a power cut" with scenarios {
  with_library(() => {
    is_reopening = each(false, true)
    names = "shows/news/1.txt shows/news/2.txt"
    fix([1, 2])
    if is_reopening { _ = run_command("shows --votes 2 --sign-off {names}") }
    verb: Str = if is_reopening { "--reopen" } else { "--sign-off" }
    var output = ""
    simulate(() => {
      output = run_command("shows --votes 2 {verb} {names}").stdout
    })

    power_loss()

    _ = pass()
    expect suggested("news/1.txt") == suggested("news/2.txt") and suggested() == john(2)
    if not output.is_empty() { expect (suggested("news/1.txt") is none) != is_reopening }
  })
}

test "requests and a handover that a pass has in hand survive a kill, a power cut or a failing disk"
    with scenarios {
  with_library(() => {
    expect run_command("shows --votes 2 --sign-off shows/news/3.txt").exit_code == 0
    remove_file("shows/news/3.txt")
    save("news/final.srt", srt_cue + machine(3))

    // Commands have left these beside a watcher, and a machine has since written over one.
    fix([1, 2])
    folder = io.Folder.open_to_edit("shows")
    for (action, episode) in [(requests.Action.sign_off, 1), (:sign_off, 2), (:reopen, 2)] {
      versions = Map.of_pairs([("news/{episode}.txt", Frozen.of(fixed(episode)))])
      requests.add(folder, requests.Request { action, versions })
    }

    save("news/1.txt", regenerated)
    simulate(() => { _ = run_command("shows --votes 2 --once") })

    _ = pass()
    expect suggested("news/1.txt") == nothing and suggested("news/2.txt") == nothing
    expect suggested("news/final.srt") is none
    fix([1])
    expect run_command("shows --votes 2 --report")
      == printed([`news: "jon" -> "John": votes 2, for 1, against 1, offered`])
  })
}
