// These tests run single passes of the real main on a simulated machine.
import io
import server/scenarios {
  CommandResult, power_loss, read_file, remove_file, run_command, write_file,
}
import ./newsroom {
  fix, fixed, john, machine, move, nothing, pass, printed, regenerated, save, srt_cue, suggested,
  vtt_cue, with_library, with_no_files, with_two_votes,
}
import ./requests

test "a transcript that can't be read has no suggestions, and holds nobody up" with scenarios {
  with_library(() => {
    write_file("shows/news/1.txt", [0xff])
    fix([2, 3])
    expect pass(exit_code: 1).contains("news/1.txt")
    expect suggested("news/1.txt") is none and suggested() == john(2)
  })
}

test "a wrong command line or folder is refused" with scenarios {
  with_library(() => {
    expect run_command("shows --votes 0").exit_code == 2
    expect run_command("x")
      == CommandResult { exit_code: 1, stderr: "transcript-fixes: \"x\": no such file or folder\n" }
  })
}

// The pass changes several files, so it needn't be all or nothing. But the next one has to finish
// it.
test "no vote is lost or doubled by a kill, a power cut or a failing disk" with scenarios {
  with_two_votes(() => {
    move("news/1.txt", "news/final.txt")
    save("news/2.txt", machine(2))
    save("news/3.txt", fixed(3))
    save("news/4.txt", machine(4))
    simulate(() => { _ = run_command("shows --votes 2 --once") })

    _ = pass()
    expect suggested() == john(2) and suggested("news/final.txt") == nothing
    expect suggested("news/2.txt") == `1:7: "Jon" -> "John" (2 episodes)`
    expect read_file("shows/news/final.txt") == fixed(1)
    expect read_file("shows/news/2.txt") == machine(2)
  })
}

test "a move that takes two passes survives a kill, a power cut or a failing disk" with scenarios {
  with_library(() => {
    // The first episode is renamed, and the second is fixed in a working copy.
    save("news/a.txt", machine(4))
    for name in ["b", "c"] { save("news/{name}.txt", machine(5)) }
    _ = pass()
    save("news/a.txt", fixed(4))
    for name in ["c", "b"] { save("news/{name}.txt", fixed(5)) }
    _ = pass()
    save("news/final.txt", fixed(4))
    _ = pass()
    for name in ["a", "c"] { remove_file("shows/news/{name}.txt") }
    simulate(() => { _ = run_command("shows --votes 2 --once") })

    _ = pass()
    expect suggested() == john(2) and suggested("news/final.txt") == nothing
  })
}

test "a conversion survives a kill, a power cut or a failing disk" with scenarios {
  with_two_votes(() => {
    copies: List<(Str, Str)> = [("news/a.srt", srt_cue), ("news/b.vtt", vtt_cue)]
    for (name, cue) in copies { save(name, cue + fixed(1)) }
    remove_file("shows/news/1.txt")
    simulate(() => { _ = run_command("shows --votes 2 --once") })

    for (name, cue) in copies {
      _ = pass()
      expect suggested() == john(2)
      save(name, cue + machine(1))
    }

    _ = pass()
    expect suggested() == nothing
  })
}

test "a command prints each file as it was given, catches up, and can be repeated" with scenarios {
  with_library(() => {
    fix([1, 2])
    for _ in 0..2 {
      expect run_command("shows --votes 2 --sign-off ./shows/news/3.txt shows/sport/../news/1.txt")
        == CommandResult {
          stdout: "signed off ./shows/news/3.txt\nsigned off shows/sport/../news/1.txt\n",
        }

      expect suggested("news/1.txt") is none and suggested("news/3.txt") is none
      expect suggested("news/2.txt") == nothing and suggested() == john(2)
    }

    for _ in 0..2 {
      expect run_command("shows --votes 2 --reopen shows/news/1.txt")
        == CommandResult { stdout: "reopened shows/news/1.txt\n" }
      expect suggested("news/1.txt") == nothing and suggested("news/3.txt") is none
    }
  })
}

test "one file that isn't a transcript with words stops the whole command" with scenarios {
  with_library(() => {
    for name in ["shows2/1.txt", "shows/.old/1.txt", "shows/notes.md", "shows/dir.txt/1.txt"] {
      write_file(name, machine(9))
    }

    write_file("shows/latin-1.txt", [0xff])
    save("empty.vtt", "WEBVTT\n")
    expect run_command("shows --votes 2 --sign-off shows/news/2.txt").exit_code == 0

    verb = each("--sign-off", "--reopen")
    for bad in [
      "2/1.txt", "/.old/1.txt", "/notes.md", "/dir.txt", "/latin-1.txt", "/empty.vtt", "/x.txt",
    ] {
      outcome = run_command("shows --votes 2 {verb} shows/news/1.txt shows{bad} shows/news/2.txt")
      expect outcome.exit_code == 1
        and outcome.stdout == ""
        and outcome.stderr.contains("shows{bad}")
    }

    _ = pass(exit_code: 1)
    expect suggested("news/1.txt") == nothing and suggested("news/2.txt") is none
  })
}

test "a command only logs a file that it skips" with scenarios {
  with_library(() => {
    write_file("shows/news/2.txt", [0xff])
    outcome = run_command("shows --votes 2 --sign-off shows/news/1.txt")
    expect outcome.exit_code == 0 and outcome.stderr.contains("news/2.txt")
  })
}

test "commands don't go together, and only some take files" with scenarios {
  with_library(() => {
    for words in [
      "--sign-off",
      "--reopen",
      "shows/news/1.txt",
      "--once shows/news/1.txt",
      "--sign-off --reopen shows/news/1.txt",
      "--sign-off shows/news/1.txt --once",
      "--report --once",
      "--report shows/news/1.txt",
      "--report --reopen shows/news/1.txt",
    ] {
      expect run_command("shows --votes 2 {words}").exit_code == 2
    }
  })
}

test "a sign-off or reopening that was printed outlasts a kill or a power cut" with scenarios {
  with_library(() => {
    is_reopening = each(false, true)
    names = "shows/news/1.txt shows/news/2.txt"
    fix([1, 2])
    if is_reopening { _ = run_command("shows --votes 2 --sign-off {names}") }
    verb: Str = if is_reopening { "--reopen" } else { "--sign-off" }
    var output = ""
    simulate(() => {
      output = run_command("shows --votes 2 {verb} {names}").stdout
    })

    power_loss()

    _ = pass()
    expect suggested("news/1.txt") == suggested("news/2.txt") and suggested() == john(2)
    if not output.is_empty() { expect (suggested("news/1.txt") is none) != is_reopening }
  })
}

test "the report has a show whose transcripts have all gone" with scenarios {
  with_two_votes(() => {
    for name in ["1", "2", "3", "next"] { remove_file("shows/news/{name}.txt") }
    expect run_command("shows --votes 2 --report").stdout
      == "news: \"jon\" -> \"John\": votes 2, for 0, against 0, offered\n"
  })
}

// The news episodes that have a suggestions file, each with the places that it lists.
fn places() -> Text {
  found = ["1.txt", "2.txt", "3.txt", "4.txt", "5.txt", "export.srt"].filter_map(name => {
    lines = (try suggested("news/{name}")).lines().map(line => copy line.cut(' ').0)
    "{name} [{lines.filter(line => line != "#").join(" ")}]"
  })

  found.join(", ")
}

test "a season is edited, signed off, regenerated and reopened" with scenarios {
  with_no_files(() => {
    save(
      "news/1.txt",
      "They run cooper netties on there own, and there is a team there for it all week.\n",
    )
    save(
      "news/2.txt",
      "We like cooper netties and there team, but cooper netties is not there yet for us.\n",
    )
    save(
      "news/3.txt",
      "I hear there is a new version out this week, with a lot of small changes.\n",
    )
    save(
      "news/4.txt",
      "Last week cooper netties was down, and there was nothing that we could do about it.\n",
    )
    save(
      "news/5.txt",
      "We went over they're to see the new studio on Monday with the whole team.\n",
    )
    save("x.txt", "Today we have shivon with us to talk about the news.\n")
    save("y.txt", "Thanks to shivon for all of her help with this one.\n")
    expect run_command("shows --votes 2 --report") == printed([])

    save(
      "news/1.txt",
      "They run Kubernetes on their own, and there is a team there for it all week.\n",
    )
    save(
      "news/2.txt",
      "We like Kubernetes and their team, but cooper netties is not there yet for us.\n",
    )
    save("news/5.txt", "We went over there to see the new studio on Monday with the whole team.\n")
    save("x.txt", "Today we have Siobhan with us to talk about the news.\n")
    save("y.txt", "Thanks to Siobhan for all of her help with this one.\n")
    expect run_command("shows --votes 2 --report") == printed([
      `.: "shivon" -> "Siobhan": votes 2, for 0, against 0, offered`,
      `news: "cooper netties" -> "Kubernetes": votes 2, for 0, against 0, offered`,
      `news: "there" -> "their": votes 2, for 0, against 0, offered`,
    ])
    expect places()
      == "1.txt [1:39: 1:55:], 2.txt [1:40: 1:62:], 3.txt [1:8:], 4.txt [1:11: 1:40:], 5.txt []"

    expect run_command(
      "shows --votes 2 --sign-off shows/news/3.txt shows/news/1.txt shows/news/2.txt"
    )
      == printed([
        `signed off shows/news/3.txt`,
        `signed off shows/news/1.txt`,
        `signed off shows/news/2.txt`,
      ])

    expect run_command("shows --votes 2 --report") == printed([
      `.: "shivon" -> "Siobhan": votes 2, for 0, against 0, offered`,
      `news: "cooper netties" -> "Kubernetes": votes 2, for 2, against 0, offered`,
      `news: "there" -> "their": votes 2, for 1, against 2, withheld`,
    ])
    expect places() == "4.txt [1:11:], 5.txt []"

    refused = run_command("shows --votes 2 --sign-off shows/news/4.txt shows/news/missing.txt")
    expect refused.exit_code == 1
      and refused.stdout == ""
      and refused.stderr.contains("missing.txt")
    expect places() == "4.txt [1:11:], 5.txt []"

    save("news/3.txt", "Something quite different came from the second run, and there it stays.\n")
    save(
      "news/1.txt",
      "They run Kubernetes on their own,\nand there is a team there for it all week.\n",
    )
    save(
      "news/export.srt",
      "1\n00:00:01,000 --> 00:00:05,000\nThey run Kubernetes on their own, and there is a team there for it all week.\n",
    )
    expect run_command("shows --votes 2 --report") == printed([
      `.: "shivon" -> "Siobhan": votes 2, for 0, against 0, offered`,
      `news: "cooper netties" -> "Kubernetes": votes 2, for 2, against 0, offered`,
      `news: "there" -> "their": votes 2, for 1, against 1, offered`,
    ])
    expect places() == "3.txt [1:57:], 4.txt [1:11: 1:40:], 5.txt []"

    expect run_command("shows --votes 2 --reopen shows/news/export.srt")
      == printed([`reopened shows/news/export.srt`])

    expect run_command("shows --votes 2 --report") == printed([
      `.: "shivon" -> "Siobhan": votes 2, for 0, against 0, offered`,
      `news: "cooper netties" -> "Kubernetes": votes 2, for 1, against 0, offered`,
      `news: "there" -> "their": votes 2, for 1, against 0, offered`,
    ])
    expect places()
      == "1.txt [2:5: 2:21:], 3.txt [1:57:], 4.txt [1:11: 1:40:], 5.txt [], export.srt [3:39: 3:55:]"
  })
}

test "requests and a handover that a pass has in hand survive a kill, a power cut or a failing disk"
    with scenarios {
  with_library(() => {
    expect run_command("shows --votes 2 --sign-off shows/news/3.txt").exit_code == 0
    remove_file("shows/news/3.txt")
    save("news/final.srt", srt_cue + machine(3))

    // Commands have left these beside a watcher, and a machine has since written over one.
    fix([1, 2])
    folder = io.Folder.open_to_edit("shows")
    for (action, episode) in [(requests.Action.sign_off, 1), (:sign_off, 2), (:reopen, 2)] {
      versions = Map.of_pairs([("news/{episode}.txt", Frozen.of(fixed(episode)))])
      requests.add(folder, requests.Request { action, versions })
    }

    save("news/1.txt", regenerated)
    simulate(() => { _ = run_command("shows --votes 2 --once") })

    _ = pass()
    expect suggested("news/1.txt") == nothing and suggested("news/2.txt") == nothing
    expect suggested("news/final.srt") is none
    fix([1])
    expect run_command("shows --votes 2 --report")
      == printed([`news: "jon" -> "John": votes 2, for 1, against 1, offered`])
  })
}
