// Signing off, reopening and the report.
import server/scenarios { CommandResult, remove_file, run_command, write_file }
import /src/newsroom {
  fix, john, machine, nothing, pass, printed, save, suggested, with_library, with_no_files,
  with_two_votes,
}

// The news episodes that have a suggestions file, each with the places that it lists.
fn places() -> Text {
  found = ["1.txt", "2.txt", "3.txt", "4.txt", "5.txt", "export.srt"].filter_map(name => {
    lines = (try suggested("news/{name}")).lines().map(line => copy line.cut(' ').0)
    "{name} [{lines.filter(line => line != "#").join(" ")}]"
  })

  found.join(", ")
}

test "a command prints each file as it was given, catches up, and can be repeated" with scenarios {
  with_library(() => {
    fix([1, 2])
    for _ in 0..2 {
      expect run_command("shows --votes 2 --sign-off ./shows/news/3.txt shows/sport/../news/1.txt")
        == CommandResult {
          stdout: "signed off ./shows/news/3.txt\nsigned off shows/sport/../news/1.txt\n",
        }

      expect suggested("news/1.txt") is none and suggested("news/3.txt") is none
      expect suggested("news/2.txt") == nothing and suggested() == john(2)
    }

    for _ in 0..2 {
      expect run_command("shows --votes 2 --reopen shows/news/1.txt")
        == CommandResult { stdout: "reopened shows/news/1.txt\n" }
      expect suggested("news/1.txt") == nothing and suggested("news/3.txt") is none
    }
  })
}

test "one file that isn't a transcript with words stops the whole command" with scenarios {
  with_library(() => {
    for name in ["shows2/1.txt", "shows/.old/1.txt", "shows/notes.md", "shows/dir.txt/1.txt"] {
      write_file(name, machine(9))
    }

    write_file("shows/latin-1.txt", [0xff])
    save("empty.vtt", "WEBVTT\n")
    expect run_command("shows --votes 2 --sign-off shows/news/2.txt").exit_code == 0

    verb = each("--sign-off", "--reopen")
    for bad in [
      "2/1.txt", "/.old/1.txt", "/notes.md", "/dir.txt", "/latin-1.txt", "/empty.vtt", "/x.txt",
    ] {
      outcome = run_command("shows --votes 2 {verb} shows/news/1.txt shows{bad} shows/news/2.txt")
      expect outcome.exit_code == 1
        and outcome.stdout == ""
        and outcome.stderr.contains("shows{bad}")
    }

    _ = pass(exit_code: 1)
    expect suggested("news/1.txt") == nothing and suggested("news/2.txt") is none
  })
}

test "the report has a show whose transcripts have all gone" with scenarios {
  with_two_votes(() => {
    for name in ["1", "2", "3", "next"] { remove_file("shows/news/{name}.txt") }
    expect run_command("shows --votes 2 --report").stdout
      == "news: \"jon\" -> \"John\": votes 2, for 0, against 0, offered\n"
  })
}

test "a season is edited, signed off, regenerated and reopened" with scenarios {
  with_no_files(() => {
    save(
      "news/1.txt",
      "They run cooper netties on there own, and there is a team there for it all week.\n",
    )
    save(
      "news/2.txt",
      "We like cooper netties and there team, but cooper netties is not there yet for us.\n",
    )
    save(
      "news/3.txt",
      "I hear there is a new version out this week, with a lot of small changes.\n",
    )
    save(
      "news/4.txt",
      "Last week cooper netties was down, and there was nothing that we could do about it.\n",
    )
    save(
      "news/5.txt",
      "We went over they're to see the new studio on Monday with the whole team.\n",
    )
    save("x.txt", "Today we have shivon with us to talk about the news.\n")
    save("y.txt", "Thanks to shivon for all of her help with this one.\n")
    expect run_command("shows --votes 2 --report") == printed([])

    save(
      "news/1.txt",
      "They run Kubernetes on their own, and there is a team there for it all week.\n",
    )
    save(
      "news/2.txt",
      "We like Kubernetes and their team, but cooper netties is not there yet for us.\n",
    )
    save("news/5.txt", "We went over there to see the new studio on Monday with the whole team.\n")
    save("x.txt", "Today we have Siobhan with us to talk about the news.\n")
    save("y.txt", "Thanks to Siobhan for all of her help with this one.\n")
    expect run_command("shows --votes 2 --report") == printed([
      `.: "shivon" -> "Siobhan": votes 2, for 0, against 0, offered`,
      `news: "cooper netties" -> "Kubernetes": votes 2, for 0, against 0, offered`,
      `news: "there" -> "their": votes 2, for 0, against 0, offered`,
    ])
    expect places()
      == "1.txt [1:39: 1:55:], 2.txt [1:40: 1:62:], 3.txt [1:8:], 4.txt [1:11: 1:40:], 5.txt []"

    expect run_command(
      "shows --votes 2 --sign-off shows/news/3.txt shows/news/1.txt shows/news/2.txt"
    )
      == printed([
        `signed off shows/news/3.txt`,
        `signed off shows/news/1.txt`,
        `signed off shows/news/2.txt`,
      ])

    expect run_command("shows --votes 2 --report") == printed([
      `.: "shivon" -> "Siobhan": votes 2, for 0, against 0, offered`,
      `news: "cooper netties" -> "Kubernetes": votes 2, for 2, against 0, offered`,
      `news: "there" -> "their": votes 2, for 1, against 2, withheld`,
    ])
    expect places() == "4.txt [1:11:], 5.txt []"

    refused = run_command("shows --votes 2 --sign-off shows/news/4.txt shows/news/missing.txt")
    expect refused.exit_code == 1
      and refused.stdout == ""
      and refused.stderr.contains("missing.txt")
    expect places() == "4.txt [1:11:], 5.txt []"

    save("news/3.txt", "Something quite different came from the second run, and there it stays.\n")
    save(
      "news/1.txt",
      "They run Kubernetes on their own,\nand there is a team there for it all week.\n",
    )
    save(
      "news/export.srt",
      "1\n00:00:01,000 --> 00:00:05,000\nThey run Kubernetes on their own, and there is a team there for it all week.\n",
    )
    expect run_command("shows --votes 2 --report") == printed([
      `.: "shivon" -> "Siobhan": votes 2, for 0, against 0, offered`,
      `news: "cooper netties" -> "Kubernetes": votes 2, for 2, against 0, offered`,
      `news: "there" -> "their": votes 2, for 1, against 1, offered`,
    ])
    expect places() == "3.txt [1:57:], 4.txt [1:11: 1:40:], 5.txt []"

    expect run_command("shows --votes 2 --reopen shows/news/export.srt")
      == printed([`reopened shows/news/export.srt`])

    expect run_command("shows --votes 2 --report") == printed([
      `.: "shivon" -> "Siobhan": votes 2, for 0, against 0, offered`,
      `news: "cooper netties" -> "Kubernetes": votes 2, for 1, against 0, offered`,
      `news: "there" -> "their": votes 2, for 1, against 0, offered`,
    ])
    expect places()
      == "1.txt [2:5: 2:21:], 3.txt [1:57:], 4.txt [1:11: 1:40:], 5.txt [], export.srt [3:39: 3:55:]"
  })
}
