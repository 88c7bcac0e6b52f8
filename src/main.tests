// These tests run single passes of the real main on a simulated machine.
import io
import server/scenarios {
  CommandResult, power_loss, read_file, remove_file, run_command, write_file,
}
import ./newsroom {
  corrected, fix, fixed, heard, john, machine, move, nothing, pass, printed, regenerated, save,
  srt_cue, suggested, vtt_cue, with_library, with_no_files, with_two_votes,
}
import ./requests
import ./shelf { votes }

test "an episode's formats share one vote" with scenarios {
  with_library(() => {
    for text in [machine(1), fixed(1)] {
      save("news/1.srt", "1\n0:01 --> 0:02\n{text}")
      _ = pass()
    }

    expect suggested("news/1.txt") == nothing
    save("news/1.txt", fixed(1))
    _ = pass()
    expect suggested() == nothing
  })
}

test "a renamed transcript keeps its one vote, and can still take it back" with scenarios {
  with_two_votes(() => {
    move("news/1.txt", "news/final.txt")
    expect pass() == "\"news/final.txt\": moved from news/1.txt\n"
    expect suggested() == john(2) and suggested("news/final.txt") == nothing

    save("news/final.txt", machine(1))
    _ = pass()
    expect suggested() == nothing
  })
}

test "a transcript that moves to another show takes its vote along" with scenarios {
  with_two_votes(() => {
    move("news/1.txt", "sport/1.txt")
    _ = pass()
    expect suggested() == nothing
  })
}

test "a working copy that's moved over its original doesn't vote twice" with scenarios {
  with_library(() => {
    for text in [machine(1), fixed(1)] {
      save("news/copy.txt", text)
      _ = pass()
    }

    move("news/copy.txt", "news/1.txt")
    _ = pass()
    expect suggested() == nothing and suggested("news/1.txt") == nothing
  })
}

test "a working copy's vote doesn't come back with a later copy or a rename" with scenarios {
  with_library(() => {
    // A file that can never be read mustn't keep the working copy's history around.
    exit_code = each(0, 1)
    if exit_code == 1 { write_file("shows/sport/latin-1.txt", [0xff]) }
    for text in [machine(1), fixed(1)] {
      save("news/0-copy.txt", text)
      _ = pass(exit_code: exit_code)
    }

    move("news/0-copy.txt", "news/1.txt")
    _ = pass(exit_code: exit_code)

    name = each("news/0-copy.txt", "news/backup.txt")
    if each(false, true) { move("news/1.txt", name) } else { save(name, fixed(1)) }
    _ = pass(exit_code: exit_code)
    expect suggested() == nothing
  })
}

test "a transcript that can't be read has no suggestions, and holds nobody up" with scenarios {
  with_library(() => {
    write_file("shows/news/1.txt", [0xff])
    fix([2, 3])
    expect pass(exit_code: 1).contains("news/1.txt")
    expect suggested("news/1.txt") is none and suggested() == john(2)
  })
}

test "a wrong command line or folder is refused" with scenarios {
  with_library(() => {
    expect run_command("shows --votes 0").exit_code == 2
    expect run_command("x")
      == CommandResult { exit_code: 1, stderr: "transcript-fixes: \"x\": no such file or folder\n" }
  })
}

// The pass changes several files, so it needn't be all or nothing. But the next one has to finish
// it.
test "no vote is lost or doubled by a kill, a power cut or a failing disk" with scenarios {
  with_two_votes(() => {
    move("news/1.txt", "news/final.txt")
    save("news/2.txt", machine(2))
    save("news/3.txt", fixed(3))
    save("news/4.txt", machine(4))
    simulate(() => { _ = run_command("shows --votes 2 --once") })

    _ = pass()
    expect suggested() == john(2) and suggested("news/final.txt") == nothing
    expect suggested("news/2.txt") == `1:7: "Jon" -> "John" (2 episodes)`
    expect read_file("shows/news/final.txt") == fixed(1)
    expect read_file("shows/news/2.txt") == machine(2)
  })
}

test "a move that takes two passes survives a kill, a power cut or a failing disk" with scenarios {
  with_library(() => {
    // The first episode is renamed, and the second is fixed in a working copy.
    save("news/a.txt", machine(4))
    for name in ["b", "c"] { save("news/{name}.txt", machine(5)) }
    _ = pass()
    save("news/a.txt", fixed(4))
    for name in ["c", "b"] { save("news/{name}.txt", fixed(5)) }
    _ = pass()
    save("news/final.txt", fixed(4))
    _ = pass()
    for name in ["a", "c"] { remove_file("shows/news/{name}.txt") }
    simulate(() => { _ = run_command("shows --votes 2 --once") })

    _ = pass()
    expect suggested() == john(2) and suggested("news/final.txt") == nothing
  })
}

type Number = Int where 0 <= it <= 2

type Chore =
  | toggle_name(Number)
  | toggle_phrase(Number)
  | toggle_name_in_copy(Number)
  | retime(Number)
  | regenerate(Number)
  | rename(Number, to_sport: Bool)
  | back_up(Number)

type Chores = List<Chore> where it.size <= 10

// What the spec says about one real episode, whatever its file is called.
data Episode {
  number: Int,
  name: Text,
  run: Int = 0,
  has_name: Bool = false,
  has_phrase: Bool = false,
  shift: Int = 0,
}

fn Episode.text(self) -> Text {
  name: Str = if @has_name { "John" } else { "Jon" }
  phrase: Str = if @has_phrase { "Kubernetes" } else { "cooper netties" }
  speech = "so {name} runs {phrase} on" + " part{@number}run{@run}".repeat(8)
  wrapped = speech.replace(" ", if @shift % 2 == 0 { " " } else { "\n" })
  "1\n00:00:{@shift},000 --> 00:01:{@shift},000\n{wrapped}\n"
}

fn expect_votes(episodes: [Episode]) {
  _ = pass(votes: 1)
  for show in ["news", "sport"] {
    own = episodes.filter(episode => episode.name.starts_with(show))
    expect votes("{show}/next.txt", "John") == own.count(episode => episode.has_name)
    expect votes("{show}/next.txt", "Kubernetes") == own.count(episode => episode.has_phrase)
  }

  for episode in episodes {
    lines = suggested(episode.name) else panic("nothing is signed off")
    show = episode.name.cut('/').0
    expect lines.contains("John") == (not episode.has_name and votes("{show}/next.txt", "John") > 0)
    expect lines.contains("Kubernetes")
      == (not episode.has_phrase and votes("{show}/next.txt", "Kubernetes") > 0)
    expect read_file("shows/{episode.name}") == episode.text()
  }
}

fn try_chores(chores: [Chore]) {
  with_no_files(() => {
    for show in ["news", "sport"] { save("{show}/next.txt", "Jon on cooper netties in {show}") }
    var episodes = List.filled_by(3, number => Episode { number, name: "news/{number}.srt" })
    for episode in episodes { save(episode.name, episode.text()) }
    expect_votes(episodes)

    for step, chore in chores {
      do_chore(chore, step, edit episodes)
      for episode in episodes { save(episode.name, episode.text()) }
      expect_votes(episodes)
    }
  })
}

fn do_chore(chore: Chore, step: Int, edit episodes: List<Episode>) {
  match chore {
    :toggle_name(at) => episodes[at].has_name = not episodes[at].has_name
    :toggle_phrase(at) => episodes[at].has_phrase = not episodes[at].has_phrase
    :retime(at) => episodes[at].shift += 1
    :regenerate(at) => episodes[at] = Episode { number: at, name: episodes[at].name, run: step + 1 }
    :toggle_name_in_copy(at) => {
      working = "{episodes[at].name.cut('/').0}/copy.srt"
      save(working, episodes[at].text())
      _ = pass()
      episodes[at].has_name = not episodes[at].has_name
      save(working, episodes[at].text())
      _ = pass()
      move(working, episodes[at].name)
    }
    :rename(at, to_sport) => {
      name = "{if to_sport { "sport" } else { "news" }}/renamed{step}.srt"
      move(replace(edit episodes[at].name, name), name)
    }
    :back_up(at) => {
      save("news/backup{step}.srt", episodes[at].text())
      expect_votes(episodes)
      remove_file("shows/news/backup{step}.srt")
    }
  }
}

test "each real episode has one vote, through renames, copies and retiming" (chores: Chores)
    with scenarios {
  try_chores(chores)
}

test "a renamed transcript doesn't take a removed backup's history for its own" with scenarios {
  // The other backups make this one's history the tenth, so that its file is listed early.
  others = List.filled_by(8, at => if at % 2 == 0 { Chore.retime(0) } else { :back_up(0) })
  try_chores(others + [:toggle_name(2), :back_up(2), :rename(2, false), :toggle_name(2)])
}

test "a fix in a transcript and in its copy has one vote" with scenarios {
  with_no_files(() => {
    copies: List<Str> = ["news/1.txt", "news/1 (copy).txt"]
    for name in copies { save(name, heard) }
    save("news/raw.srt", srt_cue + heard)
    save("news/2.txt", "Is cooper netties any good?\n")
    save("news/3.txt", "Last week cooper netties went down for a whole day.\n")
    expect pass().contains("new")

    for name in copies { save(name, corrected) }
    save("news/3.txt", "Last week Kubernetes went down for a whole day.\n")
    expect pass().contains("edited")
    expect suggested("news/2.txt") == `1:4: "cooper netties" -> "Kubernetes" (2 episodes)`
    expect (copies + ["news/3.txt"]).all(name => suggested(name) == nothing)
    expect suggested("news/raw.srt") == `3:8: "cooper netties" -> "Kubernetes" (2 episodes)`
  })
}

test "overwritten work comes back, and copies hold no vote that was taken back" with scenarios {
  with_no_files(() => {
    save("cut/2.txt", "Is cooper netties good for shivon?\n")
    for show in ["converted", "backup"] {
      save("{show}/2.txt", "Is cooper netties like Kubernetes?\n")
    }

    for (text, outcome) in [(heard, "new"), (corrected, "edited")] {
      for name in ["cut/1.txt", "backup/1.txt"] { save(name, text) }
      save("converted/1.srt", srt_cue + text)
      expect pass(votes: 1).contains(outcome)
    }

    save("cut/1.txt", "We run")
    save("converted/1.vtt", vtt_cue + corrected)
    save("backup/kept.txt", corrected)
    expect pass(votes: 1).contains("regenerated")

    save("cut/1.txt", corrected.replace("shivon", "Siobhan"))
    save("converted/1.srt", srt_cue + heard)
    save("converted/1.vtt", vtt_cue + heard)
    save("backup/1.txt", heard)
    expect pass(votes: 1).contains("2 corrections")
    expect suggested("cut/2.txt") == """
      1:4: "cooper netties" -> "Kubernetes" (1 episode)
      1:28: "shivon" -> "Siobhan" (1 episode)
      """
    expect suggested("converted/2.txt") == nothing and suggested("backup/2.txt") == nothing
  })
}

test "a fix can be undone in a converted file" with scenarios {
  with_no_files(() => {
    save("news/2.txt", "Is cooper netties like Kubernetes?\n")
    for text in [heard, corrected] {
      save("news/1.srt", srt_cue + text)
      _ = pass(votes: 1)
    }

    save("news/1.vtt", vtt_cue + corrected)
    if each(false, true) { _ = pass(votes: 1) }
    remove_file("shows/news/1.srt")
    _ = pass(votes: 1)
    expect suggested("news/2.txt") == `1:4: "cooper netties" -> "Kubernetes" (1 episode)`

    save("news/1.vtt", vtt_cue + heard)
    _ = pass(votes: 1)
    expect suggested("news/2.txt") == nothing and suggested("news/1.vtt") == nothing
  })
}

test "a conversion survives a kill, a power cut or a failing disk" with scenarios {
  with_two_votes(() => {
    copies: List<(Str, Str)> = [("news/a.srt", srt_cue), ("news/b.vtt", vtt_cue)]
    for (name, cue) in copies { save(name, cue + fixed(1)) }
    remove_file("shows/news/1.txt")
    simulate(() => { _ = run_command("shows --votes 2 --once") })

    for (name, cue) in copies {
      _ = pass()
      expect suggested() == john(2)
      save(name, cue + machine(1))
    }

    _ = pass()
    expect suggested() == nothing
  })
}

test "a command prints each file as it was given, catches up, and can be repeated" with scenarios {
  with_library(() => {
    fix([1, 2])
    for _ in 0..2 {
      expect run_command("shows --votes 2 --sign-off ./shows/news/3.txt shows/sport/../news/1.txt")
        == CommandResult {
          stdout: "signed off ./shows/news/3.txt\nsigned off shows/sport/../news/1.txt\n",
        }

      expect suggested("news/1.txt") is none and suggested("news/3.txt") is none
      expect suggested("news/2.txt") == nothing and suggested() == john(2)
    }

    for _ in 0..2 {
      expect run_command("shows --votes 2 --reopen shows/news/1.txt")
        == CommandResult { stdout: "reopened shows/news/1.txt\n" }
      expect suggested("news/1.txt") == nothing and suggested("news/3.txt") is none
    }
  })
}

test "one file that isn't a transcript with words stops the whole command" with scenarios {
  with_library(() => {
    for name in ["shows2/1.txt", "shows/.old/1.txt", "shows/notes.md", "shows/dir.txt/1.txt"] {
      write_file(name, machine(9))
    }

    write_file("shows/latin-1.txt", [0xff])
    save("empty.vtt", "WEBVTT\n")
    expect run_command("shows --votes 2 --sign-off shows/news/2.txt").exit_code == 0

    verb = each("--sign-off", "--reopen")
    for bad in [
      "2/1.txt", "/.old/1.txt", "/notes.md", "/dir.txt", "/latin-1.txt", "/empty.vtt", "/x.txt",
    ] {
      outcome = run_command("shows --votes 2 {verb} shows/news/1.txt shows{bad} shows/news/2.txt")
      expect outcome.exit_code == 1
        and outcome.stdout == ""
        and outcome.stderr.contains("shows{bad}")
    }

    _ = pass(exit_code: 1)
    expect suggested("news/1.txt") == nothing and suggested("news/2.txt") is none
  })
}

test "a command only logs a file that it skips" with scenarios {
  with_library(() => {
    write_file("shows/news/2.txt", [0xff])
    outcome = run_command("shows --votes 2 --sign-off shows/news/1.txt")
    expect outcome.exit_code == 0 and outcome.stderr.contains("news/2.txt")
  })
}

test "commands don't go together, and only some take files" with scenarios {
  with_library(() => {
    for words in [
      "--sign-off",
      "--reopen",
      "shows/news/1.txt",
      "--once shows/news/1.txt",
      "--sign-off --reopen shows/news/1.txt",
      "--sign-off shows/news/1.txt --once",
      "--report --once",
      "--report shows/news/1.txt",
      "--report --reopen shows/news/1.txt",
    ] {
      expect run_command("shows --votes 2 {words}").exit_code == 2
    }
  })
}

test "a sign-off or reopening that was printed outlasts a kill or a power cut" with scenarios {
  with_library(() => {
    is_reopening = each(false, true)
    names = "shows/news/1.txt shows/news/2.txt"
    fix([1, 2])
    if is_reopening { _ = run_command("shows --votes 2 --sign-off {names}") }
    verb: Str = if is_reopening { "--reopen" } else { "--sign-off" }
    var output = ""
    simulate(() => {
      output = run_command("shows --votes 2 {verb} {names}").stdout
    })

    power_loss()

    _ = pass()
    expect suggested("news/1.txt") == suggested("news/2.txt") and suggested() == john(2)
    if not output.is_empty() { expect (suggested("news/1.txt") is none) != is_reopening }
  })
}

test "the report has a show whose transcripts have all gone" with scenarios {
  with_two_votes(() => {
    for name in ["1", "2", "3", "next"] { remove_file("shows/news/{name}.txt") }
    expect run_command("shows --votes 2 --report").stdout
      == "news: \"jon\" -> \"John\": votes 2, for 0, against 0, offered\n"
  })
}

// The news episodes that have a suggestions file, each with the places that it lists.
fn places() -> Text {
  found = ["1.txt", "2.txt", "3.txt", "4.txt", "5.txt", "export.srt"].filter_map(name => {
    lines = (try suggested("news/{name}")).lines().map(line => copy line.cut(' ').0)
    "{name} [{lines.filter(line => line != "#").join(" ")}]"
  })

  found.join(", ")
}

test "a season is edited, signed off, regenerated and reopened" with scenarios {
  with_no_files(() => {
    save(
      "news/1.txt",
      "They run cooper netties on there own, and there is a team there for it all week.\n",
    )
    save(
      "news/2.txt",
      "We like cooper netties and there team, but cooper netties is not there yet for us.\n",
    )
    save(
      "news/3.txt",
      "I hear there is a new version out this week, with a lot of small changes.\n",
    )
    save(
      "news/4.txt",
      "Last week cooper netties was down, and there was nothing that we could do about it.\n",
    )
    save(
      "news/5.txt",
      "We went over they're to see the new studio on Monday with the whole team.\n",
    )
    save("x.txt", "Today we have shivon with us to talk about the news.\n")
    save("y.txt", "Thanks to shivon for all of her help with this one.\n")
    expect run_command("shows --votes 2 --report") == printed([])

    save(
      "news/1.txt",
      "They run Kubernetes on their own, and there is a team there for it all week.\n",
    )
    save(
      "news/2.txt",
      "We like Kubernetes and their team, but cooper netties is not there yet for us.\n",
    )
    save("news/5.txt", "We went over there to see the new studio on Monday with the whole team.\n")
    save("x.txt", "Today we have Siobhan with us to talk about the news.\n")
    save("y.txt", "Thanks to Siobhan for all of her help with this one.\n")
    expect run_command("shows --votes 2 --report") == printed([
      `.: "shivon" -> "Siobhan": votes 2, for 0, against 0, offered`,
      `news: "cooper netties" -> "Kubernetes": votes 2, for 0, against 0, offered`,
      `news: "there" -> "their": votes 2, for 0, against 0, offered`,
    ])
    expect places()
      == "1.txt [1:39: 1:55:], 2.txt [1:40: 1:62:], 3.txt [1:8:], 4.txt [1:11: 1:40:], 5.txt []"

    expect run_command(
      "shows --votes 2 --sign-off shows/news/3.txt shows/news/1.txt shows/news/2.txt"
    )
      == printed([
        `signed off shows/news/3.txt`,
        `signed off shows/news/1.txt`,
        `signed off shows/news/2.txt`,
      ])

    expect run_command("shows --votes 2 --report") == printed([
      `.: "shivon" -> "Siobhan": votes 2, for 0, against 0, offered`,
      `news: "cooper netties" -> "Kubernetes": votes 2, for 2, against 0, offered`,
      `news: "there" -> "their": votes 2, for 1, against 2, withheld`,
    ])
    expect places() == "4.txt [1:11:], 5.txt []"

    refused = run_command("shows --votes 2 --sign-off shows/news/4.txt shows/news/missing.txt")
    expect refused.exit_code == 1
      and refused.stdout == ""
      and refused.stderr.contains("missing.txt")
    expect places() == "4.txt [1:11:], 5.txt []"

    save("news/3.txt", "Something quite different came from the second run, and there it stays.\n")
    save(
      "news/1.txt",
      "They run Kubernetes on their own,\nand there is a team there for it all week.\n",
    )
    save(
      "news/export.srt",
      "1\n00:00:01,000 --> 00:00:05,000\nThey run Kubernetes on their own, and there is a team there for it all week.\n",
    )
    expect run_command("shows --votes 2 --report") == printed([
      `.: "shivon" -> "Siobhan": votes 2, for 0, against 0, offered`,
      `news: "cooper netties" -> "Kubernetes": votes 2, for 2, against 0, offered`,
      `news: "there" -> "their": votes 2, for 1, against 1, offered`,
    ])
    expect places() == "3.txt [1:57:], 4.txt [1:11: 1:40:], 5.txt []"

    expect run_command("shows --votes 2 --reopen shows/news/export.srt")
      == printed([`reopened shows/news/export.srt`])

    expect run_command("shows --votes 2 --report") == printed([
      `.: "shivon" -> "Siobhan": votes 2, for 0, against 0, offered`,
      `news: "cooper netties" -> "Kubernetes": votes 2, for 1, against 0, offered`,
      `news: "there" -> "their": votes 2, for 1, against 0, offered`,
    ])
    expect places()
      == "1.txt [2:5: 2:21:], 3.txt [1:57:], 4.txt [1:11: 1:40:], 5.txt [], export.srt [3:39: 3:55:]"
  })
}

test "requests and a handover that a pass has in hand survive a kill, a power cut or a failing disk"
    with scenarios {
  with_library(() => {
    expect run_command("shows --votes 2 --sign-off shows/news/3.txt").exit_code == 0
    remove_file("shows/news/3.txt")
    save("news/final.srt", srt_cue + machine(3))

    // Commands have left these beside a watcher, and a machine has since written over one.
    fix([1, 2])
    folder = io.Folder.open_to_edit("shows")
    for (action, episode) in [(requests.Action.sign_off, 1), (:sign_off, 2), (:reopen, 2)] {
      versions = Map.of_pairs([("news/{episode}.txt", Frozen.of(fixed(episode)))])
      requests.add(folder, requests.Request { action, versions })
    }

    save("news/1.txt", regenerated)
    simulate(() => { _ = run_command("shows --votes 2 --once") })

    _ = pass()
    expect suggested("news/1.txt") == nothing and suggested("news/2.txt") == nothing
    expect suggested("news/final.srt") is none
    fix([1])
    expect run_command("shows --votes 2 --report")
      == printed([`news: "jon" -> "John": votes 2, for 1, against 1, offered`])
  })
}

test "the same fix in another show takes no vote or sign-off from a removed transcript"
    with scenarios {
  with_no_files(() => {
    for name in ["s/1.txt", "b/x.txt"] { save(name, heard) }
    expect run_command("shows --votes 1 --report") == printed([])
    save("s/1.txt", corrected)
    expect run_command("shows --votes 1 --sign-off shows/s/1.txt")
      == printed(["signed off shows/s/1.txt"])
    remove_file("shows/s/1.txt")
    signed = `s: "cooper netties" -> "Kubernetes": votes 1, for 1, against 0, offered`
    expect run_command("shows --votes 1 --report") == printed([signed])

    save("b/x.txt", corrected)
    expect run_command("shows --votes 1 --report") == printed([
      `b: "cooper netties" -> "Kubernetes": votes 1, for 0, against 0, offered`,
      signed,
    ])
    expect suggested("b/x.txt") == nothing
  })
}

// Both shows have fixed the same episode, and the first has signed it off and removed it.
test "a rename doesn't take the history of another show's transcript with the same text"
    with scenarios {
  with_no_files(() => {
    for text in [heard, corrected] {
      for name in ["a/1.txt", "b/x.txt"] { save(name, text) }
      _ = pass(votes: 1)
    }

    expect run_command("shows --sign-off shows/a/1.txt").exit_code == 0
    remove_file("shows/a/1.txt")
    _ = pass(votes: 1)
    move("b/x.txt", "b/final.txt")
    expect pass(votes: 1) == "\"b/final.txt\": moved from b/x.txt\n"
  })
}

test "a transcript that's moved over another show's empty or unrelated one is still a move"
    with scenarios {
  with_two_votes(() => {
    save("sport/1.txt", each("", "a wholly different take on the match"))
    _ = pass()
    move("news/1.txt", "sport/1.txt")
    expect pass().contains("moved from news/1.txt") and suggested() == nothing
  })
}
