// Transcripts that are renamed, or moved to another show.
import server/scenarios { remove_file, run_command }
import /src/newsroom {
  corrected, heard, john, machine, move, nothing, pass, printed, save, suggested, with_no_files,
  with_two_votes,
}

test "a renamed transcript keeps its one vote, and can still take it back" with scenarios {
  with_two_votes(() => {
    move("news/1.txt", "news/final.txt")
    expect pass() == "\"news/final.txt\": moved from news/1.txt\n"
    expect suggested() == john(2) and suggested("news/final.txt") == nothing

    save("news/final.txt", machine(1))
    _ = pass()
    expect suggested() == nothing
  })
}

test "a transcript that moves to another show takes its vote along" with scenarios {
  with_two_votes(() => {
    move("news/1.txt", "sport/1.txt")
    _ = pass()
    expect suggested() == nothing
  })
}

test "the same fix in another show takes no vote or sign-off from a removed transcript"
    with scenarios {
  with_no_files(() => {
    for name in ["s/1.txt", "b/x.txt"] { save(name, heard) }
    expect run_command("shows --votes 1 --report") == printed([])
    save("s/1.txt", corrected)
    expect run_command("shows --votes 1 --sign-off shows/s/1.txt")
      == printed(["signed off shows/s/1.txt"])
    remove_file("shows/s/1.txt")
    signed = `s: "cooper netties" -> "Kubernetes": votes 1, for 1, against 0, offered`
    expect run_command("shows --votes 1 --report") == printed([signed])

    save("b/x.txt", corrected)
    expect run_command("shows --votes 1 --report") == printed([
      `b: "cooper netties" -> "Kubernetes": votes 1, for 0, against 0, offered`,
      signed,
    ])
    expect suggested("b/x.txt") == nothing
  })
}

// Both shows have fixed the same episode, and the first has signed it off and removed it.
test "a rename doesn't take the history of another show's transcript with the same text"
    with scenarios {
  with_no_files(() => {
    for text in [heard, corrected] {
      for name in ["a/1.txt", "b/x.txt"] { save(name, text) }
      _ = pass(votes: 1)
    }

    expect run_command("shows --sign-off shows/a/1.txt").exit_code == 0
    remove_file("shows/a/1.txt")
    _ = pass(votes: 1)
    move("b/x.txt", "b/final.txt")
    expect pass(votes: 1) == "\"b/final.txt\": moved from b/x.txt\n"
  })
}

test "a transcript that's moved over another show's empty or unrelated one is still a move"
    with scenarios {
  with_two_votes(() => {
    save("sport/1.txt", each("", "a wholly different take on the match"))
    _ = pass()
    move("news/1.txt", "sport/1.txt")
    expect pass().contains("moved from news/1.txt") and suggested() == nothing
  })
}
