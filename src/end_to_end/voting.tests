// Which saves cast a vote, and which take one back.
import server/scenarios { remove_file, run_command }
import /src/newsroom {
  fixed, john, machine, nothing, pass, printed, regenerated, save, srt_cue, suggested, with_library,
  with_no_files, with_two_votes,
}

test "a fix in enough episodes is suggested for that show's unreviewed ones" with scenarios {
  with_library(() => {
    save("news/1.txt", fixed(1))
    expect pass() == "\"news/1.txt\": edited, 1 correction\n"
    expect suggested() == nothing and suggested("news/1.txt") == nothing

    save("news/2.txt", fixed(2))
    _ = pass()
    expect suggested() == john(2) and suggested("sport/next.txt") == nothing
    expect pass() == ""
  })
}

test "undoing takes the vote back" with scenarios {
  with_two_votes(() => {
    save("news/2.txt", machine(2))
    _ = pass()
    expect suggested() == nothing and suggested("news/2.txt") == nothing
  })
}

test "a regenerated transcript teaches nothing" with scenarios {
  with_two_votes(() => {
    save("news/3.txt", regenerated)
    expect pass() == "\"news/3.txt\": regenerated, 0 corrections\n"
    expect suggested() == john(2) and suggested("news/3.txt") == nothing
  })
}

test "a removed transcript keeps its vote, and loses its suggestions" with scenarios {
  with_library(() => {
    save("news/2.txt", fixed(2))
    for text in [machine(4), fixed(4)] {
      save("news/4.txt", text)
      _ = pass()
    }

    for name in ["4", "3"] { remove_file("shows/news/{name}.txt") }
    _ = pass()
    expect suggested() == john(2) and suggested("news/3.txt") is none
  })
}

test "an upload that was cut short gets suggestions for the rest of its text" with scenarios {
  with_no_files(() => {
    uploads: List<(Str, Text, Str)> = [
      ("news/2.txt", "Welcome back to the show where we all ta", "lk about the pod cast.\n"),
      (
        "news/3.srt",
        srt_cue + "Good evening to all of you out there tonight.\n\n2\n",
        "00:00:04,000 --> 00:00:06,000\nOur new pod cast is here.\n",
      ),
      ("news/4.txt", "Thanks to all of you for lis", "tening.\n"),
    ]

    save("news/1.txt", "This is the pod cast about the news, and we hope you like it.\n")
    for (name, start, _) in uploads { save(name, start) }
    expect run_command("shows --votes 1 --report") == printed([])

    save("news/1.txt", "This is the podcast about the news, and we hope you like it.\n")
    for (name, start, rest) in uploads { save(name, start + rest) }
    expect run_command("shows --votes 1 --report")
      == printed([`news: "pod cast" -> "podcast": votes 1, for 0, against 0, offered`])
    expect suggested("news/2.txt") == `1:54: "pod cast" -> "podcast" (1 episode)`
    expect suggested("news/3.srt") == `7:9: "pod cast" -> "podcast" (1 episode)`

    expect run_command("shows --votes 1 --sign-off shows/news/2.txt shows/news/3.srt")
      == printed([`signed off shows/news/2.txt`, `signed off shows/news/3.srt`])
    expect run_command("shows --votes 1 --report")
      == printed([`news: "pod cast" -> "podcast": votes 1, for 0, against 2, withheld`])
  })
}

test "ten different changes are a regeneration, but nine keep their vote through accidents"
    with scenarios {
  with_no_files(() => {
    hesitant = "So um we met jon at uh the er station, and like he told ah us that hmm the train well was late, and basically we actually walked home instead.\n"
    for name in ["nine/1.txt", "ten/1.txt"] { save(name, hesitant) }
    save(
      "um/1.txt",
      "So um we met jon at um the um station, and um he told um us that um the train um was late, and um we um walked um home instead.\n",
    )
    expect run_command("shows --votes 1 --report") == printed([])

    // Deleting "um" ten times is one change.
    fluent = "So we met John at the station, and he told us that the train was late, and we walked home instead.\n"
    nearly_fluent = fluent.replace("we walked", "we actually walked")
    save("nine/1.txt", nearly_fluent)
    for name in ["ten/1.txt", "um/1.txt"] { save(name, fluent) }
    um = `um: "jon" -> "John": votes 1, for 0, against 0, offered`
    expect run_command("shows --votes 1 --report")
      == printed([`nine: "jon" -> "John": votes 1, for 0, against 0, offered`, um])
    expect run_command("shows --votes 1 --sign-off shows/nine/1.txt")
      == printed(["signed off shows/nine/1.txt"])

    save("nine/1.txt", "Something quite different came from a second run.\n")
    save("um/1.txt", "")
    expect run_command("shows --votes 1 --report") == printed([um])

    save("nine/1.txt", nearly_fluent)
    expect run_command("shows --votes 1 --report")
      == printed([`nine: "jon" -> "John": votes 1, for 1, against 0, offered`, um])

    refused = run_command("shows --votes 1 --sign-off shows/um/1.txt")
    expect refused.exit_code == 1 and refused.stdout == "" and refused.stderr.contains("words")
  })
}
