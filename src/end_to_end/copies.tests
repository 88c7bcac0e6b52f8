// Episodes with several transcripts: other formats, working copies and backups.
import server/scenarios { remove_file, write_file }
import /src/newsroom {
  corrected, fixed, heard, machine, move, nothing, pass, save, srt_cue, suggested, vtt_cue,
  with_library, with_no_files,
}

test "an episode's formats share one vote" with scenarios {
  with_library(() => {
    for text in [machine(1), fixed(1)] {
      save("news/1.srt", "1\n0:01 --> 0:02\n{text}")
      _ = pass()
    }

    expect suggested("news/1.txt") == nothing
    save("news/1.txt", fixed(1))
    _ = pass()
    expect suggested() == nothing
  })
}

test "a fix in a transcript and in its copy has one vote" with scenarios {
  with_no_files(() => {
    copies: List<Str> = ["news/1.txt", "news/1 (copy).txt"]
    for name in copies { save(name, heard) }
    save("news/raw.srt", srt_cue + heard)
    save("news/2.txt", "Is cooper netties any good?\n")
    save("news/3.txt", "Last week cooper netties went down for a whole day.\n")
    expect pass().contains("new")

    for name in copies { save(name, corrected) }
    save("news/3.txt", "Last week Kubernetes went down for a whole day.\n")
    expect pass().contains("edited")
    expect suggested("news/2.txt") == `1:4: "cooper netties" -> "Kubernetes" (2 episodes)`
    expect (copies + ["news/3.txt"]).all(name => suggested(name) == nothing)
    expect suggested("news/raw.srt") == `3:8: "cooper netties" -> "Kubernetes" (2 episodes)`
  })
}

test "a working copy that's moved over its original doesn't vote twice" with scenarios {
  with_library(() => {
    for text in [machine(1), fixed(1)] {
      save("news/copy.txt", text)
      _ = pass()
    }

    move("news/copy.txt", "news/1.txt")
    _ = pass()
    expect suggested() == nothing and suggested("news/1.txt") == nothing
  })
}

test "a working copy's vote doesn't come back with a later copy or a rename" with scenarios {
  with_library(() => {
    // A file that can never be read mustn't keep the working copy's history around.
    exit_code = each(0, 1)
    if exit_code == 1 { write_file("shows/sport/latin-1.txt", [0xff]) }
    for text in [machine(1), fixed(1)] {
      save("news/0-copy.txt", text)
      _ = pass(exit_code: exit_code)
    }

    move("news/0-copy.txt", "news/1.txt")
    _ = pass(exit_code: exit_code)

    name = each("news/0-copy.txt", "news/backup.txt")
    if each(false, true) { move("news/1.txt", name) } else { save(name, fixed(1)) }
    _ = pass(exit_code: exit_code)
    expect suggested() == nothing
  })
}

test "overwritten work comes back, and copies hold no vote that was taken back" with scenarios {
  with_no_files(() => {
    save("cut/2.txt", "Is cooper netties good for shivon?\n")
    for show in ["converted", "backup"] {
      save("{show}/2.txt", "Is cooper netties like Kubernetes?\n")
    }

    for (text, outcome) in [(heard, "new"), (corrected, "edited")] {
      for name in ["cut/1.txt", "backup/1.txt"] { save(name, text) }
      save("converted/1.srt", srt_cue + text)
      expect pass(votes: 1).contains(outcome)
    }

    save("cut/1.txt", "We run")
    save("converted/1.vtt", vtt_cue + corrected)
    save("backup/kept.txt", corrected)
    expect pass(votes: 1).contains("regenerated")

    save("cut/1.txt", corrected.replace("shivon", "Siobhan"))
    save("converted/1.srt", srt_cue + heard)
    save("converted/1.vtt", vtt_cue + heard)
    save("backup/1.txt", heard)
    expect pass(votes: 1).contains("2 corrections")
    expect suggested("cut/2.txt") == """
      1:4: "cooper netties" -> "Kubernetes" (1 episode)
      1:28: "shivon" -> "Siobhan" (1 episode)
      """
    expect suggested("converted/2.txt") == nothing and suggested("backup/2.txt") == nothing
  })
}

test "a fix can be undone in a converted file" with scenarios {
  with_no_files(() => {
    save("news/2.txt", "Is cooper netties like Kubernetes?\n")
    for text in [heard, corrected] {
      save("news/1.srt", srt_cue + text)
      _ = pass(votes: 1)
    }

    save("news/1.vtt", vtt_cue + corrected)
    if each(false, true) { _ = pass(votes: 1) }
    remove_file("shows/news/1.srt")
    _ = pass(votes: 1)
    expect suggested("news/2.txt") == `1:4: "cooper netties" -> "Kubernetes" (1 episode)`

    save("news/1.vtt", vtt_cue + heard)
    _ = pass(votes: 1)
    expect suggested("news/2.txt") == nothing and suggested("news/1.vtt") == nothing
  })
}
