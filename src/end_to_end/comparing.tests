// What's read as a word, and what counts as a fix between two versions.
import server/scenarios { run_command, write_file }
import /src/newsroom {
  corrected, heard, nothing, pass, printed, save, srt_cue, suggested, with_no_files,
}

const cut_machine: [u8] = embed "../samples/cut-machine.txt"
const cut_edited: [u8] = embed "../samples/cut-edited.txt"
const longer_machine: [u8] = embed "../samples/longer-machine.txt"
const longer_edited: [u8] = embed "../samples/longer-edited.txt"

test "a change of layout casts no vote" with scenarios {
  with_no_files(() => {
    save("news/1.srt", srt_cue + "Today we talk\\Nabout the weather and the rest of it.\n")
    lunch = "Then we all go out for lunch.\n"
    save("news/2.txt", "[1m02s] We start at 9:00-ish with the whole team.\n[62.5] {lunch}")
    save("news/3.txt", heard)
    save("news/4.srt", "1\r00:00:01,000 --> 00:00:04,000\rIs cooper netties any good?\r")
    expect pass(votes: 1).contains("new")

    save("news/1.srt", srt_cue + "Today we talk about the weather\\Nand the rest of it.\n")
    save("news/2.txt", "[1m03s] We start at 9:00-\nish with the whole team.\n[63.0] {lunch}")
    save("news/3.txt", corrected)
    expect pass(votes: 1).contains("0 corrections")
    expect suggested("news/1.srt") == nothing and suggested("news/2.txt") == nothing
    expect suggested("news/3.txt") == nothing
    expect suggested("news/4.srt") == `3:4: "cooper netties" -> "Kubernetes" (1 episode)`
  })
}

test "a sentence may start after a bracket, a time or a space" with scenarios {
  with_no_files(() => {
    save("talk/1.txt", "Ann (00:12): so this is the pod cast for today, and it is so good.\n")
    save("talk/2.txt", "We start at 10:30 and then the pod cast goes on for an hour.\n")
    save("talk/3.srt", srt_cue + "[Ann]: well, hello there. Pod cast fans wrote in this week.\n")
    save(
      "talk/4.txt",
      """
        [SPEAKER_00]: Pod cast fans, so good to see you.
        Ann 00:12: Pod cast news is next.
        Was it good (really)? Pod cast fans say yes.
        Vraiment ? Pod cast fans say oui.
        After 10:30 pod cast fans go home, and so do we.
        """,
    )
    expect run_command("shows --votes 1 --report") == printed([])

    save("talk/1.txt", "Ann (00:12): So this is the podcast for today, and it is so good.\n")
    save("talk/2.txt", "We start at 10:30. And then the podcast goes on for an hour.\n")
    save("talk/3.srt", srt_cue + "[Ann]: Well, hello there. Podcast fans wrote in this week.\n")
    expect run_command("shows --votes 1 --report")
      == printed([`talk: "pod cast" -> "podcast": votes 3, for 0, against 0, offered`])
    expect suggested("talk/4.txt") == """
      1:15: "Pod cast" -> "Podcast" (3 episodes)
      2:12: "Pod cast" -> "Podcast" (3 episodes)
      3:23: "Pod cast" -> "Podcast" (3 episodes)
      4:12: "Pod cast" -> "Podcast" (3 episodes)
      5:13: "pod cast" -> "podcast" (3 episodes)
      """
  })
}

test "a fix keeps its currency sign, its degree sign and its minus" with scenarios {
  with_no_files(() => {
    save(
      "money/1.txt",
      "The ticket was fifty quid at the door, and the hall was ninety degrees by the end of the night.\n",
    )
    save(
      "money/2.txt",
      "In Paris we paid fifty quid for lunch, and it was minus five outside all of that day.\n",
    )
    save(
      "money/3.txt",
      "The bank said my balance was minus ten pounds on Friday, so we had to wait--5 more days in all.\n",
    )
    expect run_command("shows --votes 1 --report") == printed([])

    save(
      "money/1.txt",
      "The ticket was £50 at the door, and the hall was 90° by the end of the night.\n",
    )
    save("money/2.txt", "In Paris we paid €50 for lunch, and it was -5 outside all of that day.\n")
    save(
      "money/3.txt",
      "The bank said my balance was “-£10” on Friday, so we had to wait - 5 more days in all.\n",
    )
    expect run_command("shows --votes 1 --report") == printed([
      `money: "fifty quid" -> "£50": votes 1, for 0, against 0, offered`,
      `money: "fifty quid" -> "€50": votes 1, for 0, against 0, offered`,
      `money: "minus five" -> "-5": votes 1, for 0, against 0, offered`,
      `money: "minus ten pounds" -> "-£10": votes 1, for 0, against 0, offered`,
      `money: "ninety degrees" -> "90°": votes 1, for 0, against 0, offered`,
    ])
  })
}

test "five fixes keep their votes beside 800 words that are cut or inserted" with scenarios {
  with_no_files(() => {
    write_file("shows/cut/1.txt", cut_machine)
    write_file("shows/longer/1.txt", longer_machine)
    expect run_command("shows --votes 1 --report") == printed([])

    write_file("shows/cut/1.txt", cut_edited)
    write_file("shows/longer/1.txt", longer_edited)
    expect run_command("shows --votes 1 --report") == printed([
      `cut: "cooper netties" -> "Kubernetes": votes 1, for 0, against 0, offered`,
      `cut: "get hub" -> "GitHub": votes 1, for 0, against 0, offered`,
      `cut: "jon" -> "John": votes 1, for 0, against 0, offered`,
      `cut: "pod cast" -> "podcast": votes 1, for 0, against 0, offered`,
      `cut: "shivon" -> "Siobhan": votes 1, for 0, against 0, offered`,
      `longer: "cooper netties" -> "Kubernetes": votes 1, for 0, against 0, offered`,
      `longer: "get hub" -> "GitHub": votes 1, for 0, against 0, offered`,
      `longer: "jon" -> "John": votes 1, for 0, against 0, offered`,
      `longer: "pod cast" -> "podcast": votes 1, for 0, against 0, offered`,
      `longer: "shivon" -> "Siobhan": votes 1, for 0, against 0, offered`,
    ])
  })
}

test "fixes are learned from the speech of every transcript, and from no note, tag or other file"
    with scenarios {
  with_no_files(() => {
    save(
      "news/2027/jan/1.TXT",
      "Today we ask are two dee two about the film, and then see three pee oh too joins us for the rest of the hour.\n",
    )
    save(
      "news/2.vtt",
      "WEBVTT\n\nNOTE ask shivon first\n\nintro\n00:01.000 --> 00:04.000\n<v Ann>We spoke to <i>a tea and tea</i> about the new phones this week.\n",
    )
    save("news/3.srt", srt_cue + "<i>Ask</i> are two\ndee two about a tea and tea, says jon.\n")
    save("news/.drafts/4.txt", "Here is jon with the news of the day.\n")
    save("news/notes.md", "Please ask jon about the running order.\n")
    expect run_command("shows --votes 1 --report") == printed([])

    // "C-3PO" replaces five words, which is one too many for a fix.
    save(
      "news/2027/jan/1.TXT",
      "Today we ask R2-D2 about the film, and then C-3PO joins us for the rest of the hour.\n",
    )
    save(
      "news/2.vtt",
      "WEBVTT\n\nNOTE ask Siobhan first\n\nintro\n00:01.000 --> 00:04.000\n<v Bo>We spoke to AT&amp;T about the new phones this week.\n",
    )
    save("news/.drafts/4.txt", "Here is John with the news of the day.\n")
    save("news/notes.md", "Please ask John about the running order.\n")
    expect run_command("shows --votes 1 --report") == printed([
      `news: "a tea and tea" -> "AT&T": votes 1, for 0, against 0, offered`,
      `news: "are two dee two" -> "R2-D2": votes 1, for 0, against 0, offered`,
    ])
    expect suggested("news/3.srt") == """
      3:12: "are two dee two" -> "R2-D2" (1 episode)
      4:15: "a tea and tea" -> "AT&T" (1 episode)
      """
  })
}
