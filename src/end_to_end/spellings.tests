// Fixes that differ only in a capital first letter.
import server/scenarios { remove_file, run_command }
import /src/newsroom { nothing, pass, printed, save, srt_cue, suggested, with_no_files }

test "two spellings of a fix are voted for, weighed and undone as one" with scenarios {
  with_no_files(() => {
    save("news/1.txt", "Hello all. Pod cast fans wrote in this week about the new studio.\n")
    save("news/2.txt", "We made the pod cast at home this week, with the whole team.\n")
    save("news/3.txt", "This is a pod cast about the news, and we hope you like it.\n")
    save("news/4.txt", "Pod cast time again. Thanks for hearing the pod cast with us today.\n")
    expect run_command("shows --report") == printed([])

    save("news/1.txt", "Hello all. Podcast fans wrote in this week about the new studio.\n")
    save("news/2.txt", "We made the podcast at home this week, with the whole team.\n")
    save("news/3.txt", "This is a podcast about the news, and we hope you like it.\n")
    expect run_command("shows --report")
      == printed([`news: "pod cast" -> "podcast": votes 3, for 0, against 0, offered`])
    expect suggested("news/4.txt") == """
      1:1: "Pod cast" -> "Podcast" (3 episodes)
      1:45: "pod cast" -> "podcast" (3 episodes)
      """

    expect run_command("shows --sign-off shows/news/1.txt shows/news/2.txt shows/news/4.txt")
      == printed([
        `signed off shows/news/1.txt`,
        `signed off shows/news/2.txt`,
        `signed off shows/news/4.txt`,
      ])

    expect run_command("shows --report")
      == printed([`news: "pod cast" -> "podcast": votes 3, for 2, against 1, offered`])

    save("news/3.txt", "This is a pod cast about the news, and we hope you like it.\n")
    expect run_command("shows --votes 1 --report")
      == printed([`news: "pod cast" -> "podcast": votes 2, for 2, against 1, offered`])

    save("news/2.txt", "We made the pod cast at home this week, with the whole team.\n")
    expect run_command("shows --votes 1 --report")
      == printed([`news: "pod cast" -> "Podcast": votes 1, for 1, against 2, withheld`])
  })
}

test "a show is only offered the spellings that its editors typed" with scenarios {
  with_no_files(() => {
    save(
      "food/1.txt",
      "Today shivon bakes for us. Ay Claire recipes are up on get hub now, and we thank apple for the loan of a kitchen.\n",
    )
    save(
      "food/2.txt",
      "We asked shivon for one ay Claire and a slice of Apple pie, and put the notes on get hub for you all.\n",
    )
    save(
      "food/3.txt",
      "Last week shivon dropped her eye phone in the soup, and we had to start again.\n",
    )
    save(
      "food/4.txt",
      "Eye phone photos, says shivon. Ay Claire fans want that ay Claire on camera.\n",
    )
    save("travel/1.txt", "We are in Paris. Ay Claire shops are on every corner of the old town.\n")
    expect run_command("shows --votes 1 --report") == printed([])

    save(
      "food/1.txt",
      "Today Siobhan bakes for us. Éclair recipes are up on GitHub now, and we thank Apple for the loan of a kitchen.\n",
    )
    save(
      "food/2.txt",
      "We asked Siobhan for one éclair and a slice of apple pie, and put the notes on Github for you all.\n",
    )
    save(
      "food/3.txt",
      "Last week siobhan dropped her iPhone in the soup, and we had to start again.\n",
    )
    save("travel/1.txt", "We are in Paris. Éclair shops are on every corner of the old town.\n")
    expect run_command("shows --votes 1 --report") == printed([
      `food: "shivon" -> "Siobhan": votes 3, for 0, against 0, offered`,
      `food: "ay claire" -> "éclair": votes 2, for 0, against 0, offered`,
      `food: "apple" -> "Apple": votes 1, for 0, against 0, offered`,
      `food: "apple" -> "apple": votes 1, for 0, against 0, offered`,
      `food: "eye phone" -> "iPhone": votes 1, for 0, against 0, offered`,
      `food: "get hub" -> "GitHub": votes 1, for 0, against 0, offered`,
      `food: "get hub" -> "Github": votes 1, for 0, against 0, offered`,
      `travel: "ay claire" -> "Éclair": votes 1, for 0, against 0, offered`,
    ])
    expect suggested("food/4.txt") == """
      1:1: "Eye phone" -> "iPhone" (1 episode)
      1:24: "shivon" -> "Siobhan" (3 episodes)
      1:32: "Ay Claire" -> "Éclair" (2 episodes)
      1:57: "ay Claire" -> "éclair" (2 episodes)
      """
  })
}

test "a fix can be undone in a converted file that has its other spelling" with scenarios {
  with_no_files(() => {
    save("news/2.txt", "Is this pod cast any good?")
    for phrase in ["Pod cast", "Podcast"] {
      save("news/1.txt", "Hello all. {phrase} fans wrote in this week.")
      _ = pass(votes: 1)
    }

    // Joining the sentences changes no word, so this is a copy.
    converted = srt_cue + "Hello all, podcast fans wrote in this week."
    save("news/1.srt", converted)
    goes_first = each(false, true)
    if goes_first { remove_file("shows/news/1.txt") }
    _ = pass(votes: 1)

    save("news/1.srt", converted.replace("week", "month"))
    _ = pass(votes: 1)
    expect suggested("news/2.txt") == `1:9: "pod cast" -> "Podcast" (1 episode)`

    save("news/1.srt", converted.replace("podcast", "pod cast"))
    _ = pass(votes: 1)
    if not goes_first {
      remove_file("shows/news/1.txt")
      _ = pass(votes: 1)
    }

    expect suggested("news/2.txt") == nothing
  })
}
