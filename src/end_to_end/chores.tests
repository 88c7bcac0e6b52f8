// Draws what editors do with three episodes, and compares the votes with a model.
import server/scenarios { read_file, remove_file }
import /src/newsroom { move, pass, save, suggested, with_no_files }
import /src/shelf { votes }

type Number = Int where 0 <= it <= 2

type Chore =
  | toggle_name(Number)
  | toggle_phrase(Number)
  | toggle_name_in_copy(Number)
  | retime(Number)
  | regenerate(Number)
  | rename(Number, to_sport: Bool)
  | back_up(Number)

type Chores = List<Chore> where it.size <= 10

// What the spec says about one real episode, whatever its file is called.
data Episode {
  number: Int,
  name: Text,
  run: Int = 0,
  has_name: Bool = false,
  has_phrase: Bool = false,
  shift: Int = 0,
}

fn Episode.text(self) -> Text {
  name: Str = if @has_name { "John" } else { "Jon" }
  phrase: Str = if @has_phrase { "Kubernetes" } else { "cooper netties" }
  speech = "so {name} runs {phrase} on" + " part{@number}run{@run}".repeat(8)
  wrapped = speech.replace(" ", if @shift % 2 == 0 { " " } else { "\n" })
  "1\n00:00:{@shift},000 --> 00:01:{@shift},000\n{wrapped}\n"
}

fn expect_votes(episodes: [Episode]) {
  _ = pass(votes: 1)
  for show in ["news", "sport"] {
    own = episodes.filter(episode => episode.name.starts_with(show))
    expect votes("{show}/next.txt", "John") == own.count(episode => episode.has_name)
    expect votes("{show}/next.txt", "Kubernetes") == own.count(episode => episode.has_phrase)
  }

  for episode in episodes {
    lines = suggested(episode.name) else panic("nothing is signed off")
    show = episode.name.cut('/').0
    expect lines.contains("John") == (not episode.has_name and votes("{show}/next.txt", "John") > 0)
    expect lines.contains("Kubernetes")
      == (not episode.has_phrase and votes("{show}/next.txt", "Kubernetes") > 0)
    expect read_file("shows/{episode.name}") == episode.text()
  }
}

fn try_chores(chores: [Chore]) {
  with_no_files(() => {
    for show in ["news", "sport"] { save("{show}/next.txt", "Jon on cooper netties in {show}") }
    var episodes = List.filled_by(3, number => Episode { number, name: "news/{number}.srt" })
    for episode in episodes { save(episode.name, episode.text()) }
    expect_votes(episodes)

    for step, chore in chores {
      do_chore(chore, step, edit episodes)
      for episode in episodes { save(episode.name, episode.text()) }
      expect_votes(episodes)
    }
  })
}

fn do_chore(chore: Chore, step: Int, edit episodes: List<Episode>) {
  match chore {
    :toggle_name(at) => episodes[at].has_name = not episodes[at].has_name
    :toggle_phrase(at) => episodes[at].has_phrase = not episodes[at].has_phrase
    :retime(at) => episodes[at].shift += 1
    :regenerate(at) => episodes[at] = Episode { number: at, name: episodes[at].name, run: step + 1 }
    :toggle_name_in_copy(at) => {
      working = "{episodes[at].name.cut('/').0}/copy.srt"
      save(working, episodes[at].text())
      _ = pass()
      episodes[at].has_name = not episodes[at].has_name
      save(working, episodes[at].text())
      _ = pass()
      move(working, episodes[at].name)
    }
    :rename(at, to_sport) => {
      name = "{if to_sport { "sport" } else { "news" }}/renamed{step}.srt"
      move(replace(edit episodes[at].name, name), name)
    }
    :back_up(at) => {
      save("news/backup{step}.srt", episodes[at].text())
      expect_votes(episodes)
      remove_file("shows/news/backup{step}.srt")
    }
  }
}

test "each real episode has one vote, through renames, copies and retiming" (chores: Chores)
    with scenarios {
  try_chores(chores)
}

test "a renamed transcript doesn't take a removed backup's history for its own" with scenarios {
  // The other backups make this one's history the tenth, so that its file is listed early.
  others = List.filled_by(8, at => if at % 2 == 0 { Chore.retime(0) } else { :back_up(0) })
  try_chores(others + [:toggle_name(2), :back_up(2), :rename(2, false), :toggle_name(2)])
}
