// A small library for the tests that run the whole program on a simulated machine.
import server/scenarios { read_file, write_file }

// Each episode ends with a word of its own.
pub fn machine(episode: Int) -> Text {
  "today Jon tells us how they run cooper netties at work{episode}"
}

pub fn fixed(episode: Int) -> Text { machine(episode).replace("Jon", "John") }

pub const regenerated = "the day John sells a show May ran Kubernetes network"
pub const nothing = "# There are none yet."

pub const files: [(Str, [u8])] = [
  ("shows/news/1.txt", machine(1)),
  ("shows/news/2.txt", machine(2)),
  ("shows/news/3.txt", machine(3)),
  ("shows/news/next.txt", "Hello,\nsays Jon."),
  ("shows/sport/next.txt", "Jon scores"),
]

pub fn save(name: Str, text: Str) { write_file("shows/{name}", text) }

// What's beside a transcript, without the heading. It's none if there's no suggestions file.
pub fn suggested(name: Str = "news/next.txt") -> Text? {
  read_file("shows/{name}.suggestions").map(text => text.lines()[1..].join("\n"))
}

// The suggestion for news/next.txt, once this many episodes have made the fix.
pub fn john(votes: Int) -> Text {
  "2:6: \"Jon\" -> \"John\" ({votes} {if votes == 1 { "episode" } else { "episodes" }})"
}

// Saves these episodes of the news with their fix.
pub fn fix(episodes: [Int]) {
  for episode in episodes { save("news/{episode}.txt", fixed(episode)) }
}
