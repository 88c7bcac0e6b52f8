// A small library, and the helpers for the tests that run the whole program on a simulated machine.
import server/scenarios { CommandResult, read_file, remove_file, run_command, write_file }
import ./main

// Each episode ends with a word of its own.
pub fn machine(episode: Int) -> Text {
  "today Jon tells us how they run cooper netties at work{episode}"
}

pub fn fixed(episode: Int) -> Text { machine(episode).replace("Jon", "John") }

pub const regenerated = "the day John sells a show May ran Kubernetes network"

// One more episode, before and after its fix.
pub const heard = "We run cooper netties with shivon and the rest of the team.\n"
pub const corrected = "We run Kubernetes with shivon and the rest of the team.\n"

// What comes before the speech in a subtitle file.
pub const srt_cue = "1\n00:00:01,000 --> 00:00:04,000\n"
pub const vtt_cue = "WEBVTT\n\n00:01.000 --> 00:04.000\n"

pub const files: [(Str, [u8])] = [
  ("shows/news/1.txt", machine(1)),
  ("shows/news/2.txt", machine(2)),
  ("shows/news/3.txt", machine(3)),
  ("shows/news/next.txt", "Hello,\nsays Jon."),
  ("shows/sport/next.txt", "Jon scores"),
]

pub fn with_no_files(scene: fn()) { scenarios.run(main.main, autostart: false, () => scene()) }

// The scene starts once a pass has seen `files`.
pub fn with_library(scene: fn()) {
  scenarios.run(main.main, autostart: false, files: files, () => {
    _ = pass()
    scene()
  })
}

pub fn with_two_votes(scene: fn()) {
  with_library(() => {
    fix([1, 2])
    _ = pass()
    scene()
  })
}

pub fn save(name: Str, text: Str) { write_file("shows/{name}", text) }

pub fn move(from: Str, to: Str) {
  save(to, read_file("shows/{from}") else panic("there's a file to move"))
  remove_file("shows/{from}")
}

// Saves these episodes of the news with their fix.
pub fn fix(episodes: [Int]) {
  for episode in episodes { save("news/{episode}.txt", fixed(episode)) }
}

// Runs the program with --once, and returns its log.
pub fn pass(votes: Int = 2, exit_code: Int = 0) -> Text {
  outcome = run_command("shows --votes {votes} --once")
  expect outcome.exit_code == exit_code and outcome.stdout == ""
  outcome.stderr
}

// The result of a command that prints these lines, logs nothing and succeeds.
pub fn printed(lines: [Str]) -> CommandResult {
  CommandResult { stdout: lines.map(line => "{line}\n").join("") }
}

// What's beside a transcript, without the heading. It's none if there's no suggestions file.
pub fn suggested(name: Str = "news/next.txt") -> Text? {
  read_file("shows/{name}.suggestions").map(text => text.lines()[1..].join("\n"))
}

pub const nothing = "# There are none yet."

// The suggestion for news/next.txt, once this many episodes have made the fix.
pub fn john(votes: Int) -> Text {
  "2:6: \"Jon\" -> \"John\" ({votes} {if votes == 1 { "episode" } else { "episodes" }})"
}
