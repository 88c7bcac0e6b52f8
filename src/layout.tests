expect ["a/1.srt", "1.VTT", "a/b/1.en.txt"].filter_map(name => format_of(name))
  == [:srt, :vtt, :plain]

test "backups, hidden files and suggestions aren't transcripts" {
  name = each("a/1.srt~", "a/#1.srt#", "a/.#1.srt", ".git/1.txt", "a/1.txt.suggestions", "srt", "")
  expect format_of(name) is none
}

expect show_of("news/2027/1.srt") == "news" and show_of("1.srt") == ""
expect episode_of("news/1.2.srt") == "news/1.2"
expect transcript_of(suggestions_for("news/1.srt")) == "news/1.srt"
expect transcript_of("news/my.suggestions") is none
