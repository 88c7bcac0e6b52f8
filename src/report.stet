// The text of --report.
import system
import ./verdicts { Verdict }

// `judged` has the verdicts of each show.
pub fn text(judged: Map<Text, List<Verdict>>, min_votes: Int) -> List<u8> {
  // Each line is beside what it's sorted by. A show's name needn't be UTF-8.
  var lines = List<((List<u8>, Int, Text, Text), Text)>()
  for folder, found in judged {
    show: Str = if folder.is_empty() { "." } else { folder }
    for verdict in found {
      (heard, fix) = (verdict.correction.from.join(" "), verdict.correction.to.join(" "))
      counts = "votes {verdict.votes}, for {verdict.in_favor.size}, against {verdict.against.size}"
      state: Str = if verdict.is_withheld(min_votes) { "withheld" } else { "offered" }
      line = "{show}: \"{heard}\" -> \"{fix}\": {counts}, {state}\n"
      lines.push(((system.raw_name_bytes(show), -verdict.votes, heard, fix), line))
    }
  }

  lines.sort()
  system.raw_name_bytes(lines.map(line => line.1).join(""))
}
