import ./changes { Change }

fn verdict(from: [Text], to: Str, votes: Size) -> Verdict {
  Verdict { correction: Change { from, to: [to] }, votes, in_favor: Set(), against: Set() }
}

test "the report is sorted by show, most votes, misheard phrase and fix, by bytes" {
  var judged = Map<Text, List<Verdict>>()
  judged["news"] = [
    verdict(["é"], "e", 9),
    verdict(["jon"], "john", 9),
    verdict(["jon"], "Joan", 9),
    verdict(["jon", "doe"], "John", 9),
    Verdict { ..verdict(["z"], "Z", 1200), in_favor: Set.of(["1"]), against: Set.of(["2", "3"]) },
  ]
  for show in ["Sport", "", "#1"] { judged[show] = [verdict(["a"], "b", 2)] }
  expect text(judged, 2).utf8() == """
    #1: "a" -> "b": votes 2, for 0, against 0, offered
    .: "a" -> "b": votes 2, for 0, against 0, offered
    Sport: "a" -> "b": votes 2, for 0, against 0, offered
    news: "z" -> "Z": votes 1200, for 1, against 2, withheld
    news: "jon" -> "Joan": votes 9, for 0, against 0, offered
    news: "jon" -> "john": votes 9, for 0, against 0, offered
    news: "jon doe" -> "John": votes 9, for 0, against 0, offered
    news: "é" -> "e": votes 9, for 0, against 0, offered

    """
}
