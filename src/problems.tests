import system { FakeLog }

with Log = FakeLog.new()

test "a problem is logged once while it lasts, and again if it comes back" {
  var problems = Problems.new()
  for (is_busy, logged) in [(true, 1), (true, 1), (true, 1), (false, 1), (true, 2)] {
    problems.begin_pass()
    for _ in 0..2 {
      problems.log(io.error("1.txt", if is_busy { :busy } else { :canceled }))
    }

    expect problems.is_empty() != is_busy and Log.line.calls.size == logged
  }
}
