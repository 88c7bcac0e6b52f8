// Logs the failures that a pass carries on after. One that lasts is only logged by its first pass.
import io

pub type Problems { in_this_pass: Set<Text> = Set(), in_last_pass: Set<Text> = Set() }

pub fn Problems.new() -> Problems { Problems {} }

pub fn Problems.begin_pass(edit self) { @in_last_pass = replace(edit @in_this_pass, Set()) }

pub fn Problems.log(edit self, failure: io.Error) {
  // A signal makes the file calls fail, which is no problem with the file.
  if failure.reason is :canceled { return }
  problem = "{failure}"
  if not (@in_this_pass.has(problem) or @in_last_pass.has(problem)) { Log.line("{failure}") }
  @in_this_pass.add(problem)
}

// Whether nothing has gone wrong since the latest pass began.
pub fn Problems.is_empty(self) -> Bool { @in_this_pass.is_empty() }
