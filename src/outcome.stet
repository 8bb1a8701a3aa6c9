// How a run can end, and the exit code that says so.
import io
import system

// Three cases aren't here. cli gives 0 for --help and 2 for a wrong command line, and the runtime
// gives 141 for a closed pipe.
pub table Outcome    | exit_code: u8 {
  // The answers may include a NO.
  finished           | 0
  script_mistake     | 1
  unfinished_request | 1
  error_in_orders    | 1
  // A file is refused, or a file or the input can't be read.
  refused            | 2
  // This takes the place of any other.
  lost_output        | 101
}

// So what's claimed of a refusal holds for exit code 2, and for no other.
claim every outcome: Outcome { (outcome is :refused) == (outcome.exit_code == 2) }

// Prints the message on standard error, with any control characters escaped, and returns the
// outcome.
pub fn report(outcome: Outcome, message: Str) -> Outcome {
  _ = io.report(outcome.exit_code, "porting-desk: {system.unquoted_line(message)}")
  outcome
}
