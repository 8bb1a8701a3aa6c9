// How a run can end, and the exit code that says so.
import io
import system

// Two libraries end a run by themselves. cli exits with 0 for --help and with 2 for a wrong command
// line, and the runtime exits with 141 for a closed pipe.
pub table Outcome    | exit_code: u8 {
  finished           | 0  // The answers may include a NO.
  script_mistake     | 1
  unfinished_request | 1
  error_in_orders    | 1
  refused            | 2    // A file is refused, or a file or the input can't be read.
  lost_output        | 101  // This overrides any other.
}

// Prints the message on standard error, with any control characters escaped, and returns the
// outcome.
pub fn report(outcome: Outcome, message: Str) -> Outcome {
  _ = io.report(outcome.exit_code, "porting-desk: {system.unquoted_line(message)}")
  outcome
}
