// What the scenes type at the desk, and how they read what it shows.
import extra/tui
import server/scenarios {
  CommandResult, HostProcess, becomes_true, run_command, start_command, write_file,
}

// A run that prints nothing, and exits with 2 and this message.
pub fn refusing(message: Str) -> CommandResult {
  CommandResult { exit_code: 2, stderr: "porting-desk: {message}\n" }
}

pub const orders_header = "order,numbers,carrier,destination,port_date,rate_center\n"

pub fn run_orders(text: Str) -> CommandResult {
  write_file("orders.csv", text)
  run_command("ref --orders orders.csv")
}

// A run that prints the first line of the results, and then these.
pub fn printing_results(lines: Str, exit_code: u8 = 0) -> CommandResult {
  first =
    "line,order,first,last,answer,order_answer,allowed_from,number_chain,destination_chain,problem"
  CommandResult { exit_code, stdout: "{first}\n{lines}" }
}

pub fn screen(process: HostProcess) -> Text {
  var pane = tui.Pane.new(80, 24, 0)
  _ = pane.push(process.terminal_output().bytes)
  pane.frame(0).text()
}

// Types the keys, and waits for the screen to end with the text.
pub fn press(process: HostProcess, keys: Str, expected: Str) {
  process.type_text(keys)
  expect becomes_true(1s, () => screen(process).trim_end().ends_with(expected))
}

pub fn start_at_terminal() -> HostProcess {
  process = start_command("ref", has_terminal: true)
  press(process, "", "Number:")
  process
}

pub fn entered(lines: [Text], enter: Str) -> Text { lines.map(line => "{line}{enter}").join("") }

// The lines of one request, which passes through every question. Each name takes two of them: a
// search that brings a list, and a choice from it.
pub const long_request: List<Text> = [
  "212-555-0100", "birch", "1", "acme", "1", "hill", "1", "2024-07-15",
]

// A question that asks for a name, the one after it, and how many of those lines come before it.
pub table NameQuestion | label: Str             | next_label: Str  | done: Size {
  origin               | "Number's rate center" | "Losing carrier" | 1
  carrier              | "Losing carrier"       | "Destination"    | 3
  destination          | "Destination"          | "Port date"      | 5
}

// The prompt while a list is in force.
pub fn NameQuestion.choosing(self) -> Text { "{@label} (a number from the list, or a name):" }

pub fn NameQuestion.keys_before(self) -> Text { entered(long_request[..@done], "\r") }

pub fn NameQuestion.keys_after(self) -> Text { entered(long_request[@done + 2..], "\r") }

// A mistake that can be made once this many of those lines are typed, the question, and the reply.
pub fn each_mistake() -> (Size, Text, Text, Text) {
  question = each(NameQuestion.all)
  each(
    (0, "Number:", "503-555-014", `  "503-555-014" isn't a number such as 503-555-0142.`),
    (question.done, "{question.label}:", "oak", `  Nothing matches "oak".`),
    (question.done + 1, question.choosing(), "oak", `  Nothing matches "oak".`),
    (question.done + 1, question.choosing(), "3", "  The list has no number 3."),
    (7, "Port date:", "2027-02-30", `  "2027-02-30" isn't a date such as 2027-01-31.`),
  )
}
