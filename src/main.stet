// porting-desk FOLDER [--orders FILE]
//
// Loads the reference files in the folder, and then answers the agent's requests, or checks the
// orders in the file.
import cli
import io
import screen_io
import terminal
import extra/prompt
import extra/term_ui
import ./csv_file { Malformed }
import ./desk { Desk, Question, Reply }
import ./orders { Row }
import ./outcome { Outcome, report }
import ./reference { BadFile, File, Reference }
import ./results { Answer, Checker, Result }
import ./results_csv

// Says whether a phone number may move to another rate center on a given date.
data Options {
  folder: cli.File,   // the folder with rate_centers.csv, carriers.csv and consolidations.csv
  orders: cli.File?,  // check the port orders in this CSV file, and print the results as CSV
}

Options is cli.Cli { folder as "FOLDER", orders as "--orders FILE" }

fn load(folder: Path) -> Reference {
  Reference.parse(
    read_file(folder, :rate_centers),
    read_file(folder, :carriers),
    read_file(folder, :consolidations),
  )
}

fn read_file(folder: Path, file: File) -> Text { io.read_text("{folder}/{file.file_name}") }

spec fn printed_form(lines: [Text]) -> [u8] { lines.flat_map(line => "{line}\n".bytes) }

// Prints the desk's reply to a line, and returns whether that line was a mistake.
fn reply(edit desk: Desk, typed: Str) -> Bool {
  // Every line of the desk's reply is printed, in order, and nothing else is.
  claim any Desk.hear(_, heard) returned said {
    heard == typed and io.printed() == printed_form(said.lines)
  }

  Reply { lines, is_mistake } = desk.hear(typed)
  for at, line in lines {
    invariant io.printed() == printed_form(lines[..at])

    Console.print(line)
  }

  is_mistake
}

// Asks each question in a line editor, until the agent presses Ctrl-D.
fn serve_terminal(edit desk: Desk) {
  // This is never saved, since it has customers' numbers in it.
  var histories = Map<Question, List<Text>>()
  loop {
    edit history = histories.get_or_insert(desk.question(), [])
    var editor = prompt.Input.new(desk.prompt(), history)
    answer = terminal.prompt(screen => with screen_io.ScreenIo = screen {
      editor.read(typed => {
        // The editor gets them all, since it would fill in whatever a part of them has in common.
        claim result.start == 0 and result.candidates == desk.completions(typed)

        term_ui.Completions { start: 0, candidates: desk.completions(typed) }
      })
    })

    match answer {
      :text(typed) => {
        if desk.history_entry(typed) is some(entry) and history.last() != entry {
          history.push(entry)
        }

        _ = reply(edit desk, typed)
      }
      :interrupted => {
        desk.cancel()
        Console.print("  Starting again. Ctrl-D quits.")
      }
      :eof => return
    }
  }
}

type StoppedAtMistake { line_number: Int }

StoppedAtMistake is Shown {
  fn text(self) -> LogLine { "stopped at a mistake on line {@line_number}" }
}

// Prints each question as a line of its own, and reads its answer, until the input ends.
fn serve_lines(edit desk: Desk, stops_at_mistake: Bool) {
  var input = io.stdin(), line_number = 0
  loop {
    Console.print(desk.prompt().trim_end())
    typed = input.read_line() else return
    line_number += 1
    is_mistake = reply(edit desk, typed.utf8_lossy())
    if is_mistake and stops_at_mistake { fail StoppedAtMistake { line_number } }
  }
}

// A script can't see that a question is repeated, so its later lines would answer the wrong ones.
fn is_script() -> Bool { not Terminal.is_terminal(:input) }

fn serve(edit desk: Desk) {
  if is_script() { return serve_lines(edit desk, stops_at_mistake: true) }

  // A person is still typing if the editor can't be drawn, as at a dumb terminal.
  serve_terminal(edit desk) catch terminal.NoTerminal(_) {
    serve_lines(edit desk, stops_at_mistake: false)
  }
}

spec fn printed_row(row: Row, found: [Result], order_answer: Answer) -> [u8] {
  printed_form(found.map(one => results_csv.line(row, one, order_answer)))
}

spec fn printed_results(checker: Checker, rows: [Row], answers: Map<Text, Answer>) -> [u8] {
  printed_form([results_csv.header]) + rows.flat_map(row => {
    printed_row(row, checker.results(row), answers.get(row.order_key()) else :error)
  })
}

fn print_row(row: Row, found: [Result], order_answer: Answer) {
  claim io.printed() == printed_row(row, found, order_answer)

  for at, one in found {
    invariant io.printed() == printed_row(row, found[..at], order_answer)

    Console.print(results_csv.line(row, one, order_answer))
  }
}

// The whole file is read before anything is printed.
fn check_orders(file: cli.File, take reference: Reference) -> Outcome {
  claim if result is :refused { Console.print never called }

  // Otherwise it prints every result of every row that was read, in order, and nothing else.
  claim if result is not :refused {
    any orders.parse(_, _) returned parsed {
      any Checker.order_answers(used, _) returned found {
        io.printed() == printed_results(used, parsed, found)
      }
    }
  }

  // The exit code tells those two apart.
  claim (result is :refused) == (result.exit_code == 2)

  // A result is only written with the answer of its own row's order.
  claim before results_csv.line(row, _, order_answer) {
    any Checker.order_answers(_, _) returned found { found.get(row.order_key()) == order_answer }
  }

  rows = orders.parse(io.read_text(file.path()), reference) catch e {
    return match e {
      Malformed(bad) => report(:refused, "{file.text()}: {bad.problem}")
      io.Error(unreadable) => report(:refused, "{unreadable}")
    }
  }

  checker = Checker(reference)
  answers = checker.order_answers(rows)
  Console.print(results_csv.header)
  for at, row in rows {
    invariant io.printed() == printed_results(checker, rows[..at], answers)

    order_answer = answers.get(row.order_key()) else panic("every row's order has an answer")
    print_row(row, checker.results(row), order_answer)
  }

  if answers.any((_, answer) => answer == :error) { :error_in_orders } else { :finished }
}

// Returns the outcome, for a run whose output is all written.
fn run(options: Options) -> Outcome {
  reference = load(options.folder.path()) catch e {
    return match e {
      BadFile(bad) => report(:refused, "{bad.file.file_name}: {bad.problem}")
      io.Error(unreadable) => report(:refused, "{unreadable}")
    }
  }

  if options.orders is some(file) { return check_orders(file, reference) }

  var desk = Desk(reference)
  serve(edit desk) catch e {
    return report(if e is StoppedAtMistake(_) { :script_mistake } else { :refused }, "{e}")
  }

  if desk.question() != :number {
    return report(:unfinished_request, "the input ended partway through a request")
  }

  :finished
}

spec fn has_heard_no_mistake() -> Bool {
  every Desk.hear(_, _) returned said { not said.is_mistake }
}

pub fn main() -> u8 {
  // After a script's mistake, nothing more is asked or answered, and it doesn't exit with 0.
  claim before Desk.prompt(_) { is_script returned false or has_heard_no_mistake() }
  claim before Desk.hear(_, _) { is_script returned false or has_heard_no_mistake() }
  claim if result == 0 { is_script returned false or has_heard_no_mistake() }

  // Unless it exits with 101, all that it printed has been written.
  claim if result != 101 {
    after Console.print(_) returned _ { Stdout.flush returned :done }
  }

  // The runtime would only report lost output in place of 0. A closed pipe ends the run with 141.
  exit_code = run(cli.read<Options>("porting-desk", reject_repeats: true)).exit_code catch e {
    cli.report(e)
  }

  if Stdout.flush() is :done { return exit_code }
  report(:lost_output, "couldn't write its standard output").exit_code
}
