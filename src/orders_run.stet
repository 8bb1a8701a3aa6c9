// Checks a file of orders, and prints its results.
import cli
import io
import ./csv_file { Malformed }
import ./orders { Row }
import ./outcome { Outcome, report }
import ./printing { printed_form }
import ./reference { Reference }
import ./results { Answer, Checker, Result }
import ./results_csv

// The whole file is read before anything is printed.
pub fn check_orders(file: cli.File, take reference: Reference) -> Outcome {
  claim if result is :refused { Console.print never called }

  // Otherwise it prints every result of every row that was read, in order, and nothing else.
  claim if result is not :refused {
    any orders.parse(_, _) returned parsed {
      any Checker.order_answers(used, _) returned found {
        io.printed() == printed_results(used, parsed, found)
      }
    }
  }

  // A result is only written with the answer of its own row's order.
  claim before results_csv.line(row, _, order_answer) {
    any Checker.order_answers(_, _) returned found { found.get(row.order_key()) == order_answer }
  }

  rows = orders.parse(io.read_text(file.path()), reference) catch e {
    return match e {
      Malformed(bad) => report(:refused, "{file.text()}: {bad.problem}")
      io.Error(unreadable) => report(:refused, "{unreadable}")
    }
  }

  checker = Checker(reference)
  answers = checker.order_answers(rows)
  Console.print(results_csv.header)
  for at, row in rows {
    invariant io.printed() == printed_results(checker, rows[..at], answers)

    order_answer = answers.get(row.order_key()) else panic("every row's order has an answer")
    print_row(row, checker.results(row), order_answer)
  }

  if answers.any((_, answer) => answer == :error) { :error_in_orders } else { :finished }
}

fn print_row(row: Row, found: [Result], order_answer: Answer) {
  claim io.printed() == printed_row(row, found, order_answer)

  for at, one in found {
    invariant io.printed() == printed_row(row, found[..at], order_answer)

    Console.print(results_csv.line(row, one, order_answer))
  }
}

spec fn printed_row(row: Row, found: [Result], order_answer: Answer) -> [u8] {
  printed_form(found.map(one => results_csv.line(row, one, order_answer)))
}

spec fn printed_results(checker: Checker, rows: [Row], answers: Map<Text, Answer>) -> [u8] {
  printed_form([results_csv.header]) + rows.flat_map(row => {
    printed_row(row, checker.results(row), answers.get(row.order_key()) else :error)
  })
}
