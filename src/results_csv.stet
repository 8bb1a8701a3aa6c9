// Writes the results of an orders file as lines of CSV.
import ./consolidations { Chain }
import ./orders { Row }
import ./results { Answer, Result }

pub const header =
  "line,order,first,last,answer,order_answer,allowed_from,number_chain,destination_chain,problem"

// One of the row's results, without a line ending.
pub fn line(row: Row, found: Result, order_answer: Answer) -> Text {
  start = "{row.line},{quoted(row.order)}"
  answers = "{found.answer().word},{order_answer.word}"
  match found {
    :bad_row(problem) => "{start},,,{answers},,,,{problem.name}"
    :unlisted_prefix(numbers) => "{start},{numbers.first},{numbers.last},{answers},,,,prefix"
    :decided(numbers, decision, allowed_from) => {
      date = if allowed_from is some(first) { "{first}" } else { "" }
      chains = "{chain_cell(decision.origin)},{chain_cell(decision.destination)}"
      "{start},{numbers.first},{numbers.last},{answers},{date},{chains},"
    }
  }
}

fn chain_cell(chain: Chain) -> Text {
  var text = copy chain.start
  for step in chain.steps { text.add(" > {step.into} on {step.effective}") }
  quoted(text)
}

// No name or order has a line break. csv's writer isn't used, since it would also quote a cell that
// begins with a byte-order mark.
fn quoted(cell: Str) -> Text {
  if cell.has(',') or cell.has('"') { "\"" + cell.replace("\"", "\"\"") + "\"" } else { cell }
}
