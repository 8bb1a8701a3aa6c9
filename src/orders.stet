// Reads a file of port orders, and finds each row's problem, if it has one.
import time { Date }
import unicode
import ./csv_file
import ./duplicates { Listing }
import ./names { has_control_character }
import ./phone { Number, Range }
import ./reference { Reference }

// Why a row is bad. If several apply, the first is the one that's given.
pub type Problem = order | numbers | carrier | destination | port_date | rate_center | duplicate

// What a good row asks for. The centers are spelled as they're listed.
pub data Request { numbers: Range, destination: Text, port_date: Date, rate_center: Text? }

pub type Content = good(Request) | bad(Problem)

// `order` is as the row wrote it, or is blank if that's the row's problem.
pub data Row { line: Size, order: Text, content: Content }

// Rows that have the same key are one order.
pub fn Row.order_key(self) -> Text { unicode.name_key(@order) }

pub fn parse(text: Str, reference: Reference) -> List<Row> {
  rows_from(read_cells(text), reference)
}

// A row as it was written, but for the space around each cell.
type Cells {
  line: Size,
  order: Text,
  numbers: Text,
  carrier: Text,
  destination: Text,
  port_date: Text,
  rate_center: Text,
}

fn read_cells(text: Str) -> List<Cells> {
  var written = csv_file.read_rows(
    text,
    ["order", "numbers", "carrier", "destination", "port_date", "rate_center"],
    optional: ["rate_center"],
    (line, [order, numbers, carrier, destination, port_date, rate_center]) => {
      Cells { line, order, numbers, carrier, destination, port_date, rate_center }
    },
  )

  written.retain(cells => not cells.are_blank())
  written
}

fn Cells.are_blank(self) -> Bool {
  @order.is_empty()
    and @numbers.is_empty()
    and @carrier.is_empty()
    and @destination.is_empty()
    and @port_date.is_empty()
    and @rate_center.is_empty()
}

fn rows_from(written: [Cells], reference: Reference) -> List<Row> {
  // No row is lost, and a good one asks for just what was written.
  claim result.size == written.size
  claim every at, row in result {
    row.line == written[at].line
      and row.order == if row.content is :bad(:order) { "" } else { written[at].order }
      and if row.content is :good(request) { written[at].asks_for(request, reference) }
  }

  // No order asks to move a number twice.
  claim every j in 0..result.size {
    every i in 0..j { not result[i].clashes_with(result[j]) }
  }

  are_duplicates = duplicates.find(written.map(cells => cells.listing()))
  var rows = List<Row>()
  for at, cells in written {
    invariant rows.size == at
    invariant every done, row in rows {
      row.line == written[done].line
        and row.content == written[done].content(reference, are_duplicates[done])
        and row.order == if row.content is :bad(:order) { "" } else { written[done].order }
    }

    content = cells.content(reference, are_duplicates[at])
    order = if content is :bad(:order) { "" } else { cells.order }
    rows.push(Row { line: cells.line, order, content })
  }

  rows
}

spec fn Row.clashes_with(self, other: Row) -> Bool {
  @order_key() == other.order_key()
    and @content is :good(own)
    and other.content is :good(others)
    and any number: Number { own.numbers.has(number) and others.numbers.has(number) }
}

// A row's numbers count against the rest of its order, whatever else is wrong with it.
fn Cells.listing(self) -> Listing {
  Listing { order_key: unicode.name_key(@order), numbers: Range.parse(@numbers) }
}

fn Cells.content(self, reference: Reference, is_duplicate: Bool) -> Content {
  claim if result is :good(request) { @asks_for(request, reference) and not is_duplicate }

  if @order.is_empty() or has_control_character(@order) { return :bad(:order) }
  numbers = Range.parse(@numbers) else return :bad(:numbers)
  if reference.carriers.find_by_name_or_alias(@carrier) is none { return :bad(:carrier) }
  destination = reference.centers.find_by_name_or_alias(@destination) else return :bad(:destination)
  port_date = Date.read(@port_date) else return :bad(:port_date)
  var rate_center: Text? = none
  if not @rate_center.is_empty() {
    rate_center =
      reference.centers.find_by_name_or_alias(@rate_center) else return :bad(:rate_center)
  }

  if is_duplicate { return :bad(:duplicate) }
  :good(Request { numbers, destination, port_date, rate_center })
}

// The request is the one that was written, and each name is a listed one or an alias, in full.
spec fn Cells.asks_for(self, request: Request, reference: Reference) -> Bool {
  centers = reference.centers
  Range.parse(@numbers) == request.numbers
    and any carrier in reference.carriers.all { reference.carriers.means(@carrier, carrier) }
    and centers.all.has(request.destination)
    and centers.means(@destination, request.destination)
    and Date.parse(@port_date) == request.port_date
    and if request.rate_center is some(center) {
      centers.all.has(center) and centers.means(@rate_center, center)
    } else {
      @rate_center.is_empty()
    }
}
