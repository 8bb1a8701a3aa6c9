// Reads the named columns of a CSV file. The reference files and the orders are read the same way.
import csv
import unicode

pub data Malformed { problem: Text }

// Returns what `make_row` makes of each row. That's given the line where the row begins, counting
// from 1, and its cells in these columns, trimmed. Those of the columns that are `optional` may be
// missing, and are then blank. Any other columns are ignored.
pub fn read_rows<T: Owned, n>(
  text: Str,
  columns: [Str; n],
  optional: [Str] = [],
  make_row: fn(Size, [Str; n]) -> T,
) -> List<T> {
  var rows = List<T>()
  {
    var reader = csv.named_reader(text, ',')
    refuse_ditto_marks(reader.names, reader.line)
    reader.rename_columns(name => unicode.name_key(name))
    for column in columns {
      if not reader.names.has(column) and not optional.has(column) {
        fail Malformed { problem: "the first line has no column called \"{column}\"" }
      }
    }

    positions = columns.map(column => reader.names.find(column))
    while reader.next() {
      refuse_ditto_marks(reader.row, reader.line)
      var cells: [Str; n] = [""; n]
      for column, position in positions {
        if position is some(at) { cells[column] = unicode.trim(reader.row[at]) }
      }

      rows.push(make_row(reader.line, cells))
    }
  } catch csv.ParseError(e) {
    fail Malformed { problem: "{e}" }
  }

  rows
}

// Two ditto marks (") are read as one quoted cell, which hides the rows between them. The cells
// have to be untrimmed, and to include those of ignored columns.
fn refuse_ditto_marks(cells: [Text], line: Size) {
  if cells.any(cell => may_be_ditto_marks(cell)) {
    problem = "a cell of several lines begins with a comma or a line break"
    fail Malformed { problem: "line {line}: {problem}, so a stray \" may be hiding rows" }
  }
}

// Such a cell begins with the comma or the line break that came after the first mark.
fn may_be_ditto_marks(cell: Str) -> Bool {
  (first_line, some(_)) = cell.cut('\n') else return false
  start = unicode.trim(first_line)
  start.is_empty() or start.starts_with(",")
}
