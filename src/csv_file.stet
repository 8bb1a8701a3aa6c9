// Reads the named columns of a CSV file. The reference files and the orders are read the same way.
import csv
import unicode

// The line that a row begins on, counting from 1, and its cells.
pub data Row { line: Size, cells: List<Text> }

pub data Malformed { problem: Text }

// Returns each row's cells in the columns and then the optional ones, trimmed. An optional column
// that's missing is blank, and any other columns are ignored.
pub fn read_rows(text: Str, columns: [Str], optional_columns: [Str] = []) -> List<Row> {
  var rows = List<Row>()
  {
    var reader = csv.named_reader(text, ',')
    refuse_ditto_marks(reader.names, reader.line)
    reader.rename_columns(name => unicode.name_key(name))
    if columns.first_where(column => not reader.names.has(column)) is some(missing) {
      fail Malformed { problem: "the first line has no column called \"{missing}\"" }
    }

    positions = (columns + optional_columns).map(column => reader.names.find(column))
    while reader.next() {
      refuse_ditto_marks(reader.row, reader.line)
      cells = positions.map(position => if position is some(at) {
        copy unicode.trim(reader.row[at])
      } else {
        ""
      })

      rows.push(Row { line: reader.line, cells })
    }
  } catch csv.ParseError(e) {
    fail Malformed { problem: "{e}" }
  }

  rows
}

// Two ditto marks (") are read as one quoted cell, which hides the rows between them. The cells
// have to be untrimmed, and to include those of ignored columns.
fn refuse_ditto_marks(cells: [Text], line: Size) {
  if cells.any(cell => may_be_ditto_marks(cell)) {
    problem = "a cell of several lines begins with a comma or a line break"
    fail Malformed { problem: "line {line}: {problem}, so a stray \" may be hiding rows" }
  }
}

// Such a cell begins with the comma or the line break that came after the first mark.
fn may_be_ditto_marks(cell: Str) -> Bool {
  (first_line, some(_)) = cell.cut('\n') else return false
  start = unicode.trim(first_line)
  start.is_empty() or start.starts_with(",")
}
