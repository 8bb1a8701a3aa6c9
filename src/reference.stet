// Reads the three reference files, and refuses them if they don't make sense together.
import csv
import printf
import time { Date }
import unicode
import ./consolidations { Conflict, Consolidation, Consolidations }
import ./names { Names }
import ./phone { Number, Prefix }

pub table File   | file_name: Str {
  rate_centers   | "rate_centers.csv"
  carriers       | "carriers.csv"
  consolidations | "consolidations.csv"
}

pub data BadFile { file: File, problem: Text }

pub type Reference {
  pub readonly centers: Names,
  pub readonly carriers: Names,
  pub readonly consolidations: Consolidations,
  centers_by_prefix: Map<Prefix, Text>,
}

// Each argument is the text of a CSV file.
pub fn Reference.parse(rate_centers: Str, carriers: Str, consolidations: Str) -> Reference {
  center_rows = read_rows(:rate_centers, rate_centers, ["name", "prefixes"])
  centers = read_names(:rate_centers, center_rows)
  Reference {
    centers_by_prefix: read_prefixes(center_rows),
    carriers: read_names(:carriers, read_rows(:carriers, carriers, ["name"])),
    consolidations: read_consolidations(consolidations, centers),
    centers,
  }
}

// The rate center that lists the number's prefix, before any consolidation is applied.
pub fn Reference.center_of(self, number: Number) -> Str? {
  try @centers_by_prefix.get(number.prefix)
}

type Row { file: File, line: Size, cells: List<Text> }

fn Row.error(self, problem: Str) -> BadFile {
  BadFile { file: @file, problem: "line {@line}: {problem}" }
}

// Returns each row's cells in the given columns, trimmed. Any other columns are ignored.
fn read_rows(file: File, text: Str, columns: [Str]) -> List<Row> {
  var rows = List<Row>()
  {
    var reader = csv.named_reader(text, ',')
    reader.rename_columns(name => unicode.name_key(name))
    positions = columns.map(
      column => reader.names.find_where(name => name == column)
        else fail BadFile { file, problem: "the first line has no column called \"{column}\"" }
    )
    while reader.next() {
      cells = positions.map(position => copy unicode.trim(reader.row[position]))
      rows.push(Row { file, line: reader.line, cells })
    }
  } catch csv.ParseError(e) {
    fail BadFile { file, problem: "{e}" }
  }

  rows
}

// The name is each row's first cell.
fn read_names(file: File, rows: [Row]) -> Names {
  if rows.is_empty() { fail BadFile { file, problem: "it lists no names" } }
  var names = Names()
  for row in rows {
    name = row.cells[0]
    if name.is_empty() { fail row.error("the name is blank") }

    // A line break or an escape in a name could pass for a part of the answer.
    if printf.replace_control_chars(name) != name {
      fail row.error("the name has a control character")
    }

    if not names.add(name) { fail row.error("\"{name}\" is listed twice") }
  }

  names
}

fn read_prefixes(center_rows: [Row]) -> Map<Prefix, Text> {
  var centers = Map<Prefix, Text>()
  for row in center_rows {
    for word in row.cells[1].words() {
      prefix = Prefix.parse(word) else fail row.error("\"{word}\" isn't a prefix such as 503-555")
      if centers.get(prefix) is some(owner) {
        fail row.error("{prefix} is already listed for \"{owner}\"")
      }

      centers[prefix] = row.cells[0]
    }
  }

  centers
}

fn read_consolidations(text: Str, centers: Names) -> Consolidations {
  rows = read_rows(:consolidations, text, ["absorbed", "into", "effective"])
  steps = rows.map(row => Consolidation {
    absorbed: row.center(0, centers),
    into: row.center(1, centers),
    effective: Date.read(row.cells[2])
      else fail row.error("\"{row.cells[2]}\" isn't a date such as 2027-01-31"),
  })

  Consolidations.of(steps) catch conflict {
    match conflict {
      :absorbed_twice(first, second) => fail rows[second].error(
        "\"{steps[second].absorbed}\" is already absorbed on line {rows[first].line}"
      )
      :cycle(cycle) => {
        onward = cycle.map(step => " -> {step.into}").join("")
        fail BadFile {
          file: :consolidations,
          problem: "there's a cycle: {cycle[0].absorbed}{onward}",
        }
      }
    }
  }
}

fn Row.center(self, column: Size, centers: Names) -> Text {
  centers.find(@cells[column])
    else fail @error("\"{@cells[column]}\" isn't in {File.rate_centers.file_name}")
}
