// Each row's line, and its name.
fn read_names(text: Str) -> List<(Size, Text)> {
  read_rows(text, ["name"], (line, [name]) => (line, copy name))
}

test "an optional column is read if it's there, and is blank if it isn't" {
  (text, expected) = each((" Note,name\n hi ,Ash\n", "hi"), ("name\nAsh\n", ""))
  rows = read_rows(text, ["name", "note"], optional: ["note"], (line, [name, note]) => {
    (line, copy name, copy note)
  })

  expect rows == [(2, "Ash", expected)]
}

test "a row's line counts blank lines, and line breaks inside cells" {
  text = "\nname\n\"A\n\nsh\"\n\n\nBirch\nCedar".replace("\n", each("\n", "\r\n"))
  expect read_names(text).map(((line, _)) => line) == [3, 8, 9]
}

// What a person may put in a column that's ignored. A ditto mark isn't quoted, as it should be.
table Note     | written: Str {
  blank        | ""
  word         | "rush"
  ditto        | `"`
  spaced_ditto | "\" \t\u{a0}"
}

// The first is the line that names the columns.
type NotedLines = List<(Note, Note)> where 2 <= it.size <= 5

test "ditto marks never hide a row, wherever they are" (lines: NotedLines) {
  names = List.filled_by(lines.size, at => if at == 0 { "name" } else { "Town {at}" })
  var written = List<Text>()
  for at, (before, after) in lines { written.push("{before.written},{names[at]},{after.written}") }

  text = written.join(each("\n", "\r\n")) + each("", "\n")
  rows = read_names(text) catch Malformed(_) { return }
  expect rows.map(((_, name)) => copy name) == names[1..]
}

table Piece | written: Str {
  space     | " "
  wide      | "\u{3000}"
  comma     | ","
  lf        | "\n"
  crlf      | "\r\n"
  quote     | `""`
  letter    | "é"
}

type Pieces = List<Piece> where it.size <= 4

test "a cell is refused exactly when it has several lines, and begins with a comma or a line break" (
  pieces: Pieces,
) {
  cell = "\"" + pieces.map(piece => piece.written).join("") + "\""
  (text, line) = each(
    ("\nname,{cell}\nAsh,\nBirch,\n", 2),
    ("name,note\nAsh,\n{cell},\n", 3),
    ("name,note\n\n\"A\nsh\",\n\"Bi\nrch\",{cell}", 5),
  )

  first = pieces.first_where(piece => piece is not (:space | :wide))
  if pieces.any(piece => piece is :lf | :crlf) and first is some(:comma | :lf | :crlf) {
    _ = read_names(text) catch e {
      expect e.problem.starts_with("line {line}: ")
      return
    }

    panic("the file wasn't refused")
  }

  expect read_names(text).size == 2
}
