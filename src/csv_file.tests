test "an optional column is read if it's there, and is blank if it isn't" {
  expect read_rows(" Note,name\n hi ,Ash\n", ["name"], ["note"])
    == [Row { line: 2, cells: ["Ash", "hi"] }]
  expect read_rows("name\nAsh\n", ["name"], ["note"]) == [Row { line: 2, cells: ["Ash", ""] }]
}

test "a row's line counts blank lines, and line breaks inside cells" {
  text = "\nname\n\"A\n\nsh\"\n\n\nBirch\nCedar".replace("\n", each("\n", "\r\n"))
  expect read_rows(text, ["name"]).map(row => row.line) == [3, 8, 9]
}
