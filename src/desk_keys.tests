test "a number or a date is never completed with a name" {
  var desk = new_desk()
  expect desk.completions("7").is_empty()
  _ = desk.talk(["503-555-0142", "wire"])
  expect desk.completions("7") == ["Zone 7"]
  _ = desk.hear("ash")
  expect desk.completions("7").is_empty()
}

test "Tab offers an alias's listed name, and nothing more for part of an alias" {
  desk = desk_with_aliases()
  expect desk.completions(each(" old quarry ", "fall")) == ["Birch Hill"]
  expect desk.completions("old q").is_empty()
  expect desk.completions("fal") == ["Birch Falls"]
  expect desk.completions("falls, or") == ["Birch Falls", ""]
  expect desk.completions("ash") == ["Ash", "Ashby", ""]
}

test "Tab doesn't turn an alias into a number from the list" {
  var desk = desk_with_aliases()
  expect desk.completions("one") == ["1"]
  _ = desk.hear("birch")
  expect desk.completions("one") == ["1", ""] and desk.completions("2").is_empty()
}

// Generated names are short and have few characters, so that one often begins or matches another.
table Stroke | typed: Str {
  a          | "a"
  b          | "B"
  one        | "1"
  space      | " "
}

type Strokes = List<Stroke> where 1 <= it.size <= 3

fn spell(strokes: [Stroke]) -> Text { strokes.map(stroke => stroke.typed).join("") }

// The line editor as its docs describe it: Tab fills in the only completion, or the beginning that
// they all share, or else lists them and leaves the line as it is.
fn Desk.line_after_tab(self, typed: Str) -> Text {
  candidates = @completions(typed)
  var common = candidates.first() else return typed
  for candidate in candidates { common = common.common_prefix(candidate) }
  if candidates.size == 1 or common.size > typed.size { common } else { typed }
}

test "one Tab never changes what Enter does" (endings: List<Strokes>, strokes: Strokes) {
  listed = Set.of(["AaB"] + endings.map(ending => "AaB{spell(ending).trim_end()}")).keys()
  var desk = new_desk("name,prefixes\n{listed.join(",\n")},\n", "")

  // The search for "aa" leaves a list showing, if there are several names.
  _ = desk.talk(["503-555-0142", each("", "aa")])
  typed = spell(strokes)
  var after_tab = copy desk
  expect after_tab.hear(desk.line_after_tab(typed)) == desk.hear(typed)
}

// Names may be all digits, and some of these are digits only to a search.
table Figure | typed: Str {
  one        | "1"
  two        | "2"
  wide_two   | "２"
  raised_two | "²"
  space      | " "
}

type Figures = List<Figure> where 1 <= it.size <= 2

test "one Tab never changes what Enter does with names that are digits" (
  drawn: List<Figures>,
  figures: Figures,
) {
  written = drawn.map(name => copy name.map(figure => figure.typed).join("").trim())
  listed = Set.of(["Ash", "Ashby"] + written.filter(name => not name.is_empty())).keys()
  var desk = new_desk("name,prefixes\n{listed.join(",\n")},\n", "")
  _ = desk.talk(["503-555-0142", "wire", each("", "as")])
  typed = figures.map(figure => figure.typed).join("")
  var after_tab = copy desk
  expect after_tab.hear(desk.line_after_tab(typed)) == desk.hear(typed)
}

test "one Tab never changes what Enter does with an alias" (strokes: Strokes, has_comma: Bool) {
  alias = "{spell(strokes).trim()}{if has_comma { "," } else { "" }}"
  owner = each(0..3)
  var rate_centers = "name,prefixes,aliases\n"
  for at, name in ["AaBa", "AaB, 1", "1111"] {
    rate_centers.add("\"{name}\",,\"{if at == owner { alias } else { "" }}\"\n")
  }

  var desk = new_desk(rate_centers, "")
  _ = desk.talk(["503-555-0142", each("", "aa")])
  var after_tab = copy desk
  expect after_tab.hear(desk.line_after_tab(alias)) == desk.hear(alias)
}
