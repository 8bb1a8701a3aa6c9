// Reads the three reference files, and refuses them if they don't make sense together.
import time { Date }
import unicode
import ./consolidations { Conflict, Consolidation, Consolidations }
import ./csv_file
import ./names { Names, has_control_character, is_same_name }
import ./phone { Number, Prefix }

pub table File   | file_name: Str {
  rate_centers   | "rate_centers.csv"
  carriers       | "carriers.csv"
  consolidations | "consolidations.csv"
}

pub data BadFile { file: File, problem: Text }

pub type Reference {
  pub readonly centers: Names,
  pub readonly carriers: Names,
  pub readonly consolidations: Consolidations,
  centers_by_prefix: Map<Prefix, Text>,
}
  // Centers are compared by their spelling, so each has to be spelled as it's listed.
  claim every _, center in @centers_by_prefix { @centers.all.has(center) }
  claim every step: Consolidation {
    if @consolidations.has(step) {
      @centers.all.has(step.absorbed) and @centers.all.has(step.into)
    }
  }

// Each argument is the text of a CSV file.
pub fn Reference.parse(rate_centers: Str, carriers: Str, consolidations: Str) -> Reference {
  // What's loaded is just what the rows of the files say.
  claim if succeeds and read_center_rows(rate_centers) returns rows {
    are_names_of(result.centers, rows)
      and are_aliases_of(result.centers, rows)
      and are_prefixes_of(result.centers_by_prefix, rows)
  }

  claim if succeeds and read_carrier_rows(carriers) returns rows {
    are_names_of(result.carriers, rows) and are_aliases_of(result.carriers, rows)
  }

  claim if succeeds and read_consolidation_rows(consolidations) returns rows {
    are_consolidations_of(result.consolidations, rows, result.centers)
  }

  center_rows = read_center_rows(rate_centers)
  centers = read_names(:rate_centers, center_rows)
  Reference {
    centers_by_prefix: read_prefixes(center_rows),
    carriers: read_names(:carriers, read_carrier_rows(carriers)),
    consolidations: read_consolidations(read_consolidation_rows(consolidations), centers),
    centers,
  }
}

// The rate center that lists the number's prefix, before any consolidation is applied.
pub fn Reference.center_of(self, number: Number) -> Str? {
  claim result == @centers_by_prefix.get(number.prefix)
  claim if result is some(center) { @centers.all.has(center) }

  try @centers_by_prefix.get(number.prefix)
}

// The line of a file where a row begins.
data Place { file: File, line: Size }

fn Place.error(self, problem: Str) -> BadFile {
  BadFile { file: @file, problem: "line {@line}: {problem}" }
}

// A rate center or a carrier, as its row gives it. A carrier has no prefixes.
data NameRow { place: Place, name: Text, aliases: List<Text>, prefixes: Text = "" }

data ConsolidationRow { place: Place, absorbed: Text, into: Text, effective: Text }

fn read_center_rows(text: Str) -> List<NameRow> {
  read_rows(
    :rate_centers,
    text,
    ["name", "prefixes", "aliases"],
    (place, [name, prefixes, aliases]) => {
      NameRow { place, name, prefixes, aliases: split_aliases(aliases) }
    },
  )
}

fn read_carrier_rows(text: Str) -> List<NameRow> {
  read_rows(:carriers, text, ["name", "aliases"], (place, [name, aliases]) => {
    NameRow { place, name, aliases: split_aliases(aliases) }
  })
}

fn read_consolidation_rows(text: Str) -> List<ConsolidationRow> {
  read_rows(
    :consolidations,
    text,
    ["absorbed", "into", "effective"],
    (place, [absorbed, into, effective]) => {
      ConsolidationRow { place, absorbed, into, effective }
    },
  )
}

// Of the columns, only `aliases` may be left out of the file.
fn read_rows<T: Owned, n>(
  file: File,
  text: Str,
  columns: [Str; n],
  make_row: fn(Place, [Str; n]) -> T,
) -> List<T> {
  csv_file.read_rows(text, columns, optional: ["aliases"], (line, cells) => {
    make_row(Place { file, line }, cells)
  }) catch e {
    fail BadFile { file, problem: e.problem }
  }
}

fn split_aliases(cell: Str) -> List<Text> {
  if cell.is_empty() { return [] }  // Most are, and this saves building a list for each.
  cell.split(';').map(part => copy unicode.trim(part)).filter(alias => not alias.is_empty())
}

spec fn are_names_of(names: Names, rows: [NameRow]) -> Bool {
  names.all.size == rows.size and every at, row in rows { names.all[at] == row.name }
}

spec fn NameRow.has_alias(self, written: Str) -> Bool {
  any alias in @aliases { is_same_name(written, alias) }
}

// Each of a row's aliases means that row's name.
spec fn has_aliases_of(names: Names, rows: [NameRow]) -> Bool {
  every row in rows {
    every alias in row.aliases { names.means(alias, row.name) }
  }
}

// Nothing means a name but that name and the aliases in its row.
spec fn has_only_aliases_of(names: Names, rows: [NameRow]) -> Bool {
  every written: Text, name: Text {
    if names.means(written, name) {
      is_same_name(written, name) or any row in rows { name == row.name and row.has_alias(written) }
    }
  }
}

spec fn are_aliases_of(names: Names, rows: [NameRow]) -> Bool {
  has_aliases_of(names, rows) and has_only_aliases_of(names, rows)
}

fn read_names(file: File, rows: [NameRow]) -> Names {
  claim if succeeds { are_names_of(result, rows) }
  claim if succeeds { are_aliases_of(result, rows) }

  if rows.is_empty() { fail BadFile { file, problem: "it lists no names" } }
  var names = Names()
  for row in rows {
    name = row.name
    if name.is_empty() { fail row.place.error("the name is blank") }
    if has_control_character(name) { fail row.place.error("the name has a control character") }
    if not names.add(name) { fail row.place.error("\"{name}\" is listed twice") }
  }

  // These come last, so that an alias is checked against the names in later rows too.
  for position, row in rows { add_aliases(edit names, row, position) }

  names
}

fn add_aliases(edit names: Names, row: NameRow, position: Size) {
  require position < names.all.size
  claim names.all == old names.all
  claim if succeeds {
    every alias in row.aliases { names.means(alias, names.all[position]) }
  }

  claim every written: Text, name: Text {
    if (old names).means(written, name) { names.means(written, name) }
  }

  claim every written: Text, name: Text {
    if names.means(written, name) {
      (old names).means(written, name) or (name == names.all[position] and row.has_alias(written))
    }
  }

  for alias in row.aliases {
    if has_control_character(alias) { fail row.place.error("an alias has a control character") }
    if not names.add_alias(alias, position) {
      meant = names.find_by_name_or_alias(alias)
        else panic("only an alias that means a name is turned down")
      fail row.place.error("the alias \"{alias}\" already means \"{meant}\"")
    }
  }
}

spec fn NameRow.lists(self, prefix: Prefix) -> Bool {
  any word in @prefixes.word_list() { prefix.is_written_as(word) }
}

// Every prefix that a row lists leads to that row's center, and no other prefix leads anywhere.
spec fn are_prefixes_of(centers: Map<Prefix, Text>, rows: [NameRow]) -> Bool {
  every prefix: Prefix {
    every row in rows {
      if row.lists(prefix) { centers.get(prefix) == row.name }
    } and (not centers.has(prefix) or any row in rows { row.lists(prefix) })
  }
}

fn read_prefixes(center_rows: [NameRow]) -> Map<Prefix, Text> {
  claim if succeeds { are_prefixes_of(result, center_rows) }

  var centers = Map<Prefix, Text>()
  for row in center_rows { add_prefixes(edit centers, row) }

  centers
}

fn add_prefixes(edit centers: Map<Prefix, Text>, row: NameRow) {
  claim if succeeds {
    every prefix: Prefix {
      if row.lists(prefix) {
        not (old centers).has(prefix) and centers.get(prefix) == row.name
      } else {
        centers.get(prefix) == (old centers).get(prefix)
      }
    }
  }

  words = row.prefixes.words().list()
  for at, word in words {
    invariant every prefix: Prefix {
      if any done in words[..at] { prefix.is_written_as(done) } {
        not (old centers).has(prefix) and centers.get(prefix) == row.name
      } else {
        centers.get(prefix) == (old centers).get(prefix)
      }
    }

    prefix =
      Prefix.parse(word) else fail row.place.error("\"{word}\" isn't a prefix such as 503-555")
    if centers.get(prefix) is some(owner) {
      fail row.place.error("{prefix} is already listed for \"{owner}\"")
    }

    centers[prefix] = row.name
  }
}

spec fn ConsolidationRow.says(self, step: Consolidation, centers: Names) -> Bool {
  centers.all.has(step.absorbed)
    and is_same_name(step.absorbed, @absorbed)
    and centers.all.has(step.into)
    and is_same_name(step.into, @into)
    and Date.parse(@effective) == step.effective
}

// There's a consolidation for every row, and a row for every consolidation.
spec fn are_consolidations_of(
  known: Consolidations,
  rows: [ConsolidationRow],
  centers: Names,
) -> Bool {
  every row in rows {
    any step: Consolidation { known.has(step) and row.says(step, centers) }
  }
    and every step: Consolidation {
      if known.has(step) {
        any row in rows { row.says(step, centers) }
      }
    }
}

fn read_consolidations(rows: [ConsolidationRow], centers: Names) -> Consolidations {
  claim if succeeds { are_consolidations_of(result, rows, centers) }

  steps = rows.map(row => Consolidation {
    absorbed: listed_center(row.absorbed, centers, row.place),
    into: listed_center(row.into, centers, row.place),
    effective: Date.read(row.effective)
      else fail row.place.error("\"{row.effective}\" isn't a date such as 2027-01-31"),
  })

  Consolidations.of(steps) catch conflict {
    match conflict {
      :absorbed_twice(first, second) => fail rows[second].place.error(
        "\"{steps[second].absorbed}\" is already absorbed on line {rows[first].place.line}"
      )
      :cycle(cycle) => {
        onward = cycle.map(step => " -> {step.into}").join("")
        fail BadFile {
          file: :consolidations,
          problem: "there's a cycle: {cycle[0].absorbed}{onward}",
        }
      }
    }
  }
}

// The center's name as it's listed. An alias won't do.
fn listed_center(written: Str, centers: Names, place: Place) -> Text {
  claim if succeeds { centers.all.has(result) and is_same_name(result, written) }

  centers.find_by_name(written)
    else fail place.error("\"{written}\" isn't in {File.rate_centers.file_name}")
}
