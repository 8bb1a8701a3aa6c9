import csv
import unicode
import ./helpers { date, row }

const good_centers = "name,prefixes\n\"Ash, OR\",503-555 971555\nBirch,\nCedar,541-555\n"
const good_carriers = "name\nAcme\n"
const header = "absorbed,into,effective\n"

fn refusal(
  centers: Str = good_centers,
  carriers: Str = good_carriers,
  consolidations: Str = header,
) -> Text? {
  _ = Reference.parse(centers, carriers, consolidations) catch e {
    return "{e.file.file_name}: {e.problem}"
  }

  none
}

fn number(text: Str) -> Number { Number.parse(text) else panic("a test's numbers are valid") }

test "a number's rate center is the one that lists its prefix" {
  reference = Reference.parse(good_centers, good_carriers, header)
  expect reference.centers.all == ["Ash, OR", "Birch", "Cedar"]
    and reference.carriers.all == ["Acme"]
  expect reference.center_of(number(each("503-555-0100", "971-555-0199"))) == "Ash, OR"
  expect reference.center_of(number("541-555-0100")) == "Cedar"
  expect reference.center_of(number("503-556-0100")) is none
}

test "every row is read, and every one of a center's prefixes" {
  var centers = "name,prefixes\n", carriers = "name\n", consolidations: Text = header
  for n in 0..30 {
    prefixes = List.filled_by(n, exchange => "{200 + n}-{200 + exchange}").join(" ")
    centers.add("Center {n},{prefixes}\n")
    carriers.add("Carrier {n}\n")
    if n > 0 {
      consolidations.add("Center {n},Center {n - 1},{2000 + n}-01-01\n")
    }
  }

  reference = Reference.parse(centers, carriers, consolidations)
  expect reference.centers.all == List.filled_by(30, n => "Center {n}")
  expect reference.carriers.all == List.filled_by(30, n => "Carrier {n}")
  expect reference.consolidations.resolve("Center 29", date("2029-01-01")).steps
    == List.filled_by(29, at => row("Center {29 - at}", "Center {28 - at}", "{2029 - at}-01-01"))
  for n in 0..30 {
    for exchange in 0..n {
      expect reference.center_of(number("{200 + n}-{200 + exchange}-0100")) == "Center {n}"
    }

    expect reference.center_of(number("{200 + n}-{200 + n}-0100")) is none
  }
}

test "each cell comes back as it was written, but for the space around it" (
  cells: List<(Text, Text)>,
) {
  long = "Long ".repeat(200) + "name"
  odd: List<(Text, Text)> = [("#1 \"A\", B", long), ("", ""), ("\u{a0}Peña\u{3000}", "a\r\nb")]
  var writer = csv.Writer.for_programs(',')

  // The columns that are ignored have names that are close to the real ones.
  writer.write_row(["old name", "name (old)", "prefixes", "nam", "name"])
  for (name, prefixes) in odd + cells { writer.write_row([name, "x", prefixes, "y", name]) }
  text = writer.take_text()
  if cells.any(((name, prefixes)) => looks_like_dittos(name) or looks_like_dittos(prefixes)) {
    expect read_center_rows(text) fails BadFile { file: :rate_centers, .. }
  } else {
    expect read_center_rows(text).map(found => (copy found.name, copy found.prefixes))
      == (odd + cells).map(((name, prefixes)) => (trimmed(name), trimmed(prefixes)))
  }
}

fn looks_like_dittos(cell: Str) -> Bool {
  cell.has('\n')
    and cell.char_list().first_where(c => c == '\n' or not c.is_space()) is some(',' | '\n')
}

fn trimmed(cell: Str) -> Text { unicode.trim(cell) }

test "a column that's named twice is refused, since either could be the one that's meant" {
  expect refusal(consolidations: "absorbed,into,effective,{each("effective", " Effective")}\n")
    == "consolidations.csv: two columns have the same name, on line 1"
}

test "columns go by name, and case, padding, other columns and a spreadsheet's marks don't matter" {
  text = "\u{feff}Effective, Into ,Order,Absorbed\r\n\r\n2020-01-01 , CEDAR,17,birch\r\n"
  known = Reference.parse(good_centers, good_carriers, text).consolidations
  expect known.resolve("Birch", date("2020-01-01")).end == "Cedar"
}

test "a cycle is refused, however its names are capitalized" {
  expect refusal(consolidations: "{header}Birch,cedar,2020-01-01\nCEDAR,birch,2999-01-01\n")
    == "consolidations.csv: there's a cycle: Birch -> Cedar -> Birch"
  expect refusal(consolidations: "{header}Birch,Birch,2020-01-01\n")
    == "consolidations.csv: there's a cycle: Birch -> Birch"
}

test "a bad consolidation is refused with its line" {
  expect refusal(consolidations: "{header}Birch,Cedar,2020-01-01\n\nBirch,\"Ash, OR\",2021-01-01\n")
    == `consolidations.csv: line 4: "Birch" is already absorbed on line 2`
  expect refusal(consolidations: header + each("Birch,Ced,2020-01-01", "Ced,Birch,2020-01-01"))
    == `consolidations.csv: line 2: "Ced" isn't in rate_centers.csv`
  expect refusal(consolidations: "{header}Birch,Cedar,2021-02-29")
    == `consolidations.csv: line 2: "2021-02-29" isn't a date such as 2027-01-31`
  expect refusal(consolidations: "{header}Birch,Cedar,")
    == `consolidations.csv: line 2: "" isn't a date such as 2027-01-31`
  expect refusal(consolidations: header + each(",Cedar,2020-01-01", "Birch,,2020-01-01"))
    == `consolidations.csv: line 2: "" isn't in rate_centers.csv`
  expect refusal(consolidations: "{header}Birch,Cedar")
    == "consolidations.csv: a row has a different number of cells than the header, on line 2"
}

test "an empty file, or one with no header, isn't taken to list no consolidations" {
  expect refusal(consolidations: each("", "Birch,Cedar,2020-01-01\n"))
    == `consolidations.csv: the first line has no column called "absorbed"`
}

test "bad names are refused" {
  expect refusal(carriers: "name\n") == "carriers.csv: it lists no names"
  expect refusal(carriers: "name\nAcme\nACME\n") == `carriers.csv: line 3: "ACME" is listed twice`
  expect refusal(carriers: "name\n\"A\nYES\"\n")
    == "carriers.csv: line 2: the name has a control character"
  expect refusal(centers: "name,prefixes\nPeña,\nPEN\u{303}A,\n")
    == "rate_centers.csv: line 3: \"PEN\u{303}A\" is listed twice"
  expect refusal(centers: "name,prefixes\n") == "rate_centers.csv: it lists no names"
  expect refusal(centers: "name,prefixes\n ,503-555\n")
    == "rate_centers.csv: line 2: the name is blank"
}

test "each alias is trimmed, and a blank one is ignored" {
  carriers = "Aliases,name\n\" ;Apex Tel ;;\u{a0}Añil, Inc.\t;\n\u{3000};\",Acme\n,Bolt\n"
  names = Reference.parse(good_centers, carriers, header).carriers
  expect names.all == ["Acme", "Bolt"]
  expect names.find_by_name_or_alias(each("apex tel", "AÑIL, INC.", "An\u{303}il, Inc.", "acme"))
    == "Acme"
  expect names.find_by_name_or_alias(each("", " ", ";", "Apex", "Apex  Tel", "Anil, Inc.")) is none
}

test "an alias with a control character is refused" {
  control = each("\n", "\t", "\u{1b}", "\u{9b}", "\u{2028}", "\u{202e}")
  expect refusal(carriers: "name,aliases\nAcme,\"Apex; A{control}B\"\n")
    == "carriers.csv: line 2: an alias has a control character"
  expect refusal(centers: "name,prefixes,aliases\nAsh,,\nBirch,,\"A{control}B\"\n")
    == "rate_centers.csv: line 3: an alias has a control character"
}

test "an alias that could mean two names is refused, whichever comes first" {
  expect refusal(carriers: "name,aliases\nAcme,Apex\nBolt,Zip; APEX\n")
    == `carriers.csv: line 3: the alias "APEX" already means "Acme"`
  expect refusal(centers: "name,prefixes,aliases\nAsh,,\nBirch,,ash\n")
    == `rate_centers.csv: line 3: the alias "ash" already means "Ash"`
  expect refusal(centers: "name,prefixes,aliases\nAsh,,BIRCH\nBirch,,\n")
    == `rate_centers.csv: line 2: the alias "BIRCH" already means "Birch"`
}

test "an alias may be repeated for its own name, or be shared by a center and a carrier" {
  reference = Reference.parse(
    "name,prefixes,aliases\nAsh,,Apex; APEX; ash; Acme\n",
    "name,aliases\nAcme,Apex; Ash\n",
    header,
  )
  written = each("Apex", "Ash", "Acme")
  expect reference.centers.find_by_name_or_alias(written) == "Ash"
    and reference.carriers.find_by_name_or_alias(written) == "Acme"
}

test "a consolidation can't give a center by its alias" {
  centers = "name,prefixes,aliases\nAsh,,\nBirch,,BRCH\n"
  expect refusal(centers, consolidations: "{header}{each("BRCH,Ash", "Ash,BRCH")},2020-01-01\n")
    == `consolidations.csv: line 2: "BRCH" isn't in rate_centers.csv`
}

test "a column of aliases among the consolidations is ignored, as any other is" {
  text = "absorbed,into,effective,aliases\nBirch,Cedar,2020-01-01,BRCH; a\u{1b}b\n"
  expect Reference.parse(good_centers, good_carriers, text).centers.find_by_name_or_alias("BRCH")
    is none
}

test "bad prefixes are refused" {
  expect refusal(centers: "name,prefixes\nAsh,503 555\n")
    == `rate_centers.csv: line 2: "503" isn't a prefix such as 503-555`
  expect refusal(centers: "name,prefixes\nAsh,503-555 971-555 541-555 541-155\n")
    == `rate_centers.csv: line 2: "541-155" isn't a prefix such as 503-555`
  expect refusal(centers: "name,prefixes\nAsh,503-555 971-555 503-555\n")
    == `rate_centers.csv: line 2: 503-555 is already listed for "Ash"`
  expect refusal(centers: "name,prefixes\nAsh,503-555\nBirch,503555\n")
    == `rate_centers.csv: line 3: 503-555 is already listed for "Ash"`
}

test "a damaged file is read or refused, without a panic" (
  file: File,
  position: u16,
  new_byte: u8?,
) {
  var texts: List<Text> = [good_centers, good_carriers, "{header}\"Ash, OR\",Birch,2020-01-01\n"]
  var damaged = copy texts[Int(file)].bytes
  at = Int(position) % damaged.size
  if new_byte is some(byte) { damaged[at] = byte } else { damaged.truncate(at) }
  texts[Int(file)] = damaged.utf8_lossy()
  _ = refusal(texts[0], texts[1], texts[2])
}
