// Tab and Up in the line editor.
import tasks
import server/scenarios { HostProcess, write_file }
import ./fixtures { replace_in_file, with_aliases, with_desk, with_lookalikes, with_numbered_names }
import ./steps { NameQuestion, press, screen, start_at_terminal }

test "Tab completes carriers and rate centers" with scenarios {
  with_desk(() => {
    process = start_at_terminal()
    press(process, "212-555-0100\r", "Number's rate center:")
    press(process, "sh\t", "Number's rate center: Ash")
    press(process, "\r", "Losing carrier:")
    press(process, "WIRE\t", "Losing carrier: Acme Wireless")
    press(process, "\r", "Destination:")
    press(process, "hill\t", "Cedar Hill")
    expect screen(process).contains("Birch Hill")
    press(process, " b\t", "Destination: Birch Hill")
    press(process, "\r", "Port date:")
    press(process, "2024-07-14\r", "Number:")
    expect screen(process).contains("NO: on 2024-07-14 the number is in Ash,")
    process.type_text("\u{4}")
    expect process.wait_for_exit(1s) == 0
  })
}

test "Tab doesn't choose among several matches, and Ctrl-D partway is an error" with scenarios {
  with_desk(() => {
    process = start_at_terminal()
    press(process, "503-555-0142\rwire\r", "Destination:")
    press(process, "{each("hill", "bir")}\t\r", "Destination (a number from the list, or a name):")
    press(process, "1\r", "  Birch Hill\nPort date:")
    process.type_text("\u{4}")
    expect process.wait_for_exit(1s) == 1
  })
}

test "Tab and Enter ask about a name that Enter alone would ask about" with scenarios {
  with_desk(() => {
    write_file(
      "ref/rate_centers.csv",
      "name,prefixes\nAsh,503-555\nSalem,\nSalem Heights,\n\"Portland, ME\",\n",
    )
    write_file("ref/consolidations.csv", "absorbed,into,effective\n")
    process = start_at_terminal()
    press(process, "503-555-0142\rwire\r", "Destination:")
    typed = each("sal", "Portland, OR")
    press(process, "{typed}\t\r", "Destination (a number from the list, or a name):")
  })
}

test "Tab and Enter take nothing, however many matches begin with a whole name" with scenarios {
  zones = each(1, 8, 9, 10, 100, 1000)
  more_centers = "Salem,\n" + List.filled_by(zones, at => "Salem Zone {at + 1},\n").join("")
  with_lookalikes(more_centers: more_centers, () => {
    process = start_at_terminal()
    press(process, "503-555-0142\rharb\r", "Destination:")
    press(process, "sal\t\r", "Destination (a number from the list, or a name):")
    expect screen(process).contains("Destination: sal\n  1. Salem\n")
  })
}

test "Tab doesn't fill in a name that only ends with the town that's typed" with scenarios {
  with_lookalikes(() => {
    process = start_at_terminal()
    press(process, "503-555-0142\rharb\r", "Destination:")
    press(
      process,
      "Salem, OR\t\r",
      "  1. West Salem, OR\nDestination (a number from the list, or a name):",
    )
  })
}

test "Tab doesn't turn a number from the list into another name" with scenarios {
  with_desk(() => {
    write_file("ref/carriers.csv", "name\nAcme East\nAcme North\nAcme Wireless\nLevel 3\n")
    process = start_at_terminal()
    press(
      process,
      "503-555-0142\racme\r",
      "3. Acme Wireless\nLosing carrier (a number from the list, or a name):",
    )
    press(process, "3\t\r", "  Acme Wireless\nDestination:")
  })
}

test "Tab doesn't turn a search into a number from the list" with scenarios {
  with_desk(() => {
    write_file("ref/carriers.csv", "name\nCascade Telephone\nCascade Wireless\n2\n")
    process = start_at_terminal()
    press(
      process,
      "503-555-0142\rcascade\r",
      "2. Cascade Telephone\nLosing carrier (a number from the list, or a name):",
    )
    press(process, "２{each("", "\t")}\r", "２\n  2\nDestination:")
  })
}

test "Tab fills in an alias's listed name, unless Enter would ask about it" with scenarios {
  with_aliases(() => {
    replace_in_file("ref/rate_centers.csv", "Cañon Quay", `"Quay, WA"`)
    process = start_at_terminal()
    press(process, "503-555-0142\rquickline\t", "Losing carrier: Harbor Fiber")
    press(process, "\r", "Destination:")
    press(
      process,
      "quay, wa\t\r",
      "quay, wa\n  1. Elk Harbor, WA\nDestination (a number from the list, or a name):",
    )
  })
}

test "further Tabs step through the matches" with scenarios {
  with_desk(() => {
    process = start_at_terminal()
    press(process, "503-555-0142\rwire\r", "Destination:")
    (keys, name) = each(("bir\t\t\t", "Birch Falls"), ("cdr\t\t", "Cedar Hill"))
    press(process, "{keys}\r\r", "  {name}\nPort date:")
  })
}

const up = "\u{1b}[A"

test "Up recalls the name that digits chose" with scenarios {
  with_numbered_names(() => {
    question = each(NameQuestion.all)
    process = start_at_terminal()
    press(process, question.keys_before() + "salem\r", question.choosing())
    expect screen(process).contains("  1. Salem, OR\n")
    press(process, "1\r" + question.keys_after(), "applies)\n\nNumber:")
    press(process, question.keys_before() + up, "{question.label}: Salem, OR")
    press(process, "\r", "  Salem, OR\n{question.next_label}:")
  })
}

test "Up skips digits that the list didn't have, and recalls the rest as it was typed"
    with scenarios {
  with_numbered_names(() => {
    question = each(NameQuestion.all)
    process = start_at_terminal()
    asking = question.choosing()
    press(process, question.keys_before() + "9\r SALEM\r7\r3x\r0\r", "0.\n{asking}")
    for recalled in ["3x", " SALEM", "9"] { press(process, up, "{asking} {recalled}") }
  })
}

// What these keys do among the numbered names depends on the list that's in force, if there is one.
table Entry  | keys: Str {
  several    | "salem"
  every_name | "e"
  with_comma | "salem, inc."
  first      | "1"
  second     | "2"
  padded     | " 02 "
  beyond     | "7"
  full_width | "２"
  completed  | "zone\t"
  stepped    | "salem\t\t\r"
  slip       | "3x"
}

type Entries = List<Entry> where it.size <= 4

// Presses the keys and Enter, and returns the name that's echoed, unless the question is repeated.
fn name_taken(process: HostProcess, label: Str, keys: Str) -> Text? {
  process.type_text("{keys}\r")
  _ = tasks.sleep(1s)
  shown = screen(process)
  [.., echo, question] = shown.trim_end().lines() else panic("a reply and a question are shown")
  if question.starts_with(label) { none } else { echo.trim() }
}

test "however a name was taken, Up and Enter take it again in the next request" (entries: Entries)
    with scenarios {
  with_numbered_names(() => {
    question = each(NameQuestion.all)
    process = start_at_terminal()
    press(process, question.keys_before(), "{question.label}:")

    // The last two take a name, if the others haven't.
    for entry in entries + [Entry.several, Entry.first] {
      name = name_taken(process, question.label, entry.keys) else continue
      press(process, question.keys_after(), "applies)\n\nNumber:")
      press(process, question.keys_before(), "{question.label}:")
      expect name_taken(process, question.label, up) == name
      return
    }

    panic("no name was taken")
  })
}
