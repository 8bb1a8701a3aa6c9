// These tests run the real main on a simulated machine.
import extra/tui
import server/scenarios {
  HostProcess, CommandResult, becomes_true, run_command, start_command, write_file,
}

fn with_desk(scene: fn()) {
  scenarios.run(
    main,
    autostart: false,
    files: [
      (
        "ref/rate_centers.csv",
        "name,prefixes\nAsh,503-555\nBirch Falls,\nBirch Hill,\nCedar Hill,\n",
      ),
      ("ref/carriers.csv", "name\nAcme Wireless\nAcme Telephone\n"),
      ("ref/consolidations.csv", "absorbed,into,effective\nAsh,Birch Hill,2024-07-15\n"),
    ],
    scene,
  )
}

test "a request is answered line by line" with scenarios {
  with_desk(() => {
    expect run_command("ref", input: "503-555-0142\r\nwire\nbir hil\n2024-07-15") == CommandResult {
      stdout: """
        Number:
          503-555-0142 is in Ash
        Losing carrier:
          Acme Wireless
        Destination:
          Birch Hill
        Port date:
        Move 503-555-0142 to Birch Hill, leaving Acme Wireless?
        YES: on 2024-07-15 both are in Birch Hill.
          Number's rate center: Ash
            absorbed into Birch Hill on 2024-07-15
          Destination: Birch Hill (no consolidation applies)

        Number:

        """,
    }
  })
}

test "each question is printed before its answer is read" with scenarios {
  with_desk(() => {
    process = start_command("ref")
    expect becomes_true(1s, () => process.stdout() == "Number:\n")
    process.type_bytes([0xff, '\n'])
    expect becomes_true(1s, () => process.stdout().ends_with("such as 503-555-0142.\nNumber:\n"))
    process.close_input()
    expect process.wait_for_exit(1s) == 0
  })
}

test "input that ends partway through a request is an error" with scenarios {
  with_desk(() => {
    expect run_command("ref", input: "503-555-0142\n") == CommandResult {
      exit_code: 1,
      stdout: "Number:\n  503-555-0142 is in Ash\nLosing carrier:\n",
      stderr: "porting-desk: the input ended partway through a request\n",
    }
  })
}

test "a cycle is refused before any question is asked" with scenarios {
  with_desk(() => {
    write_file(
      "ref/consolidations.csv",
      "absorbed,into,effective\nAsh,Birch Hill,2020-01-01\nBirch Hill,Ash,2030-01-01\n",
    )
    expect run_command("ref") == CommandResult {
      exit_code: 2,
      stderr: "porting-desk: consolidations.csv: there's a cycle: Ash -> Birch Hill -> Ash\n",
    }
  })
}

test "a missing folder or argument is reported" with scenarios {
  with_desk(() => {
    expect run_command("x") == CommandResult {
      exit_code: 2,
      stderr: "porting-desk: \"x/rate_centers.csv\": no such file or folder\n",
    }

    expect run_command("").exit_code == 2
    expect run_command("--help").stdout.contains("usage: porting-desk")
  })
}

test "a reader that goes away ends the tool with 141" with scenarios {
  with_desk(() => {
    process = start_command("ref")
    process.close_output()
    process.type_text("503-555-0142\n")
    expect process.wait_for_exit(1m) == 141
  })
}

fn screen(process: HostProcess) -> Text {
  var pane = tui.Pane.new(80, 24, 0)
  _ = pane.push(process.terminal_output().bytes)
  pane.frame(0).text()
}

// Types the keys, and waits for the screen to end with the text.
fn press(process: HostProcess, keys: Str, expected: Str) {
  process.type_text(keys)
  expect becomes_true(1s, () => screen(process).trim_end().ends_with(expected))
}

fn start_at_terminal() -> HostProcess {
  process = start_command("ref", has_terminal: true)
  press(process, "", "Number:")
  process
}

test "Tab completes carriers and rate centers" with scenarios {
  with_desk(() => {
    process = start_at_terminal()
    press(process, "212-555-0100\r", "Number's rate center:")
    press(process, "sh\t", "Number's rate center: Ash")
    press(process, "\r", "Losing carrier:")
    press(process, "WIRE\t", "Losing carrier: Acme Wireless")
    press(process, "\r", "Destination:")
    press(process, "hill\t", "Cedar Hill")
    expect screen(process).contains("Birch Hill")
    press(process, " b\t", "Destination: Birch Hill")
    press(process, "\r", "Port date:")
    press(process, "2024-07-14\r", "Number:")
    expect screen(process).contains("NO: on 2024-07-14 the number is in Ash,")
    process.type_text("\u{4}")
    expect process.wait_for_exit(1s) == 0
  })
}

test "Ctrl-C drops the request and its list, and each question has its own history" with scenarios {
  with_desk(() => {
    process = start_at_terminal()
    press(process, "503-555-0142\r", "Losing carrier:")
    press(process, "acme\r", "Losing carrier (a number from the list, or a name):")
    press(process, "\u{3}", "Number:")
    press(process, "\u{1b}[A", "Number: 503-555-0142")
    press(process, "\r", "Losing carrier:")
    press(process, "\u{1b}[A", "Losing carrier: acme")
  })
}
