// These tests run the real main on a simulated machine.
import server/scenarios { CommandResult, becomes_true, run_command, start_command, write_file }

fn with_desk(scene: fn()) {
  scenarios.run(
    main,
    autostart: false,
    files: [
      (
        "ref/rate_centers.csv",
        "name,prefixes\nAsh,503-555\nBirch Falls,\nBirch Hill,\nCedar Hill,\n",
      ),
      ("ref/carriers.csv", "name\nAcme Wireless\nAcme Telephone\n"),
      ("ref/consolidations.csv", "absorbed,into,effective\nAsh,Birch Hill,2024-07-15\n"),
    ],
    scene,
  )
}

test "a request is answered line by line" with scenarios {
  with_desk(() => {
    expect run_command("ref", input: "503-555-0142\r\nwire\nbir hil\n2024-07-15") == CommandResult {
      stdout: """
        Number:
          503-555-0142 is in Ash
        Losing carrier:
          Acme Wireless
        Destination:
          Birch Hill
        Port date:
        Move 503-555-0142 to Birch Hill, leaving Acme Wireless?
        YES: on 2024-07-15 both are in Birch Hill.
          Number's rate center: Ash
            absorbed into Birch Hill on 2024-07-15
          Destination: Birch Hill (no consolidation applies)

        Number:

        """,
    }
  })
}

test "each question is printed before its answer is read" with scenarios {
  with_desk(() => {
    process = start_command("ref")
    expect becomes_true(1s, () => process.stdout() == "Number:\n")
    process.type_bytes([0xff, '\n'])
    expect becomes_true(1s, () => process.stdout().ends_with("such as 503-555-0142.\nNumber:\n"))
    process.close_input()
    expect process.wait_for_exit(1s) == 0
  })
}

test "input that ends partway through a request is an error" with scenarios {
  with_desk(() => {
    expect run_command("ref", input: "503-555-0142\n") == CommandResult {
      exit_code: 1,
      stdout: "Number:\n  503-555-0142 is in Ash\nLosing carrier:\n",
      stderr: "porting-desk: the input ended partway through a request\n",
    }
  })
}

test "a cycle is refused before any question is asked" with scenarios {
  with_desk(() => {
    write_file(
      "ref/consolidations.csv",
      "absorbed,into,effective\nAsh,Birch Hill,2020-01-01\nBirch Hill,Ash,2030-01-01\n",
    )
    expect run_command("ref") == CommandResult {
      exit_code: 2,
      stderr: "porting-desk: consolidations.csv: there's a cycle: Ash -> Birch Hill -> Ash\n",
    }
  })
}

test "a missing folder or argument is reported" with scenarios {
  with_desk(() => {
    expect run_command("x") == CommandResult {
      exit_code: 2,
      stderr: "porting-desk: \"x/rate_centers.csv\": no such file or folder\n",
    }

    expect run_command("").exit_code == 2
    expect run_command("--help").stdout.contains("usage: porting-desk")
  })
}

test "a reader that goes away ends the tool with 141" with scenarios {
  with_desk(() => {
    process = start_command("ref")
    process.close_output()
    process.type_text("503-555-0142\n")
    expect process.wait_for_exit(1m) == 141
  })
}
