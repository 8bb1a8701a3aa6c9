// The conversation a line at a time, as a script has it, and the mistakes that end one.
import server/scenarios { CommandResult, becomes_true, run_command, start_command }
import ./fixtures { three_towns, with_centers, with_desk, with_lookalikes }
import ./steps { each_mistake, entered, long_request, screen }

test "a request is answered line by line" with scenarios {
  with_desk(() => {
    expect run_command("ref", input: "503-555-0142\r\nwire\nbir hil\n2024-07-15") == CommandResult {
      stdout: """
        Number:
          503-555-0142 is in Ash
        Losing carrier:
          Acme Wireless
        Destination:
          Birch Hill
        Port date:
        Move 503-555-0142 to Birch Hill, leaving Acme Wireless?
        YES: on 2024-07-15 both are in Birch Hill.
          Number's rate center: Ash
            absorbed into Birch Hill on 2024-07-15
          Destination: Birch Hill (no consolidation applies)

        Number:

        """,
    }
  })
}

test "each question is printed before its answer is read" with scenarios {
  with_desk(() => {
    process = start_command("ref")
    expect becomes_true(1s, () => process.stdout() == "Number:\n")
    process.type_text("503-555-0142\n")
    expect becomes_true(1s, () => process.stdout().ends_with("is in Ash\nLosing carrier:\n"))
  })
}

test "text with a comma is taken only for a name that it begins" with scenarios {
  with_lookalikes(() => {
    input = """
      503-555-0142
      Harbor Fiber
      Salem, OR

      1
      2027-01-07
      207-555-0100
      Level 3
      Land, ME
      PORTLAND, m
      2027-01-07
      """
    expect run_command("ref", input: input) == CommandResult {
      stdout: """
        Number:
          503-555-0142 is in West Salem, OR
        Losing carrier:
          Harbor Fiber
        Destination:
          1. West Salem, OR
        Destination (a number from the list, or a name):
        Destination (a number from the list, or a name):
          West Salem, OR
        Port date:
        Move 503-555-0142 to West Salem, OR, leaving Harbor Fiber?
        YES: on 2027-01-07 both are in West Salem, OR.
          Number's rate center: West Salem, OR (no consolidation applies)
          Destination: West Salem, OR (no consolidation applies)

        Number:
          207-555-0100 is in Portland, ME
        Losing carrier:
          Level 3
        Destination:
          1. Portland, ME
        Destination (a number from the list, or a name):
          Portland, ME
        Port date:
        Move 207-555-0100 to Portland, ME, leaving Level 3?
        YES: on 2027-01-07 both are in Portland, ME.
          Number's rate center: Portland, ME (no consolidation applies)
          Destination: Portland, ME (no consolidation applies)

        Number:

        """,
    }
  })
}

test "text without a comma is taken from the beginnings of words, or from one piece"
    with scenarios {
  with_lookalikes(() => {
    input = "212-555-0142\nharb\nnew yo zo\n2027-01-07\n503-555-0142\nharb\nsalem\n2027-01-07\n"
    expect run_command("ref", input: input) == CommandResult {
      stdout: """
        Number:
          212-555-0142 is in New York Zone 12, NY
        Losing carrier:
          Harbor Fiber
        Destination:
          New York Zone 12, NY
        Port date:
        Move 212-555-0142 to New York Zone 12, NY, leaving Harbor Fiber?
        YES: on 2027-01-07 both are in New York Zone 12, NY.
          Number's rate center: New York Zone 12, NY (no consolidation applies)
          Destination: New York Zone 12, NY (no consolidation applies)

        Number:
          503-555-0142 is in West Salem, OR
        Losing carrier:
          Harbor Fiber
        Destination:
          West Salem, OR
        Port date:
        Move 503-555-0142 to West Salem, OR, leaving Harbor Fiber?
        YES: on 2027-01-07 both are in West Salem, OR.
          Number's rate center: West Salem, OR (no consolidation applies)
          Destination: West Salem, OR (no consolidation applies)

        Number:

        """,
    }
  })
}

test "a center that's absorbed into one that's already gone follows it from its own date"
    with scenarios {
  consolidations = """
    "Ash, OR","Birch, OR",2022-06-01
    "Birch, OR","Cedar, OR",2020-01-01
    """
  with_centers(three_towns, consolidations, () => {
    input = "503-555-0100\nharb\nbirch\n2022-05-31\n503-555-0100\nharb\nbirch\n2022-06-01\n"
    expect run_command("ref", input: input) == CommandResult {
      stdout: """
        Number:
          503-555-0100 is in Ash, OR
        Losing carrier:
          Harbor Fiber
        Destination:
          Birch, OR
        Port date:
        Move 503-555-0100 to Birch, OR, leaving Harbor Fiber?
        NO: on 2022-05-31 the number is in Ash, OR, but the destination is in Cedar, OR.
          Number's rate center: Ash, OR (no consolidation applies)
          Destination: Birch, OR
            absorbed into Cedar, OR on 2020-01-01

        Number:
          503-555-0100 is in Ash, OR
        Losing carrier:
          Harbor Fiber
        Destination:
          Birch, OR
        Port date:
        Move 503-555-0100 to Birch, OR, leaving Harbor Fiber?
        YES: on 2022-06-01 both are in Cedar, OR.
          Number's rate center: Ash, OR
            absorbed into Birch, OR on 2022-06-01
            absorbed into Cedar, OR on 2020-01-01
          Destination: Birch, OR
            absorbed into Cedar, OR on 2020-01-01

        Number:

        """,
    }
  })
}

test "a list shows nine names and counts the rest, and its last can be chosen" with scenarios {
  zones = List.filled_by(12, at => "Zone {10 + at},,\n").join("")
  with_centers("\"Ash, OR\",503-555,\n{zones}", () => {
    input = "503-555-0100\nharb\nzone\n9\n"
    expect run_command("ref", input: input) == CommandResult {
      exit_code: 1,
      stderr: "porting-desk: the input ended partway through a request\n",
      stdout: """
        Number:
          503-555-0100 is in Ash, OR
        Losing carrier:
          Harbor Fiber
        Destination:
          1. Zone 10
          2. Zone 11
          3. Zone 12
          4. Zone 13
          5. Zone 14
          6. Zone 15
          7. Zone 16
          8. Zone 17
          9. Zone 18
          And 3 more. Type more of the name to see them.
        Destination (a number from the list, or a name):
          Zone 18
        Port date:

        """,
    }
  })
}

test "a number may have any punctuation, and a search needs no accent or curly apostrophe"
    with scenarios {
  centers = """
    "Peña Blanca, NM",505-555,
    "O’Fallon, IL",,
    "Ash, OR",541-555,
    """
  with_centers(centers, () => {
    input = """
      505555010.0
      level
      pena
      2027-02-01
      +1 (618) 555-0100
      o'fallon
      LEVEL 3
      ash
      2027-02-01

      """
    expect run_command("ref", input: input) == CommandResult {
      stdout: """
        Number:
          505-555-0100 is in Peña Blanca, NM
        Losing carrier:
          Level 3
        Destination:
          Peña Blanca, NM
        Port date:
        Move 505-555-0100 to Peña Blanca, NM, leaving Level 3?
        YES: on 2027-02-01 both are in Peña Blanca, NM.
          Number's rate center: Peña Blanca, NM (no consolidation applies)
          Destination: Peña Blanca, NM (no consolidation applies)

        Number:
          No rate center lists the prefix 618-555.
        Number's rate center:
          O’Fallon, IL
        Losing carrier:
          Level 3
        Destination:
          Ash, OR
        Port date:
        Move 618-555-0100 to Ash, OR, leaving Level 3?
        NO: on 2027-02-01 the number is in O’Fallon, IL, but the destination is in Ash, OR.
          Number's rate center: O’Fallon, IL (no consolidation applies)
          Destination: Ash, OR (no consolidation applies)

        Number:

        """,
    }
  })
}

test "input that ends partway through a request is an error" with scenarios {
  with_desk(() => {
    expect run_command("ref", input: "503-555-0142\n") == CommandResult {
      exit_code: 1,
      stdout: "Number:\n  503-555-0142 is in Ash\nLosing carrier:\n",
      stderr: "porting-desk: the input ended partway through a request\n",
    }
  })
}

test "a script that's started from a terminal is still a script" with scenarios {
  with_desk(() => {
    process = start_command("ref", piped_input: "oak\n503-555-0142\n".bytes, has_terminal: true)
    expect process.wait_for_exit(1s) == 1
    expect screen(process)
      .trim_end()
      .ends_with("0142.\nporting-desk: stopped at a mistake on line 1")
  })
}

test "a bad number ends a script, and earlier answers stay printed" with scenarios {
  with_lookalikes(() => {
    input = """
      541-555-0142
      Harbor Fiber
      Dale Junction, OR
      2027-01-07
      541-555-014
      458-555-0142
      Harbor Fiber
      Dale Junction, OR
      2027-01-07
      """
    expect run_command("ref", input: input) == CommandResult {
      exit_code: 1,
      stderr: "porting-desk: stopped at a mistake on line 5\n",
      stdout: """
        Number:
          541-555-0142 is in Alder Creek, OR
        Losing carrier:
          Harbor Fiber
        Destination:
          Dale Junction, OR
        Port date:
        Move 541-555-0142 to Dale Junction, OR, leaving Harbor Fiber?
        YES: on 2027-01-07 both are in Cedar Valley, OR.
          Number's rate center: Alder Creek, OR
            absorbed into Cedar Valley, OR on 2019-03-01
          Destination: Dale Junction, OR
            absorbed into Cedar Valley, OR on 2021-01-01

        Number:
          "541-555-014" isn't a number such as 503-555-0142.

        """,
    }
  })
}

test "a bad date ends a script, and blank lines count toward its line number" with scenarios {
  with_lookalikes(() => {
    input = "\n541-555-0142\nHarbor Fiber\n\nDale Junction, OR\n2027-02-30\n2027-01-07\n"
    expect run_command("ref", input: input) == CommandResult {
      exit_code: 1,
      stderr: "porting-desk: stopped at a mistake on line 6\n",
      stdout: """
        Number:
        Number:
          541-555-0142 is in Alder Creek, OR
        Losing carrier:
          Harbor Fiber
        Destination:
        Destination:
          Dale Junction, OR
        Port date:
          "2027-02-30" isn't a date such as 2027-01-31.

        """,
    }
  })
}

test "a line that isn't UTF-8 is a mistake, which ends a script without waiting for more"
    with scenarios {
  with_desk(() => {
    process = start_command("ref")
    process.type_bytes([0xff, '\n'])
    expect process.wait_for_exit(1s) == 1
    expect process.stdout().ends_with("such as 503-555-0142.\n")
  })
}

test "digits that the list doesn't have end a script" with scenarios {
  with_lookalikes(() => {
    input = "971-555-0142\nSalem, OR\n2\n1\nHarbor Fiber\nWest Salem, OR\n2027-01-07\n"
    expect run_command("ref", input: input) == CommandResult {
      exit_code: 1,
      stderr: "porting-desk: stopped at a mistake on line 3\n",
      stdout: """
        Number:
          No rate center lists the prefix 971-555.
        Number's rate center:
          1. West Salem, OR
        Number's rate center (a number from the list, or a name):
          The list has no number 2.

        """,
    }
  })
}

test "a date that's given to a list ends a script" with scenarios {
  with_lookalikes(() => {
    input = "503-555-0142\nHarbor Fiber\nSalem, OR\n2027-01-07\n"
    expect run_command("ref", input: input) == CommandResult {
      exit_code: 1,
      stderr: "porting-desk: stopped at a mistake on line 4\n",
      stdout: """
        Number:
          503-555-0142 is in West Salem, OR
        Losing carrier:
          Harbor Fiber
        Destination:
          1. West Salem, OR
        Destination (a number from the list, or a name):
          Nothing matches "2027-01-07".

        """,
    }
  })
}

test "the next request's lines never answer for one whose destination isn't listed" with scenarios {
  with_lookalikes(() => {
    input = """
      206-555-0100
      Harbor Fiber
      Cedar Valley, OR
      2027-01-07
      541-555-0142
      Harbor Fiber
      Nowhere, OR
      2027-01-07
      206-555-0100
      Harbor Fiber
      Cedar Valley, OR
      2027-01-07
      """
    expect run_command("ref", input: input) == CommandResult {
      exit_code: 1,
      stderr: "porting-desk: stopped at a mistake on line 7\n",
      stdout: """
        Number:
          206-555-0100 is in Elk Harbor, WA
        Losing carrier:
          Harbor Fiber
        Destination:
          Cedar Valley, OR
        Port date:
        Move 206-555-0100 to Cedar Valley, OR, leaving Harbor Fiber?
        NO: on 2027-01-07 the number is in Elk Harbor, WA, but the destination is in Cedar Valley, OR.
          Number's rate center: Elk Harbor, WA (no consolidation applies)
          Destination: Cedar Valley, OR (no consolidation applies)

        Number:
          541-555-0142 is in Alder Creek, OR
        Losing carrier:
          Harbor Fiber
        Destination:
          Nothing matches "Nowhere, OR".

        """,
    }
  })
}

type Few = Int where 0 <= it <= 2

test "a script ends at its first mistake, wherever it is and whatever follows" (
  earlier_requests: Few,
  blank_lines: Few,
  has_crlf: Bool,
  next_line: Text,
) with scenarios {
  with_desk(() => {
    (done, question, typed, reply) = each_mistake()
    enter = (if has_crlf { "\r\n" } else { "\n" }).repeat(1 + blank_lines)
    good =
      entered(long_request, enter).repeat(earlier_requests) + entered(long_request[..done], enter)
    asked = run_command("ref", input: good).stdout
    expect asked.count("YES") == earlier_requests and asked.ends_with("{question}\n")

    rest = each(entered(long_request[done..], enter), "{next_line}\n", "")
    expect run_command("ref", input: "{good}{typed}{enter}{rest}") == CommandResult {
      exit_code: 1,
      stdout: "{asked}{reply}\n",
      stderr: "porting-desk: stopped at a mistake on line {good.count("\n") + 1}\n",
    }
  })
}
