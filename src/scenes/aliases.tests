// Aliases at the prompt, in an order and in the reference files.
import server/scenarios { CommandResult, run_command }
import ./fixtures { replace_in_file, towns_with_odd_aliases, with_aliases, with_centers }
import ./steps { orders_header, printing_results, refusing, run_orders }

test "an alias is taken at the prompt, and its listed name is echoed" with scenarios {
  with_aliases(() => {
    input = "503-555-0142\ntimberline tel\n DALE JCT \n2027-01-07\n"
    expect run_command("ref", input: input) == CommandResult {
      stdout: """
        Number:
          503-555-0142 is in Alder Creek, OR
        Losing carrier:
          Cascade Telephone
        Destination:
          Dale Junction, OR
        Port date:
        Move 503-555-0142 to Dale Junction, OR, leaving Cascade Telephone?
        YES: on 2027-01-07 both are in Cedar Valley, OR.
          Number's rate center: Alder Creek, OR
            absorbed into Birch Hill, OR on 2019-03-01
            absorbed into Cedar Valley, OR on 2024-07-15
          Destination: Dale Junction, OR
            absorbed into Cedar Valley, OR on 2021-01-01

        Number:

        """,
    }
  })
}

test "an alias is taken for the number's rate center, and while a list is in force" with scenarios {
  with_aliases(() => {
    input = "971-555-0100\nalder crk\ncascade\nQuickline\nold quarry\n2024-07-14\n"
    expect run_command("ref", input: input) == CommandResult {
      stdout: """
        Number:
          No rate center lists the prefix 971-555.
        Number's rate center:
          Alder Creek, OR
        Losing carrier:
          1. Cascade Wireless
          2. Cascade Telephone
        Losing carrier (a number from the list, or a name):
          Harbor Fiber
        Destination:
          Cedar Valley, OR
        Port date:
        Move 971-555-0100 to Cedar Valley, OR, leaving Harbor Fiber?
        NO: on 2024-07-14 the number is in Birch Hill, OR, but the destination is in Cedar Valley, OR.
          Number's rate center: Alder Creek, OR
            absorbed into Birch Hill, OR on 2019-03-01
          Destination: Cedar Valley, OR (no consolidation applies)

        Number:

        """,
    }
  })
}

test "a carrier's alias with a comma is asked about, as a center's is" with scenarios {
  with_aliases(() => {
    replace_in_file("ref/carriers.csv", "Quickline", `"Quickline, Inc."`)
    asked = run_command("ref", input: "503-555-0142\nquickline, inc.\n1\n").stdout
    expect asked.ends_with(
      "  1. Harbor Fiber\nLosing carrier (a number from the list, or a name):\n  Harbor Fiber\nDestination:\n"
    )
  })
}

test "an alias may be digits or part of other names, and one with a comma is confirmed"
    with scenarios {
  with_centers(towns_with_odd_aliases, () => {
    input = """
      503-555-0100
      quickline
      salem, or
      1
      2027-02-01
      207-555-0100
      quickline
      1
      2027-02-01
      207-555-0100
      quickline
      portland
      2027-02-01

      """
    expect run_command("ref", input: input) == CommandResult {
      stdout: """
        Number:
          503-555-0100 is in West Salem, OR
        Losing carrier:
          Harbor Fiber
        Destination:
          1. West Salem, OR
        Destination (a number from the list, or a name):
          West Salem, OR
        Port date:
        Move 503-555-0100 to West Salem, OR, leaving Harbor Fiber?
        YES: on 2027-02-01 both are in West Salem, OR.
          Number's rate center: West Salem, OR (no consolidation applies)
          Destination: West Salem, OR (no consolidation applies)

        Number:
          207-555-0100 is in Portland, ME
        Losing carrier:
          Harbor Fiber
        Destination:
          Portland, ME
        Port date:
        Move 207-555-0100 to Portland, ME, leaving Harbor Fiber?
        YES: on 2027-02-01 both are in Portland, ME.
          Number's rate center: Portland, ME (no consolidation applies)
          Destination: Portland, ME (no consolidation applies)

        Number:
          207-555-0100 is in Portland, ME
        Losing carrier:
          Harbor Fiber
        Destination:
          Portland, OR
        Port date:
        Move 207-555-0100 to Portland, OR, leaving Harbor Fiber?
        NO: on 2027-02-01 the number is in Portland, ME, but the destination is in Portland, OR.
          Number's rate center: Portland, ME (no consolidation applies)
          Destination: Portland, OR (no consolidation applies)

        Number:

        """,
    }
  })
}

test "part of an alias, or a center's alias, is no carrier" with scenarios {
  with_aliases(() => {
    typed = each("Quick", "Old Quarry")
    expect run_command("ref", input: "503-555-0142\n{typed}\nDALE JCT\n2027-01-07\n")
      == CommandResult {
        exit_code: 1,
        stderr: "porting-desk: stopped at a mistake on line 2\n",
        stdout: """
          Number:
            503-555-0142 is in Alder Creek, OR
          Losing carrier:
            Nothing matches "{typed}".

          """,
      }
  })
}

test "an order may give aliases, and its results show the listed names" with scenarios {
  with_aliases(() => {
    rows = """
      Mill,503-555-9998 to 503-556-0001,cascade telco,dale jct,2027-02-01,Cedar Vly
      =Bay,360-555-0142,QUICKLINE,CAÑON QUAY,2027-02-01,

      """
    printed = """
      2,Mill,503-555-9998,503-555-9999,YES,YES,,"Alder Creek, OR > Birch Hill, OR on 2019-03-01 > Cedar Valley, OR on 2024-07-15","Dale Junction, OR > Cedar Valley, OR on 2021-01-01",
      2,Mill,503-556-0000,503-556-0001,YES,YES,,"Cedar Valley, OR","Dale Junction, OR > Cedar Valley, OR on 2021-01-01",
      3,=Bay,360-555-0142,360-555-0142,NO,NO,2030-01-01,"Birch Falls, WA","Elk Harbor, WA",

      """
    expect run_orders(orders_header + rows) == printing_results(printed)
  })
}

test "an order's alias has to be whole, and of the right kind" with scenarios {
  with_aliases(() => {
    rows = """
      A,541-555-0100,Timberline,DALE JCT,2027-02-01,
      B,541-555-0100,DALE JCT,DALE JCT,2027-02-01,
      C,541-555-0100,Quickline,Quickline,2027-02-01,
      D,541-555-0100,Quickline,Canon Quay,2027-02-01,
      E,541-555-0100,Quickline,DALE JCT,2027-02-01,ALDER  CRK
      F,541-555-0100,,DALE JCT,2027-02-01,
      G,541-555-0100,Quickline,,2027-02-01,
      H,541-555-0100,Quickline,DALE JCT,2027-02-01,

      """
    printed = """
      2,A,,,ERROR,ERROR,,,,carrier
      3,B,,,ERROR,ERROR,,,,carrier
      4,C,,,ERROR,ERROR,,,,destination
      5,D,,,ERROR,ERROR,,,,destination
      6,E,,,ERROR,ERROR,,,,rate_center
      7,F,,,ERROR,ERROR,,,,carrier
      8,G,,,ERROR,ERROR,,,,destination
      9,H,541-555-0100,541-555-0100,YES,YES,,"Cedar Valley, OR","Dale Junction, OR > Cedar Valley, OR on 2021-01-01",

      """
    expect run_orders(orders_header + rows) == printing_results(printed, exit_code: 1)
  })
}

test "an order's alias may have a comma" with scenarios {
  with_aliases(() => {
    replace_in_file("ref/rate_centers.csv", "Cañon Quay", `"Harbor, WA"`)
    expect run_orders("{orders_header}a,206-555-0100,Quickline,\"harbor, wa\",2027-02-01,\n")
      == printing_results(
        "2,a,206-555-0100,206-555-0100,YES,YES,,\"Elk Harbor, WA\",\"Elk Harbor, WA\",\n"
      )
  })
}

test "a consolidation that gives an alias is refused before any question is asked" with scenarios {
  with_aliases(() => {
    replace_in_file("ref/consolidations.csv", `"Dale Junction, OR"`, "DALE JCT")
    expect run_command("ref")
      == refusing(`consolidations.csv: line 3: "DALE JCT" isn't in rate_centers.csv`)
  })
}

test "an alias with a control character is refused before any question is asked" with scenarios {
  with_aliases(() => {
    replace_in_file("ref/carriers.csv", "Quickline", "Quick\u{1b}line")
    expect run_command("ref") == refusing("carriers.csv: line 4: an alias has a control character")
  })
}

test "an alias that's a later row's name is refused before any question is asked" with scenarios {
  centers = """
    "Ash, OR",503-555,"birch, or"
    "Birch, OR",,
    """
  with_centers(centers, () => {
    expect run_command("ref", input: "503-555-0100\n")
      == refusing(`rate_centers.csv: line 2: the alias "birch, or" already means "Birch, OR"`)
  })
}
