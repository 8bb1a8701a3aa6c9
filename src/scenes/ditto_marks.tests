// Stray quotes, which CSV would read as one cell that hides the rows between them.
import server/scenarios { CommandResult, run_command, write_file }
import ./fixtures { with_aliases, with_desk }
import ./steps { orders_header, printing_results, refusing, run_orders }

// Its quotes may be ditto marks, which would hide the rows between them.
fn refusing_dittos(file_name: Str, line: Int) -> CommandResult {
  problem = "a cell of several lines begins with a comma or a line break"
  refusing("{file_name}: line {line}: {problem}, so a stray \" may be hiding rows")
}

test "two ditto marks don't hide an order's row" with scenarios {
  with_aliases(() => {
    file = """
      order,numbers,carrier,destination,port_date,notes
      A,541-555-0100,Quickline,DALE JCT,2027-02-01,rush
      A,541-555-0101,Quickline,DALE JCT,2027-02-01,"
      A,360-555-0142,Quickline,DALE JCT,2027-02-01,"

      """
    expect run_orders(file) == refusing_dittos("orders.csv", 3)
  })
}

test "two ditto marks hide no row before other columns, after a real note of two lines"
    with scenarios {
  with_aliases(() => {
    file = """
      order,notes,numbers,carrier,destination,port_date
      A,"call first,
      ask for billing",541-555-0100,Quickline,DALE JCT,2027-02-01
      A," ,360-555-0142,Quickline,DALE JCT,2027-02-01
      A,",541-555-0101,Quickline,DALE JCT,2027-02-01

      """
    expect run_orders(file.replace("\n", "\r\n")) == refusing_dittos("orders.csv", 4)
  })
}

test "two ditto marks don't hide a cycle" with scenarios {
  with_desk(() => {
    write_file(
      "ref/consolidations.csv",
      "absorbed,into,effective,source\nAsh,Birch Hill,2019-03-01,\"\nBirch Hill,Ash,2024-07-15,\"\n",
    )
    expect run_command("ref", input: "503-555-0100\nAcme Wireless\nBirch Hill\n2027-02-01\n")
      == refusing_dittos("consolidations.csv", 2)
  })
}

test "two ditto marks don't hide a carrier or a rate center" with scenarios {
  with_aliases(() => {
    (name, text) = each(
      (
        "carriers.csv",
        "name,aliases\r\nHarbor Fiber,Quickline\r\nCascade Telephone,\"\r\nCascade Wireless,\"\r\n",
      ),
      ("rate_centers.csv", "name,prefixes,notes\nAsh,541-555,new\nBirch,,\"\nCedar,,\"\n"),
    )
    write_file("ref/{name}", text)
    expect run_orders("{orders_header}A,541-555-0100,Quickline,DALE JCT,2027-02-01,\n")
      == refusing_dittos(name, 3)
  })
}

test "notes are read with their line breaks, commas and quoted ditto marks" with scenarios {
  with_aliases(() => {
    file = [
      "order,numbers,carrier,destination,port_date,notes\n",
      "A,541-555-0100,Quickline,DALE JCT,2027-02-01,\"call first,\n, then ask for billing\n\"\n",
      "A,541-555-0101,Quickline,DALE JCT,2027-02-01,\"\"\"\"\n",
      "A,360-555-0142,Quickline,DALE JCT,2027-02-01,\"\"\"\"\n",
      "B,541-555-0200,Harbor,DALE JCT,2027-02-01,\", see above\"\n",
    ].join("")
    printed = """
      2,A,541-555-0100,541-555-0100,YES,NO,,"Cedar Valley, OR","Dale Junction, OR > Cedar Valley, OR on 2021-01-01",
      5,A,541-555-0101,541-555-0101,YES,NO,,"Cedar Valley, OR","Dale Junction, OR > Cedar Valley, OR on 2021-01-01",
      6,A,360-555-0142,360-555-0142,NO,NO,,"Birch Falls, WA","Dale Junction, OR > Cedar Valley, OR on 2021-01-01",
      7,B,,,ERROR,ERROR,,,,carrier

      """
    expect run_orders(file) == printing_results(printed, exit_code: 1)
  })
}
