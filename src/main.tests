// How a run starts and ends: its command line, reference files that are refused, and a closed pipe.
// The other tests of the whole program are in scenes/, with a file for each subject.
import server/scenarios { main_host, run_command, start_command, write_file }
import ./scenes/fixtures { three_towns, with_centers, with_desk }
import ./scenes/steps { orders_header, refusing }

test "a missing folder or argument is reported" with scenarios {
  with_desk(() => {
    expect run_command("x") == refusing(`"x/rate_centers.csv": no such file or folder`)
    expect run_command("").exit_code == 2
    expect run_command("--help").stdout.contains("usage: porting-desk")
  })
}

test "--orders can't be given twice, in either form, even for the same file" with scenarios {
  with_desk(() => {
    write_file("a.csv", "{orders_header}A,503-555-0100,Nobody,Ash,2027-02-01,\n")
    write_file("b.csv", "{orders_header}A,503-555-0100,Acme Wireless,Ash,2027-02-01,\n")
    first = "--orders{each(" ", "=")}{each("a.csv", "b.csv")}"
    second = "--orders{each(" ", "=")}b.csv"
    refused = run_command(each("ref {first} {second}", "{first} ref {second}"))
    expect refused.exit_code == 2 and refused.stdout == ""
    expect refused.stderr.contains("--orders was given twice")
  })
}

test "a file that's missing or isn't UTF-8 is never taken to be empty" with scenarios {
  with_desk(() => {
    path = "ref/{each(File.all).file_name}"
    write_file(path, [0xff])
    expect run_command("ref") == refusing("\"{path}\": it isn't UTF-8 text")

    main_host().edit_disk(disk => { _ = disk.files.swap_remove(path) })
    expect run_command("ref") == refusing("\"{path}\": no such file or folder")
  })
}

test "a cycle is refused before any question is asked" with scenarios {
  with_desk(() => {
    write_file(
      "ref/consolidations.csv",
      "absorbed,into,effective\nAsh,Birch Hill,2020-01-01\nBirch Hill,Ash,2030-01-01\n",
    )
    expect run_command("ref")
      == refusing("consolidations.csv: there's a cycle: Ash -> Birch Hill -> Ash")
  })
}

test "a cycle is refused even if it only closes in the far future" with scenarios {
  consolidations = """
    "Ash, OR","Birch, OR",2019-03-01
    "Birch, OR","Cedar, OR",2024-07-15
    "Cedar, OR","Ash, OR",2999-01-01
    """
  with_centers(three_towns, consolidations, () => {
    expect run_command("ref", input: "503-555-0100\n") == refusing(
      "consolidations.csv: there's a cycle: Ash, OR -> Birch, OR -> Cedar, OR -> Ash, OR"
    )
  })
}

test "a reader that goes away ends the tool with 141" with scenarios {
  with_desk(() => {
    process = start_command("ref")
    process.close_output()
    process.type_text("503-555-0142\n")
    expect process.wait_for_exit(1m) == 141
  })
}
