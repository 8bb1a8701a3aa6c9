// Checking a file of orders: the results, and the files that give none.
import server/scenarios { run_command, start_command, write_file }
import ./fixtures {
  three_towns, towns_with_odd_aliases, with_centers, with_desk, with_future_consolidations,
}
import ./steps { orders_header, printing_results, refusing, run_orders }

test "a row gives a result for each prefix that it covers" with scenarios {
  with_future_consolidations(() => {
    file = """
      order,numbers,carrier,destination,port_date
      Mill Dental,503-555-0100 to 0199,Harbor Fiber,"Cedar Valley, OR",2027-02-01
      Mill Dental, +1 (503) 555-0200 ,harbor fiber,"birch hill, or",2027-02-01
      Mill Dental,503.555.9990 to 503-556-0009,Harbor Fiber,"Cedar Valley, OR",2027-02-01

      """
    printed = """
      2,Mill Dental,503-555-0100,503-555-0199,YES,YES,,"Alder Creek, OR > Birch Hill, OR on 2019-03-01 > Cedar Valley, OR on 2024-07-15","Cedar Valley, OR",
      3,Mill Dental,503-555-0200,503-555-0200,YES,YES,,"Alder Creek, OR > Birch Hill, OR on 2019-03-01 > Cedar Valley, OR on 2024-07-15","Birch Hill, OR > Cedar Valley, OR on 2024-07-15",
      4,Mill Dental,503-555-9990,503-555-9999,YES,YES,,"Alder Creek, OR > Birch Hill, OR on 2019-03-01 > Cedar Valley, OR on 2024-07-15","Cedar Valley, OR",
      4,Mill Dental,503-556-0000,503-556-0009,YES,YES,,"Cedar Valley, OR","Cedar Valley, OR",

      """
    expect run_orders(file) == printing_results(printed)
  })
}

test "rows that are apart are one order, in any case, and one NO makes it a NO" with scenarios {
  with_future_consolidations(() => {
    file = """
      order,numbers,carrier,destination,port_date
      Acme,503-555-0100,Harbor Fiber,"Cedar Valley, OR",2027-02-01
      "Bo ""B"", Inc.",503-555-0100,Harbor Fiber,"Cedar Valley, OR",2027-02-01
      ACME,503-558-0100 to 0109,Harbor Fiber,"Cedar Valley, OR",2027-02-01
      acme,206-555-0100,Harbor Fiber,"Cedar Valley, OR",2027-02-01

      """
    printed = """
      2,Acme,503-555-0100,503-555-0100,YES,NO,,"Alder Creek, OR > Birch Hill, OR on 2019-03-01 > Cedar Valley, OR on 2024-07-15","Cedar Valley, OR",
      3,"Bo ""B"", Inc.",503-555-0100,503-555-0100,YES,YES,,"Alder Creek, OR > Birch Hill, OR on 2019-03-01 > Cedar Valley, OR on 2024-07-15","Cedar Valley, OR",
      4,ACME,503-558-0100,503-558-0109,NO,NO,2028-01-01,"Dale Junction, OR","Cedar Valley, OR",
      5,acme,206-555-0100,206-555-0100,NO,NO,,"Elk Harbor, WA","Cedar Valley, OR",

      """
    expect run_orders(file) == printing_results(printed)
  })
}

test "a NO gives the first date that allows the move, if there is one" with scenarios {
  with_future_consolidations(() => {
    file = """
      order,numbers,carrier,destination,port_date
      a,503-558-0001,Harbor Fiber,"Alder Creek, OR",2027-12-31
      b,503-558-0001,Harbor Fiber,"Alder Creek, OR",2028-01-01
      c,360-555-0001,Harbor Fiber,"Glen Falls, WA",2027-02-01
      d,564-555-0001,Harbor Fiber,"Elk Harbor, WA",2027-02-01
      e,206-555-0001,Harbor Fiber,Holly Bay,2027-02-01
      f,503-555-0001,Harbor Fiber,"Cedar Valley, OR",2019-02-28

      """
    printed = """
      2,a,503-558-0001,503-558-0001,NO,NO,2028-01-01,"Dale Junction, OR","Alder Creek, OR > Birch Hill, OR on 2019-03-01 > Cedar Valley, OR on 2024-07-15",
      3,b,503-558-0001,503-558-0001,YES,YES,,"Dale Junction, OR > Cedar Valley, OR on 2028-01-01","Alder Creek, OR > Birch Hill, OR on 2019-03-01 > Cedar Valley, OR on 2024-07-15",
      4,c,360-555-0001,360-555-0001,NO,NO,2030-06-01,"Fern Lake, WA","Glen Falls, WA",
      5,d,564-555-0001,564-555-0001,NO,NO,2027-09-01,"Glen Falls, WA","Elk Harbor, WA",
      6,e,206-555-0001,206-555-0001,NO,NO,2029-02-01,"Elk Harbor, WA",Holly Bay,
      7,f,503-555-0001,503-555-0001,NO,NO,2024-07-15,"Alder Creek, OR","Cedar Valley, OR",

      """
    expect run_orders(file) == printing_results(printed)
  })
}

test "a row's rate center is used only for a prefix that no center lists" with scenarios {
  with_future_consolidations(() => {
    file = """
      order,numbers,carrier,destination,port_date,rate_center
      P1,503-556-9999 to 503-558-0000,Harbor Fiber,"Cedar Valley, OR",2028-01-01,
      P2,503-556-9999 to 503-558-0000,Harbor Fiber,"Cedar Valley, OR",2028-01-01,"alder creek, or"
      P3,206-555-0100,Harbor Fiber,"Cedar Valley, OR",2027-02-01,"Cedar Valley, OR"

      """
    printed = """
      2,P1,503-556-9999,503-556-9999,YES,ERROR,,"Cedar Valley, OR","Cedar Valley, OR",
      2,P1,503-557-0000,503-557-9999,ERROR,ERROR,,,,prefix
      2,P1,503-558-0000,503-558-0000,YES,ERROR,,"Dale Junction, OR > Cedar Valley, OR on 2028-01-01","Cedar Valley, OR",
      3,P2,503-556-9999,503-556-9999,YES,YES,,"Cedar Valley, OR","Cedar Valley, OR",
      3,P2,503-557-0000,503-557-9999,YES,YES,,"Alder Creek, OR > Birch Hill, OR on 2019-03-01 > Cedar Valley, OR on 2024-07-15","Cedar Valley, OR",
      3,P2,503-558-0000,503-558-0000,YES,YES,,"Dale Junction, OR > Cedar Valley, OR on 2028-01-01","Cedar Valley, OR",
      4,P3,206-555-0100,206-555-0100,NO,NO,,"Elk Harbor, WA","Cedar Valley, OR",

      """
    expect run_orders(file) == printing_results(printed, exit_code: 1)
  })
}

test "a bad row gives its first problem, and doesn't stop the others" with scenarios {
  with_future_consolidations(() => {
    file = """
      order,numbers,carrier,destination,port_date,rate_center
      ,503-555-0100,Harbor Fiber,"Cedar Valley, OR",2027-02-01,
      a,503-555-0199 to 0100,Nobody,"Cedar Valley, OR",2027-02-01,
      b,503-999-9999 to 504-200-0000,Harbor Fiber,"Cedar Valley, OR",2027-02-01,
      c,503-555-0100,Harbor,"Cedar Valley, OR",2027-02-01,
      d,503-555-0100,Harbor Fiber,Cedar Valley,soon,
      e,503-555-0100,Harbor Fiber,"Cedar Valley, OR",2027-02-29,
      f,503-555-0100,Harbor Fiber,"Cedar Valley, OR",2027-02-01,Alder
      g\tg,503-555-0100,Harbor Fiber,"Cedar Valley, OR",2027-02-01,
      e,503-556-0100,Harbor Fiber,"Cedar Valley, OR",2027-02-01,
      h,503-556-0100 to 0100,Harbor Fiber,"Cedar Valley, OR",2027-02-01,

      """
    printed = """
      2,,,,ERROR,ERROR,,,,order
      3,a,,,ERROR,ERROR,,,,numbers
      4,b,,,ERROR,ERROR,,,,numbers
      5,c,,,ERROR,ERROR,,,,carrier
      6,d,,,ERROR,ERROR,,,,destination
      7,e,,,ERROR,ERROR,,,,port_date
      8,f,,,ERROR,ERROR,,,,rate_center
      9,,,,ERROR,ERROR,,,,order
      10,e,503-556-0100,503-556-0100,YES,ERROR,,"Cedar Valley, OR","Cedar Valley, OR",
      11,h,503-556-0100,503-556-0100,YES,YES,,"Cedar Valley, OR","Cedar Valley, OR",

      """
    expect run_orders(file) == printing_results(printed, exit_code: 1)
  })
}

test "rows of one order can't share a number, and different orders can" with scenarios {
  with_future_consolidations(() => {
    file = """
      order,numbers,carrier,destination,port_date
      a,503-556-0100 to 0199,Harbor Fiber,"Cedar Valley, OR",2027-02-01
      a,503-556-0110,Harbor Fiber,"Cedar Valley, OR",2027-02-01
      a,503-556-0200 to 0299,Harbor Fiber,"Cedar Valley, OR",2027-02-01
      A,503-556-0199,Harbor Fiber,"Cedar Valley, OR",2027-02-01
      b,503-556-0100,Harbor Fiber,"Cedar Valley, OR",2027-02-01
      c,503-556-0500,Harbor Fiber,"Cedar Valley, OR",2027-02-01
      c,503-556-0490 to 0510,Nobody,"Cedar Valley, OR",2027-02-01

      """
    printed = """
      2,a,,,ERROR,ERROR,,,,duplicate
      3,a,,,ERROR,ERROR,,,,duplicate
      4,a,503-556-0200,503-556-0299,YES,ERROR,,"Cedar Valley, OR","Cedar Valley, OR",
      5,A,,,ERROR,ERROR,,,,duplicate
      6,b,503-556-0100,503-556-0100,YES,YES,,"Cedar Valley, OR","Cedar Valley, OR",
      7,c,,,ERROR,ERROR,,,,duplicate
      8,c,,,ERROR,ERROR,,,,carrier

      """
    expect run_orders(file) == printing_results(printed, exit_code: 1)
  })
}

test "orders differ by their accents, and a bad row spoils only the order that it names"
    with scenarios {
  with_centers(towns_with_odd_aliases, () => {
    file = """
      order,numbers,carrier,destination,port_date,rate_center
      Peña,503-555-0100 to 0109,Quickline,"salem, or",2027-02-01,
      ,207-555-0100,Quickline,"salem, or",2027-02-01,
      Pena,503-555-0100,Quickline,PORTLAND,2027-02-01,
      Bay,971-555-0100,Level 3,PORTLAND,2027-02-01,Nowhere
      Cove,971-555-0100,Level 3,PORTLAND,2027-02-01,
      Cove,971-555-0100 to 0099,Level 3,PORTLAND,2027-02-01,

      """
    printed = """
      2,Peña,503-555-0100,503-555-0109,YES,YES,,"West Salem, OR","West Salem, OR",
      3,,,,ERROR,ERROR,,,,order
      4,Pena,503-555-0100,503-555-0100,NO,NO,,"West Salem, OR","Portland, OR",
      5,Bay,,,ERROR,ERROR,,,,rate_center
      6,Cove,971-555-0100,971-555-0100,YES,ERROR,,"Portland, OR","Portland, OR",
      7,Cove,,,ERROR,ERROR,,,,numbers

      """
    expect run_orders(file) == printing_results(printed, exit_code: 1)
  })
}

test "an orders file is read as a spreadsheet writes it" with scenarios {
  with_future_consolidations(() => {
    file = [
      "\u{feff}Port_Date,Note,Order,Destination,Numbers,Carrier\r\n",
      "2027-02-01,\"call first,\r\n",
      "ask for billing\", 77 ,\"Cedar Valley, OR\",503-556-0100,Harbor Fiber\r\n",
      "\r\n",
      ",spare row,,,,\r\n",
      "2027-02-01,,77,Holly Bay,503-556-0101,Cascade Wireless\r\n",
    ].join("")
    printed = """
      2,77,503-556-0100,503-556-0100,YES,NO,,"Cedar Valley, OR","Cedar Valley, OR",
      6,77,503-556-0101,503-556-0101,NO,NO,,"Cedar Valley, OR",Holly Bay,

      """
    expect run_orders(file) == printing_results(printed)
  })
}

test "an order's name is printed as it was written, even if it looks like a formula"
    with scenarios {
  with_desk(() => {
    order = each("=1+1", "+1", "-1", "@Bay")
    expect run_orders("{orders_header}{order},503-555-0100,Acme Wireless,Ash,2020-01-01,\n")
      == printing_results("2,{order},503-555-0100,503-555-0100,YES,YES,,Ash,Ash,\n")
  })
}

test "a file with just the required columns and no rows gives only the first line" with scenarios {
  with_centers(three_towns, () => {
    expect run_orders("order,numbers,carrier,destination,port_date\n") == printing_results("")
  })
}

test "a file with no orders has no results, and nothing is asked, even at a terminal"
    with scenarios {
  with_desk(() => {
    expect run_orders(orders_header) == printing_results("")
    process = start_command("ref --orders orders.csv", has_terminal: true)
    expect process.wait_for_exit(1s) == 0
  })
}

test "a file that isn't well-formed gives no results, even for its good rows" with scenarios {
  with_future_consolidations(() => {
    file = """
      order,numbers,carrier,destination,port_date
      a,503-556-0100,Harbor Fiber,"Cedar Valley, OR",2027-02-01
      b,503-556-0101,Harbor Fiber

      """
    expect run_orders(file)
      == refusing("orders.csv: a row has a different number of cells than the header, on line 3")
  })
}

test "an orders file that can't be read is reported by its name" with scenarios {
  with_desk(() => {
    expect run_command("ref --orders x.csv") == refusing(`"x.csv": no such file or folder`)
    write_file("x.csv", [0xff])
    expect run_command("ref --orders x.csv") == refusing(`"x.csv": it isn't UTF-8 text`)
    expect run_command("ref --orders").exit_code == 2
  })
}

test "an orders file needs each column but rate_center, once" with scenarios {
  with_desk(() => {
    column = each("order", "numbers", "carrier", "destination", "port_date")
    expect run_orders(orders_header.replace(column, "note"))
      == refusing("orders.csv: the first line has no column called \"{column}\"")
    expect run_orders("Rate_Center,{orders_header}")
      == refusing("orders.csv: two columns have the same name, on line 1")
    expect run_orders("") == refusing(`orders.csv: the first line has no column called "order"`)
  })
}

test "no order is checked if the reference files are refused" with scenarios {
  with_desk(() => {
    write_file("ref/consolidations.csv", "absorbed,into,effective\nAsh,Ash,2020-01-01\n")
    expect run_orders("{orders_header}a,503-555-0100,Acme Wireless,Ash,2027-02-01,\n")
      == refusing("consolidations.csv: there's a cycle: Ash -> Ash")
  })
}
