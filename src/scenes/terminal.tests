// A person at a terminal: mistakes, which repeat the question, and Ctrl-C.
import server/scenarios { start_command }
import ./fixtures { with_desk, with_lookalikes }
import ./steps { each_mistake, entered, long_request, press, screen, start_at_terminal }

test "at a terminal, a mistake repeats the question, and the request goes on" with scenarios {
  with_desk(() => {
    (done, question, typed, reply) = each_mistake()

    // A dumb terminal has no line editor.
    process = start_command("TERM={each("xterm", "dumb")} ref", has_terminal: true)
    press(process, "", "Number:")
    press(process, entered(long_request[..done], "\r"), question)
    press(process, "{typed}\r", "{reply}\n{question}")
    press(process, "\r{typed}\r", "{reply}\n{question}")
    press(process, entered(long_request[done..], "\r"), "applies)\n\nNumber:")
    expect screen(process).contains("Move 212-555-0100 to Birch Hill, leaving Acme Wireless?\nYES")
    process.close_input()
    expect process.wait_for_exit(1s) == 0
  })
}

test "a line that isn't UTF-8 repeats the question at a dumb terminal" with scenarios {
  with_desk(() => {
    process = start_command("TERM=dumb ref", has_terminal: true)
    press(process, "", "Number:")
    process.type_bytes([0xff])
    press(process, "\r", "such as 503-555-0142.\nNumber:")
    process.close_input()
    expect process.wait_for_exit(1s) == 0
  })
}

test "a slip leaves the list in force, and the prompt says so" with scenarios {
  with_lookalikes(() => {
    process = start_at_terminal()
    asking = "Losing carrier (a number from the list, or a name):"
    press(process, "503-555-0142\rcascade\r", "  3. Cascade Telephone\n{asking}")
    press(process, "3x\r", "  Nothing matches \"3x\".\n{asking}")
    press(process, "3{each("", "\t")}\r", "  Cascade Telephone\nDestination:")
  })
}

test "Ctrl-C drops the request and its list, and each question has its own history" with scenarios {
  with_desk(() => {
    process = start_at_terminal()
    press(process, "503-555-0142\r", "Losing carrier:")
    press(process, "acme\r", "Losing carrier (a number from the list, or a name):")
    press(process, "\u{3}", "Number:")
    press(process, "\u{1b}[A", "Number: 503-555-0142")
    press(process, "\r", "Losing carrier:")
    press(process, "\u{1b}[A", "Losing carrier: acme")
  })
}

test "Ctrl-C drops the request at every question, whatever is on the line" with scenarios {
  with_desk(() => {
    process = start_at_terminal()
    done = each(0..long_request.size)
    process.type_text(entered(long_request[..done], "\r") + each("", long_request[done]))
    press(process, "\u{3}", "  Starting again. Ctrl-D quits.\nNumber:")
    press(process, "503-555-0142\r", "  503-555-0142 is in Ash\nLosing carrier:")
    press(process, "tele\rcedar\r2024-07-14\r", "applies)\n\nNumber:")
    expect screen(process).contains("Move 503-555-0142 to Cedar Hill, leaving Acme Telephone?\nNO")
  })
}

test "after Ctrl-C at the port date, a number begins a new request" with scenarios {
  with_lookalikes(() => {
    process = start_at_terminal()
    press(process, "503-555-0142\rharb\rjunc\r", "  Dale Junction, OR\nPort date:")
    press(process, "\u{3}", "Number:")
    press(process, "206-555-0100\r", "  206-555-0100 is in Elk Harbor, WA\nLosing carrier:")
  })
}
