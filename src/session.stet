// Puts the desk's questions to a person at a terminal, or to a script, and prints its replies.
import io
import screen_io
import terminal
import extra/prompt
import extra/term_ui
import ./desk { Desk, Question, Reply }
import ./outcome { Outcome, report }
import ./printing { printed_form }
import ./reference { Reference }

// Answers requests until the input ends, or a script makes a mistake.
pub fn serve(take reference: Reference) -> Outcome {
  var desk = Desk(reference)
  ask_questions(edit desk) catch e {
    return report(if e is StoppedAtMistake(_) { :script_mistake } else { :refused }, "{e}")
  }

  if desk.question() != :number {
    return report(:unfinished_request, "the input ended partway through a request")
  }

  :finished
}

fn ask_questions(edit desk: Desk) {
  if is_script() { return ask_by_lines(edit desk, stops_at_mistake: true) }

  // A person is still typing if the editor can't be drawn, as at a dumb terminal.
  ask_in_editor(edit desk) catch terminal.NoTerminal(_) {
    ask_by_lines(edit desk, stops_at_mistake: false)
  }
}

// A script can't see that a question is repeated, so its later lines would answer the wrong ones.
pub fn is_script() -> Bool { not Terminal.is_terminal(:input) }

// Asks each question in a line editor, until the agent presses Ctrl-D.
fn ask_in_editor(edit desk: Desk) {
  // This is never saved, since it has customers' numbers in it.
  var histories = Map<Question, List<Text>>()
  loop {
    edit history = histories.get_or_insert(desk.question(), [])
    var editor = prompt.Input.new(desk.prompt(), history)
    answer = terminal.prompt(screen => with screen_io.ScreenIo = screen {
      editor.read(typed => {
        // The editor gets them all, since it would fill in whatever a part of them has in common.
        claim result.start == 0 and result.candidates == desk.completions(typed)

        term_ui.Completions { start: 0, candidates: desk.completions(typed) }
      })
    })

    match answer {
      :text(typed) => {
        if desk.history_entry(typed) is some(entry) and history.last() != entry {
          history.push(entry)
        }

        _ = reply(edit desk, typed)
      }
      :interrupted => {
        desk.cancel()
        Console.print("  Starting again. Ctrl-D quits.")
      }
      :eof => return
    }
  }
}

type StoppedAtMistake { line_number: Int }

StoppedAtMistake is Shown {
  fn text(self) -> LogLine { "stopped at a mistake on line {@line_number}" }
}

// Prints each question as a line of its own, and reads its answer, until the input ends.
fn ask_by_lines(edit desk: Desk, stops_at_mistake: Bool) {
  var input = io.stdin(), line_number = 0
  loop {
    Console.print(desk.prompt().trim_end())
    typed = input.read_line() else return
    line_number += 1
    is_mistake = reply(edit desk, typed.utf8_lossy())
    if is_mistake and stops_at_mistake { fail StoppedAtMistake { line_number } }
  }
}

// Prints the desk's reply to a line, and returns whether that line was a mistake.
fn reply(edit desk: Desk, typed: Str) -> Bool {
  // Every line of the desk's reply is printed, in order, and nothing else is.
  claim any Desk.hear(_, heard) returned said {
    heard == typed and io.printed() == printed_form(said.lines)
  }

  Reply { lines, is_mistake } = desk.hear(typed)
  for at, line in lines {
    invariant io.printed() == printed_form(lines[..at])

    Console.print(line)
  }

  is_mistake
}
