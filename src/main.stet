// porting-desk FOLDER
//
// Loads the reference files in the folder, and then answers the agent's requests.
import cli
import io
import system
import ./desk { Desk }
import ./reference { BadFile, File, Reference }

// Says whether a phone number may move to another rate center on a given date.
data Options {
  folder: cli.File,  // the folder with rate_centers.csv, carriers.csv and consolidations.csv
}

Options is cli.Cli { folder as "FOLDER" }

fn load(folder: Path) -> Reference {
  Reference.parse(
    read_file(folder, :rate_centers),
    read_file(folder, :carriers),
    read_file(folder, :consolidations),
  )
}

fn read_file(folder: Path, file: File) -> Text { io.read_text("{folder}/{file.file_name}") }

fn reply(edit desk: Desk, typed: Str) {
  for line in desk.hear(typed) { Console.print(line) }
}

// Prints each question as a line of its own, and reads its answer, until the input ends.
fn serve_lines(edit desk: Desk) {
  var input = io.stdin()
  loop {
    Console.print(desk.prompt().trim_end())
    typed = input.read_line() else return
    reply(edit desk, typed.utf8_lossy())
  }
}

// Prints the message on standard error, with any control characters escaped, and returns the code.
fn report_error(exit_code: u8, message: Str) -> u8 {
  io.report(exit_code, "porting-desk: {system.unquoted_line(message)}")
}

fn main() -> u8 {
  options = cli.read<Options>("porting-desk") catch e { return cli.report(e) }
  var desk = Desk(load(options.folder.path())) catch e {
    return match e {
      BadFile(bad) => report_error(2, "{bad.file.file_name}: {bad.problem}")
      io.Error(unreadable) => report_error(2, "{unreadable}")
    }
  }

  serve_lines(edit desk) catch e { return report_error(2, "{e}") }
  if desk.question() != :number {
    return report_error(1, "the input ended partway through a request")
  }

  0
}
