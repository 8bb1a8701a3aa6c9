// porting-desk FOLDER [--orders FILE]
//
// Loads the reference files in the folder, and then answers the agent's requests, or checks the
// orders in the file.
import cli
import io
import ./desk { Desk }
import ./orders_run
import ./outcome { Outcome, report }
import ./reference { BadFile, File, Reference }
import ./session { is_script }

// Says whether a phone number may move to another rate center on a given date.
data Options {
  folder: cli.File,   // the folder with rate_centers.csv, carriers.csv and consolidations.csv
  orders: cli.File?,  // check the port orders in this CSV file, and print the results as CSV
}

Options is cli.Cli { folder as "FOLDER", orders as "--orders FILE" }

fn load(folder: Path) -> Reference {
  Reference.parse(
    read_file(folder, :rate_centers),
    read_file(folder, :carriers),
    read_file(folder, :consolidations),
  )
}

fn read_file(folder: Path, file: File) -> Text { io.read_text("{folder}/{file.file_name}") }

// Returns the outcome, for a run whose output is all written.
fn run(options: Options) -> Outcome {
  reference = load(options.folder.path()) catch e {
    return match e {
      BadFile(bad) => report(:refused, "{bad.file.file_name}: {bad.problem}")
      io.Error(unreadable) => report(:refused, "{unreadable}")
    }
  }

  if options.orders is some(file) { return orders_run.check_orders(file, reference) }

  session.serve(reference)
}

spec fn has_heard_no_mistake() -> Bool {
  every Desk.hear(_, _) returned said { not said.is_mistake }
}

pub fn main() -> u8 {
  // After a script's mistake, nothing more is asked or answered, and it doesn't exit with 0.
  claim before Desk.prompt(_) { is_script returned false or has_heard_no_mistake() }
  claim before Desk.hear(_, _) { is_script returned false or has_heard_no_mistake() }
  claim if result == 0 { is_script returned false or has_heard_no_mistake() }

  // Unless it exits with 101, all that it printed has been written.
  claim if result != 101 {
    after Console.print(_) returned _ { Stdout.flush returned :done }
  }

  exit_code = {
    options = cli.read<Options>("porting-desk", reject_repeats: true)
    run(options).exit_code
  } catch e {
    cli.report(e)
  }

  // The runtime would only report lost output in place of 0.
  if Stdout.flush() is :done { return exit_code }
  report(:lost_output, "couldn't write its standard output").exit_code
}
