// conform [--ignore NAME]... REFERENCE DESIGN...
//
// Reads the files and prints a verdict on each design. It's the only module that uses ports.
import cli
import io
import printf
import scan
import ./ignored { Ignored, Name }
import ./protocol { Protocol, SpinningReference }
import ./report

// Checks that each charger design conforms to the reference, or shows a shortest history after
// which it does something forbidden, refuses something required or spins internally. Exits with 0
// if all conform, 1 if one doesn't, 2 if a file can't be used, and 3 if output was lost.
data Options {
  reference: cli.File,  // the model of what the network expects
  designs: Designs,     // the vendors' models
  ignore: List<Name>,   // in each design, hide the events NAME and NAME.*, which can't be public
}

type Designs = List<cli.File> where it.size > 0, "name at least one design"

Options is cli.Cli {
  reference as "REFERENCE", designs as "DESIGN", ignore as "--ignore NAME"
}

// A run exits with the highest code of any of its designs.
table Outcome | exit_code: u8 {
  conforms    | 0
  faulty      | 1
  bad_input   | 2
  lost_output | 3
}

fn main() -> u8 {
  options = cli.read<Options>("conform") catch e { return cli.report(e) }
  protocol = read_protocol(options.reference) else return Outcome.bad_input.exit_code
  ignored = Ignored(options.ignore)
  var exit_code = Outcome.conforms.exit_code
  for design in options.designs {
    outcome = check_design(protocol, design, ignored)
    exit_code = max(exit_code, outcome.exit_code)
    if outcome is :lost_output { break }
  }

  exit_code
}

// Returns none once it has reported why the reference can't be used.
fn read_protocol(file: cli.File) -> Protocol? {
  Protocol.read(try read_model(file)) catch e {
    match e {
      scan.ParseError(mistake) => print_mistake(file, mistake)
      SpinningReference(spin) => io.print_error(
        "{shown(file)}: a reference must not spin internally\n{report.evidence(spin.finding)}"
      )
    }

    none
  }
}

fn check_design(protocol: Protocol, file: cli.File, ignored: Ignored) -> Outcome {
  text = read_model(file) else return :bad_input
  finding = protocol.check(text, ignored) catch mistake {
    print_mistake(file, mistake)
    return :bad_input
  }

  io.write_stdout("{shown(file)}: {report.describe(finding)}\n") catch e {
    io.print_error("conform: output was lost: {e.unquoted()}")
    return :lost_output
  }

  if finding is none { :conforms } else { :faulty }
}

// Returns none once it has reported why the file can't be read.
fn read_model(file: cli.File) -> Text? {
  text = io.read_text(file.path()) catch e {
    io.print_error(printf.replace_control_chars(e.unquoted()))
    return none
  }

  text.trim_prefix("\u{feff}")  // Some editors begin a file with a byte-order mark.
}

fn print_mistake(file: cli.File, mistake: scan.ParseError) {
  io.print_error("{shown(file)}:{mistake.line}:{mistake.column}: {mistake.message}")
}

// A vendor may have named the file, and a line break in the name could forge a verdict.
fn shown(file: cli.File) -> Text { printf.replace_control_chars(file.text()) }
