// The command: reads every file, and only then prints the report.
import cli
import io
import system
import ./input
import ./records { Directory, Origin, Record }
import ./report
import ./warnings

// Prints when each person held each role, and the chains of records behind that.
//
// Each FILE is CSV, with the columns kind (member, grant or deny), subject_type (person or group),
// subject, target (a group or a role), from and until. A time is a date such as 2024-03-31, a
// timestamp such as 2024-03-31T09:30:00Z, or blank for an open end. A span includes its from and
// excludes its until.
data Options { files: Files }

type Files = List<cli.File> where it.size > 0

Options is cli.Cli { files as "FILE" }

// Each holds the message for the user.
type Failure = bad_record(Text) | read_failed(Text) | write_failed(Text)

fn read_records(file: cli.File) -> List<Record> {
  text = io.read_text(file.path()) catch e { fail Failure.read_failed("{e}") }
  input.parse_records(file.text(), text) catch e {
    place = report.describe_origin(Origin { file: file.text(), line: e.line })
    fail Failure.bad_record("{place}: {e.problem.message()}")
  }
}

fn run(options: Options) {
  var records = List<Record>()
  for file in options.files { records.append(read_records(file)) }
  for warning in warnings.find_warnings(records) { io.print_error("roles: {warning}") }
  directory = Directory(records)

  io.with_stdout(add => {
    for person in directory.people() { add(report.describe_person(directory, person)) }
  }) catch e {
    fail Failure.write_failed("the report is incomplete: {e}")
  }
}

fn report_error(exit_code: u8, message: Str) -> u8 {
  io.report(exit_code, "roles: {system.unquoted_line(message)}")
}

fn main() -> u8 {
  options = cli.read<Options>("roles") catch e { return cli.report(e) }
  run(options) catch failure {
    return match failure {
      :bad_record(message) => report_error(1, message)
      :read_failed(message) => report_error(2, message)
      :write_failed(message) => report_error(3, message)
    }
  }

  0
}
