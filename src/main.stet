// The command: reads every file, and only then prints the report.
import cli
import io
import system
import ./input
import ./layout { are_records_in }
import ./records { Directory, Origin, Record }
import ./report
import ./warnings

// Prints when each person held each role, and the chains of records behind that.
//
// Each FILE is CSV, with the columns kind (member, grant or deny), subject_type (person or group),
// subject, target (a group or a role), from and until. A time is a date such as 2024-03-31, a
// timestamp such as 2024-03-31T09:30:00Z, or blank for an open end. A span includes its from and
// excludes its until.
data Options { files: Files }

type Files = List<cli.File> where it.size > 0

Options is cli.Cli { files as "FILE" }

// Each holds the message for the user.
type Failure = bad_record(Text) | read_failed(Text) | write_failed(Text)

fn read_records(file: cli.File) -> List<Record> {
  claim if succeeds {
    any io.read_text(path, _) returned contents {
      path == file.path() and are_records_in(result, file.text(), contents)
    }
  }

  text = io.read_text(file.path()) catch e { fail Failure.read_failed("{e}") }
  input.parse_records(file.text(), text) catch e {
    place = report.describe_origin(Origin { file: file.text(), line: e.line })
    fail Failure.bad_record("{place}: {e.problem.message()}")
  }
}

// Returns the records of every file, one file after another, or fails if any of them does.
fn read_files(files: [cli.File]) -> List<Record> {
  claim before read_records(file) {
    files.get(read_records.calls.size) is some(next) and identical(file, next)
  }

  claim if succeeds {
    read_records never failed
      and read_records.calls.size == files.size
      and result == read_records.calls.flat_map(call => call.result else [])
  }

  var records = List<Record>()
  for file in files { records.append(read_records(file)) }

  records
}

fn print_report(directory: Directory, people: [Text]) {
  claim if succeeds {
    io.printed() == people.flat_map(person => report.describe_person(directory, person).bytes)
  }

  io.with_stdout(add => {
    for person in people { add(report.describe_person(directory, person)) }
  }) catch e {
    fail Failure.write_failed("the report is incomplete: {e}")
  }
}

fn run(options: Options) {
  // A report is only printed from all the records of all the files, and it's about everyone.
  claim before print_report(indexed, people) {
    people == indexed.people() and any read_files(files) returned all_records {
      identical(files, options.files) and is_permutation(indexed.records, all_records)
    }
  }

  claim if succeeds { print_report returned _ }
  claim never uses Stdout except [print_report]

  records = read_files(options.files)
  for warning in warnings.find_warnings(records) { io.print_error("roles: {warning}") }
  directory = Directory(records)
  print_report(directory, directory.people())
}

fn report_error(exit_code: u8, message: Str) -> u8 {
  io.report(exit_code, "roles: {system.unquoted_line(message)}")
}

fn main() -> u8 {
  // Once the command line is accepted, only a full report exits with 0.
  claim if result == 0 { run returned _ or cli.read<Options> failed _ }
  claim if run failed _ { result != 0 }

  options = cli.read<Options>("roles") catch e { return cli.report(e) }
  run(options) catch failure {
    return match failure {
      :bad_record(message) => report_error(1, message)
      :read_failed(message) => report_error(2, message)
      :write_failed(message) => report_error(3, message)
    }
  }

  0
}
