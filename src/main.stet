// The command: reads every file, and only then prints the report.
import cli
import io
import system
import ./input
import ./layout { are_records_in }
import ./question { Pairs, Question, Topic }
import ./records { Directory, Origin, Record }
import ./report
import ./spans { Instant, Span, open_end, open_start }
import ./values { name_in, time_forms, time_in }
import ./warnings

// Prints when each person held each role, and the chains of records behind that.
//
// Each FILE is CSV, with the columns kind (member, grant or deny), subject_type (person or group),
// subject, target (a group or a role), from and until. A time is a date such as 2024-03-31, a
// timestamp such as 2024-03-31T09:30:00Z, or blank for an open end. A span includes its from and
// excludes its until.
//
// A line of free text that starts with # is a remark, unless it's inside a quoted note. Remarks are
// skipped, but count as lines. A remark may have three commas at most, unless it has only commas
// from the first one on. With more it's a row, so a # doesn't switch a record off.
//
// The options narrow the report, and may be combined. An empty answer is "nothing found".
data Options {
  files: Files,
  from: Text?,                    // show only this time and later
  until: Text?,                   // show only what's before this time
  people: List<cli.AnyText>,      // show only the people named
  roles: List<cli.AnyText>,       // show only the roles named
  conflicts: List<(Text, Text)>,  // show instead when one person held both roles
}

type Files = List<cli.File> where it.size > 0

Options is cli.Cli {
  files as "FILE",
  from as "--from TIME",
  until as "--until TIME",
  people as "--person NAME",
  roles as "--role NAME",
  conflicts as "--conflict ROLE ROLE"
}

// Each holds the message for the user.
type Failure = bad_question(Text) | bad_record(Text) | read_failed(Text) | write_failed(Text)

fn parse_question(options: Options) -> Question {
  // It's the full report exactly when no option was given.
  claim (succeeds and result.is_full_report())
    == (options.from is none
      and options.until is none
      and options.people.is_empty()
      and options.roles.is_empty()
      and options.conflicts.is_empty())

  start = parse_bound("--from", options.from, if_absent: open_start)
  end = parse_bound("--until", options.until, if_absent: open_end)
  if start >= end {
    fail Failure.bad_question("--until must be later than --from, since a period excludes its end")
  }

  Question {
    window: Span { start, end },
    people: names_in(options.people),
    topic: parse_topic(options),
  }
}

fn parse_topic(options: Options) -> Topic {
  if options.conflicts.is_empty() { return :intervals(names_in(options.roles)) }
  if not options.roles.is_empty() {
    fail Failure.bad_question("--conflict can't be combined with --role")
  }

  var pairs = Pairs()
  for pair in options.conflicts {
    (one, other) = (name_in(pair.0), name_in(pair.1))
    if one == other {
      fail Failure.bad_question("--conflict needs two different roles")
    }

    pairs.add(one, other)
  }

  :conflicts(pairs)
}

fn names_in(given: [cli.AnyText]) -> Set<Text> { Set.of(given.map(name => name_in(name.text()))) }

fn parse_bound(option: Str, given: Text?, if_absent: Instant) -> Instant {
  text = given else return if_absent
  time_in(text) else fail Failure.bad_question("{option} must be {time_forms}")
}

fn read_records(file: cli.File) -> List<Record> {
  claim if succeeds {
    any io.read_text(path, _) returned contents {
      path == file.path() and are_records_in(result, file.text(), contents)
    }
  }

  text = io.read_text(file.path()) catch e { fail Failure.read_failed("{e}") }
  input.parse_records(file.text(), text) catch e {
    place = report.describe_origin(Origin { file: file.text(), line: e.line })
    fail Failure.bad_record("{place}: {e.message()}")
  }
}

// Returns the records of every file, one file after another, or fails if any of them does.
fn read_files(files: [cli.File]) -> List<Record> {
  claim before read_records(file) {
    files.get(read_records.calls.size) is some(next) and identical(file, next)
  }

  claim if succeeds {
    read_records never failed
      and read_records.calls.size == files.size
      and result == read_records.calls.flat_map(call => call.result else [])
  }

  var records = List<Record>()
  for file in files { records.append(read_records(file)) }

  records
}

spec fn text_about(directory: Directory, people: [Text], question: Question) -> [u8] {
  people.flat_map(person => report.describe_person(directory, person, question).bytes)
}

fn print_report(directory: Directory, people: [Text], question: Question) {
  claim if succeeds {
    found = text_about(directory, people, question)
    if found.size == 0 and not question.is_full_report() {
      io.printed() == report.nothing_found.bytes
    } else {
      io.printed() == found
    }
  }

  {
    size = print_people(directory, people, question)
    if size == 0 and not question.is_full_report() {
      io.with_stdout(add => add(report.nothing_found))
    }
  } catch e {
    fail Failure.write_failed("the report is incomplete: {e}")
  }
}

// Returns how many bytes were printed.
fn print_people(directory: Directory, people: [Text], question: Question) -> Int {
  claim if succeeds { io.printed() == text_about(directory, people, question) }
  claim if succeeds { result == text_about(directory, people, question).size }

  var size = 0
  io.with_stdout(add => {
    for person in people {
      text = report.describe_person(directory, person, question)
      add(text)
      size += text.size
    }
  })

  size
}

fn run(options: Options) {
  // A report is only printed from all the records of all the files, and it's about everyone who was
  // asked about.
  claim before print_report(indexed, people, asked) {
    people == indexed.people().filter(person => asked.has_person(person))
      and any read_files(files) returned all_records {
        identical(files, options.files) and is_permutation(indexed.records, all_records)
      }
  }

  claim before print_report(_, _, asked) {
    any parse_question(given) returned parsed {
      identical(given, options) and identical(parsed, asked)
    }
  }

  // A misspelling never passes for a clean audit.
  claim before print_report(indexed, _, asked) { asked.has_known_names(indexed.records) }

  claim if succeeds { print_report returned _ }
  claim never uses Stdout except [print_report]

  question = parse_question(options)
  records = read_files(options.files)
  for warning in warnings.find_warnings(records) { io.print_error("roles: {warning}") }
  if question.find_unknown_name(records) is some(name) {
    fail Failure.bad_question(report.describe_unknown(name))
  }

  directory = Directory(records)
  print_report(directory, directory.people().filter(name => question.has_person(name)), question)
}

fn report_error(exit_code: u8, message: Str) -> u8 {
  io.report(exit_code, "roles: {system.unquoted_line(message)}")
}

fn main() -> u8 {
  // Once the command line is accepted, only a whole report exits with 0.
  claim if result == 0 { run returned _ or cli.read<Options> failed _ }
  claim if run failed _ { result != 0 }

  options = cli.read<Options>("roles", reject_repeats: true) catch e { return cli.report(e) }
  run(options) catch failure {
    return match failure {
      :bad_record(message) => report_error(1, message)
      :bad_question(message) | :read_failed(message) => report_error(2, message)
      :write_failed(message) => report_error(3, message)
    }
  }

  0
}
