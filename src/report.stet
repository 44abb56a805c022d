// Words the report.
import printf
import ./access { Reason }
import ./conflicts { conflicts_of }
import ./history { history_of }
import ./instants
import ./periods { Outcome }
import ./question { Question, UnknownName }
import ./records { Directory, Kind, Origin, Record, Subject }

// The whole answer to a question, if nobody has anything to show.
pub const nothing_found = "nothing found\n"

// Returns one person's part of the report.
pub fn describe_person(directory: Directory, person: Str, question: Question) -> Text {
  match question.topic {
    :intervals(_) => describe_roles(directory, person, question)
    :conflicts(_) => describe_conflicts(directory, person, question)
  }
}

// Gives the person's roles by name, and each role's periods in order.
fn describe_roles(directory: Directory, person: Str, question: Question) -> Text {
  histories = history_of(directory, person, question)
  var out = ""
  if histories.is_empty() and question.is_full_report() {
    out.add("{quoted(person)} was never granted a role\n")
  }

  for one in histories {
    for period in one.periods {
      when = instants.describe(period.span)
      out.add("{quoted(person)} {outcome_verb(period.outcome)} {quoted(one.role)} {when}\n")
      for grant in period.grants { add_reason(edit out, directory, "granted", grant) }
      for denial in period.denials { add_reason(edit out, directory, "denied", denial) }
    }
  }

  out
}

fn describe_conflicts(directory: Directory, person: Str, question: Question) -> Text {
  var out = ""
  for conflict in conflicts_of(directory, person, question) {
    roles = "{quoted(conflict.first.role)} and {quoted(conflict.second.role)}"
    for at, period in conflict.first.periods {
      out.add("{quoted(person)} held both {roles} {instants.describe(period.span)}\n")
      for grant in period.grants + conflict.second.periods[at].grants {
        add_reason(edit out, directory, "granted", grant)
      }
    }
  }

  out
}

fn add_reason(edit out: Text, directory: Directory, effect: Str, reason: Reason) {
  out.add("  {effect} {instants.describe(reason.span)} by\n")
  for id in reason.chain {
    record = directory.records[id]
    out.add("    {describe_origin(record.origin)}: {describe_record(record)}\n")
  }
}

fn describe_record(record: Record) -> Text {
  subject = describe_subject(record.subject)
  "{subject} {kind_verb(record.kind)} {quoted(record.target)} {instants.describe(record.span)}"
}

pub fn describe_origin(origin: Origin) -> Text {
  "{printf.replace_control_chars(origin.file)}:{origin.line}"
}

fn describe_subject(subject: Subject) -> Text {
  match subject {
    :person(name) => "person {quoted(name)}"
    :group(name) => "group {quoted(name)}"
  }
}

pub fn describe_unknown(name: UnknownName) -> Text {
  match name {
    :person(person) => "no record names person {quoted(person)}"
    :role(role) => "no record names role {quoted(role)}"
  }
}

// Quotes inside a name are doubled, as in CSV, so that no name can pass for part of a sentence.
pub fn quoted(name: Str) -> Text { "\"" + name.replace("\"", "\"\"") + "\"" }

table outcome_verb(outcome: Outcome) -> Str {
  :held      => "held"
  :overruled => "was denied"
}

table kind_verb(kind: Kind) -> Str {
  :member => "is in group"
  :grant  => "is granted"
  :deny   => "is denied"
}
