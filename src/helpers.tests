// Short ways for tests to write records.
import ./records { Directory, Kind, Origin, Record, Subject }
import ./spans { Instant, Span }

pub data Row { kind: Kind, subject: Subject, target: Text, start: Instant, end: Instant }

pub fn row(kind: Kind, subject: Subject, target: Str, start: Instant, end: Instant) -> Row {
  Row { kind, subject, target, start, end }
}

// The rows are numbered from line 1.
pub fn directory_of(rows: [Row]) -> Directory {
  Directory.new(List.filled_by(rows.size, at => Record {
    kind: rows[at].kind,
    subject: rows[at].subject,
    target: rows[at].target,
    span: Span { start: rows[at].start, end: rows[at].end },
    origin: Origin { file: "test", line: at + 1 },
  }))
}
