// Short ways for tests to write records.
import ./records { Directory, Kind, Origin, Record, Subject }
import ./spans { Instant, Span }

// What a record says, without where it was read from.
pub data Fact { kind: Kind, subject: Subject, target: Text, start: Instant, end: Instant }

pub fn fact(kind: Kind, subject: Subject, target: Str, start: Instant, end: Instant) -> Fact {
  Fact { kind, subject, target, start, end }
}

// The facts are numbered from line 1.
pub fn directory_of(facts: [Fact]) -> Directory {
  Directory.new(List.filled_by(facts.size, at => Record {
    kind: facts[at].kind,
    subject: facts[at].subject,
    target: facts[at].target,
    span: Span { start: facts[at].start, end: facts[at].end },
    origin: Origin { file: "test", line: at + 1 },
  }))
}
