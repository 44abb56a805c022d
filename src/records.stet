// The dated records that the auditor supplies, and an index of them.
import ./spans { Span }

// A person and a group may share a name, and are still different subjects.
pub type Subject = person(Text) | group(Text)

pub type Kind = member | grant | deny

// Where a record was read from.
pub data Origin { file: Text, line: Int }

// Says that during `span` the subject is a member of the group `target`, or is granted or denied
// the role `target`.
pub data Record { kind: Kind, subject: Subject, target: Text, span: Span, origin: Origin }

// A record's position in `Directory.records`.
pub type RecordId = Size

pub type Directory { pub readonly records: List<Record>, by_subject: Map<Subject, List<RecordId>> }

pub fn Directory.new(take records: List<Record>) -> Directory {
  // Timelines grow fastest at their end, so earlier records come first.
  records.sort_by(record => record.span.start)

  var by_subject = Map<Subject, List<RecordId>>()
  for id, record in records { by_subject.get_or_insert(record.subject, []).push(id) }
  Directory { records, by_subject }
}

// Returns the records that have this subject.
pub fn Directory.about(self, subject: Subject) -> [RecordId] { @by_subject.get(subject) else [] }

// Returns the name of each person who has a record, in order.
pub fn Directory.people(self) -> List<Text> {
  var names = List<Text>()
  for subject, _ in @by_subject {
    if subject is :person(name) { names.push(name) }
  }

  names.sort()
  names
}
