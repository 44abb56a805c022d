// The dated records that the auditor supplies, and an index of them.
import ./spans { Span }

// A person and a group may share a name, and are still different subjects.
pub type Subject = person(Text) | group(Text)

pub type Kind = member | grant | deny

// Where a record was read from.
pub data Origin { file: Text, line: Int }

// Says that during `span` the subject is a member of the group `target`, or is granted or denied
// the role `target`.
pub data Record { kind: Kind, subject: Subject, target: Text, span: Span, origin: Origin }

// A record's position in `Directory.records`.
pub type RecordId = Size

// Some of one subject's records, and a span that contains all of theirs. A search can pass over a
// whole batch at once, which matters when a group has thousands of short records.
data Batch { ids: List<RecordId>, extent: Span }

const batch_size = 128

pub type Directory { pub readonly records: List<Record>, by_subject: Map<Subject, List<Batch>> }

pub fn Directory.new(take records: List<Record>) -> Directory {
  // In this order a batch's records lie close together, and timelines mostly grow at their end.
  records.sort_by(record => record.span.start)

  var by_subject = Map<Subject, List<Batch>>()
  for id, record in records {
    add_to_batches(edit by_subject.get_or_insert(record.subject, []), id, record.span)
  }

  Directory { records, by_subject }
}

fn add_to_batches(edit batches: List<Batch>, id: RecordId, span: Span) {
  if edit batches.last() is some(last) and last.ids.size < batch_size {
    last.ids.push(id)
    last.extent = last.extent.hull(span)
  } else {
    batches.push(Batch { ids: [id], extent: span })
  }
}

// Returns the records of this kind and subject that are in force at some time in the span.
pub fn Directory.find(self, kind: Kind, subject: Subject, span: Span) -> List<RecordId> {
  var found = List<RecordId>()
  batches = @by_subject.get(subject) else return found
  for batch in batches {
    if not batch.extent.overlaps(span) { continue }
    for id in batch.ids {
      if @records[id].kind == kind and @records[id].span.overlaps(span) { found.push(id) }
    }
  }

  found
}

// Returns the name of each person who has a record, in order.
pub fn Directory.people(self) -> List<Text> {
  var names = List<Text>()
  for subject, _ in @by_subject {
    if subject is :person(name) { names.push(name) }
  }

  names.sort()
  names
}
