// The dated records that the auditor supplies, and an index of them.
import ./spans { Span }

// A person and a group may share a name, and are still different subjects.
pub type Subject = person(Text) | group(Text)

pub type Kind = member | grant | deny

// Where a record was read from.
pub data Origin { file: Text, line: Int }

// Says that during `span` the subject is a member of the group `target`, or is granted or denied
// the role `target`.
pub data Record { kind: Kind, subject: Subject, target: Text, span: Span, origin: Origin }

pub spec fn Record.matches(self, kind: Kind, subject: Subject, span: Span) -> Bool {
  @kind == kind and @subject == subject and @span.overlaps(span)
}

// A record's position in `Directory.records`. So a lower id starts first, or else was read first.
pub type RecordId = Size

// Some of one subject's records of one kind, and a span that contains all of theirs. A search can
// pass over a whole batch at once, which matters when a group has thousands of short records. One
// long record stretches that span, so the ids are in order of end, and a search can also pass over
// those that have ended.
data Batch { kind: Kind, ids: List<RecordId>, extent: Span }

const batch_size = 128

pub type Directory { pub readonly records: List<Record>, by_subject: Map<Subject, List<Batch>> }
  claim is_index_of(@by_subject, @records, @records.size)
  claim every subject, _ in @by_subject { has_record(@records, subject) }

pub spec fn has_record(records: [Record], subject: Subject) -> Bool {
  any record in records { record.subject == subject }
}

// Says that the index has each of the first `count` records under its subject, and nothing else.
spec fn is_index_of(by_subject: Map<Subject, List<Batch>>, records: [Record], count: Int) -> Bool {
  (every id in 0..min(count, records.size) {
    by_subject.get(records[id].subject) is some(batches)
      and is_listed(batches, id, records[id].span)
  }) and every subject, batches in by_subject { are_batches_of(batches, records, subject) }
}

spec fn are_batches_of(batches: [Batch], records: [Record], subject: Subject) -> Bool {
  every batch in batches {
    (every id in batch.ids {
      id < records.size and records[id].subject == subject and records[id].kind == batch.kind
    })
      and every i in 0..batch.ids.size {
        every j in i + 1..batch.ids.size {
          records[batch.ids[i]].span.end <= records[batch.ids[j]].span.end
        }
      }
  }
}

spec fn is_listed(batches: [Batch], id: Int, span: Span) -> Bool {
  any batch in batches { batch.ids.has(id) and batch.extent.contains(span) }
}

pub fn Directory.new(take records: List<Record>) -> Directory {
  claim is_permutation(result.records, old records)

  // This order shows in the report: `find` follows it, so it decides which of two equally short
  // chains is shown. It helps speed too, since a batch's records lie close together, and timelines
  // mostly grow at their end.
  records.sort_by(record => record.span.start)

  var by_subject = Map<Subject, List<Batch>>()
  for id, record in records {
    invariant is_index_of(by_subject, records, id)
    invariant every subject, _ in by_subject { has_record(records, subject) }

    add_to_batches(edit by_subject.get_or_insert(record.subject, []), records, id)
  }

  Directory { records, by_subject }
}

fn add_to_batches(edit batches: List<Batch>, records: [Record], id: RecordId) {
  require id < records.size
  proved require are_batches_of(batches, records, records[id].subject)
  claim are_batches_of(batches, records, records[id].subject)
  claim is_listed(batches, id, records[id].span)
  claim every other: RecordId, its_span: Span {
    if is_listed(old batches, other, its_span) { is_listed(batches, other, its_span) }
  }

  (kind, span) = (records[id].kind, records[id].span)
  if edit batches.last_where(batch => batch.kind == kind) is some(last)
      and last.ids.size < batch_size {
    last.ids.insert(last.ids.partition_point(other => records[other].span.end <= span.end), id)
    last.extent = last.extent.hull(span)
  } else {
    batches.push(Batch { kind, ids: [id], extent: span })
  }
}

// Returns the records of this kind and subject that are in force at some time in the span, in
// order of id.
pub fn Directory.find(self, kind: Kind, subject: Subject, span: Span) -> List<RecordId> {
  claim every id in result {
    id < @records.size and @records[id].matches(kind, subject, span)
  }

  claim every id, record in @records {
    if record.matches(kind, subject, span) { result.has(id) }
  }

  claim result.is_sorted()

  var found = List<RecordId>()
  batches = @by_subject.get(subject) else return found
  for at, batch in batches {
    invariant every id, record in @records {
      if record.matches(kind, subject, span) and is_listed(batches[..at], id, record.span) {
        found.has(id)
      }
    }

    if batch.kind != kind or not batch.extent.overlaps(span) { continue }
    last_ended = batch.ids.find_last_where(id => @records[id].span.end <= span.start) else -1
    ids = batch.ids[last_ended + 1..]
    spec earlier = found
    for done, id in ids {
      invariant every one in earlier { found.has(one) }
      invariant every one in ids[..done] {
        if @records[one].matches(kind, subject, span) { found.has(one) }
      }

      if @records[id].span.overlaps(span) { found.push(id) }
    }
  }

  // A batch is in order of end. This restores the order of `Directory.new`, in which memberships
  // are followed. The first chain to reach a group is the one that the report shows.
  found.sort()
  found
}

// Returns the name of each person who has a record, in order.
pub fn Directory.people(self) -> List<Text> {
  claim every record in @records {
    if record.subject is :person(name) { result.has(name) }
  }

  claim every name in result { has_record(@records, :person(name)) }

  // The order is strict, so nobody is listed twice.
  claim every i in 0..result.size {
    every j in i + 1..result.size { result[i] < result[j] }
  }

  var names = List<Text>()
  for subject, _ in @by_subject {
    invariant names.all_distinct(name => name)
    invariant every name in names {
      @by_subject.has(:person(name)) and not _rest.has(:person(name))
    }

    invariant every key, _ in @by_subject {
      if key is :person(name) and not _rest.has(key) { names.has(name) }
    }

    if subject is :person(name) { names.push(name) }
  }

  names.sort()
  names
}
