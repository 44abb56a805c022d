// Works out which groups a person was in, when, and by which chain of memberships.
import ./records { Directory, RecordId, Subject }
import ./spans { Span, Timeline, all_time }

// A time during which the rules about `subject` apply to the person. Only the first stay, in which
// the subject is the person, has no entry.
pub data Stay { subject: Subject, span: Span, entry: Entry? }

// A membership that leads to a stay, from the earlier stay at position `previous`.
pub data Entry { membership: RecordId, previous: Size }

// This is a breadth-first search of every instant at once, so each stay has a shortest chain. Only
// time that is new to a group makes a stay, which is why going around a circle comes to an end.
pub fn find_stays(directory: Directory, person: Str) -> List<Stay> {
  var stays: List<Stay> = [Stay { subject: :person(person), span: all_time, entry: none }]
  var time_in_group = Map<Text, Timeline>(), next = 0
  while next < stays.size {
    stay = stays[next]
    for id in directory.find(:member, stay.subject, stay.span) {
      record = directory.records[id]
      together = stay.span.intersection(record.span)

      edit known = time_in_group.get_or_insert(record.target, Timeline())
      entry = Entry { membership: id, previous: next }
      for span in known.gaps(together) {
        stays.push(Stay { subject: :group(record.target), span, entry })
      }

      known.add(together)
    }

    next += 1
  }

  stays
}

// Returns the memberships that lead to a stay, starting with the person's own.
pub fn chain_to(stays: [Stay], position: Size) -> List<RecordId> {
  var chain = List<RecordId>(), at = position
  while stays[at].entry is some(entry) {
    chain.push(entry.membership)
    at = entry.previous
  }

  chain.reverse()
  chain
}
