// Works out which groups a person was in, when, and by which chain of memberships.
import ./meaning { Chain, leads_to }
import ./records { Directory, Record, RecordId, Subject }
import ./spans { Span, Timeline, all_time, any_has, open_end, open_start }

part membership_proofs, shortest_proofs

// A time during which the rules about `subject` apply to the person. Only the first stay, in which
// the subject is the person, has no entry.
pub data Stay { subject: Subject, span: Span, entry: Entry? }

// A membership that leads to a stay, from the earlier stay at position `previous`.
pub data Entry { membership: RecordId, previous: Size }

// Says that each stay follows from an earlier one by a real membership, and lasts no longer than
// either of them.
pub spec fn are_justified(records: [Record], person: Str, stays: [Stay]) -> Bool {
  every at, stay in stays {
    if stay.entry is some(entry) {
      follows(records, stays, at, entry)
    } else {
      stay.subject == :person(person)
    }
  }
}

spec fn follows(records: [Record], stays: [Stay], at: Int, entry: Entry) -> Bool {
  entry.previous < at < stays.size
    and records.get(entry.membership) is some(link)
    and link.kind == :member
    and link.subject == stays[entry.previous].subject
    and stays[at].subject == :group(link.target)
    and link.span.contains(stays[at].span)
    and stays[entry.previous].span.contains(stays[at].span)
}

pub spec fn is_at(stays: [Stay], subject: Subject, instant: Int) -> Bool {
  any stay in stays { stay.subject == subject and stay.span.has(instant) }
}

// Says that wherever a chain leads, and whenever, there is a stay.
pub spec fn are_complete(records: [Record], person: Str, stays: [Stay]) -> Bool {
  every chain: Chain, subject: Subject, instant: Int {
    if all_time.has(instant) and leads_to(records, person, chain.ids, subject, instant) {
      is_at(stays, subject, instant)
    }
  }
}

// Says that no chain leads to a stay's subject, at any instant of the stay, in fewer steps than the
// stay's own.
pub spec fn are_shortest(records: [Record], person: Str, stays: [Stay]) -> Bool {
  every at, stay in stays {
    every chain: Chain, instant: Int {
      if stay.span.has(instant) and leads_to(records, person, chain.ids, stay.subject, instant) {
        path_to(stays, at).size <= chain.ids.size
      }
    }
  }
}

// This is a breadth-first search of every instant at once, so each stay has a shortest chain. Only
// time that is new to a group makes a stay, which is why going around a circle comes to an end.
pub fn find_stays(directory: Directory, person: Str) -> List<Stay> {
  claim are_justified(directory.records, person, result)
  claim are_complete(directory.records, person, result)
  claim are_shortest(directory.records, person, result)
  claim terminates

  var stays: List<Stay> = [Stay { subject: :person(person), span: all_time, entry: none }]
  var time_in_group = Map<Text, Timeline>(), next = 0
  while next < stays.size {
    // The timelines only hold time that some stay accounts for, so skipping it loses nothing.
    invariant is_backed_by(time_in_group, stays)
    invariant every at in 0..next { is_followed(directory.records, stays[at], time_in_group) }

    // Stays are followed in the order that they were found, which keeps their chains shortest.
    invariant are_breadth_first(stays)
    invariant every stay in stays { source(stay) < next }
    invariant have_earliest_sources(directory.records, stays)
    decreases (unknown_time(directory.records, time_in_group), stays.size - next)

    follow_memberships(directory, next, edit stays, edit time_in_group)
    next += 1
  }

  proof followed_stays_are_complete(directory.records, person, stays, time_in_group)
  proof paths_are_shortest(directory.records, person, stays)
  stays
}

// Adds the stays that are one membership on from the one at position `from`.
fn follow_memberships(
  directory: Directory,
  from: Size,
  edit stays: List<Stay>,
  edit time_in_group: Map<Text, Timeline>,
) {
  require from < stays.size
  claim (old stays).is_prefix_of(stays)
  claim every at in (old stays).size..stays.size {
    stays[at].entry is some(entry) and follows(directory.records, stays, at, entry)
  }

  claim every at in (old stays).size..stays.size {
    source(stays[at]) == from and is_new(stays[at], old time_in_group)
  }

  claim includes(time_in_group, old time_in_group)
  claim if is_backed_by(old time_in_group, old stays) { is_backed_by(time_in_group, stays) }
  claim is_followed(directory.records, stays[from], time_in_group)
  claim has_progressed(
    directory.records,
    old time_in_group,
    time_in_group,
    stays.size > (old stays).size,
  )

  stay = stays[from]
  memberships = directory.find(:member, stay.subject, stay.span)
  for done, id in memberships {
    invariant every one in memberships[..done] {
      is_crossed(directory.records[one], stay, time_in_group)
    }

    record = directory.records[id]
    entry = Entry { membership: id, previous: from }
    spec earlier = time_in_group
    enter(record.target, stay.span.intersection(record.span), entry, edit stays, edit time_in_group)
    proof unknown_time_shrinks(directory.records, earlier, time_in_group, record)
  }
}

// Adds a stay for each part of the span in which the person wasn't yet known to be in the group.
fn enter(
  group: Str,
  span: Span,
  entry: Entry,
  edit stays: List<Stay>,
  edit time_in_group: Map<Text, Timeline>,
) {
  claim (old stays).is_prefix_of(stays)
  claim every at in (old stays).size..stays.size {
    stays[at].entry == entry
      and stays[at].subject == :group(group)
      and span.contains(stays[at].span)
      and is_new(stays[at], old time_in_group)
  }

  claim includes(time_in_group, old time_in_group)
  claim every instant: Int {
    if span.has(instant) { is_known(time_in_group, group, instant) }
  }

  claim if is_backed_by(old time_in_group, old stays) { is_backed_by(time_in_group, stays) }
  claim if stays.size > (old stays).size {
    has_learned(old time_in_group, time_in_group, group, open_end)
  }

  edit known = time_in_group.get_or_insert(group, Timeline())
  gaps = known.gaps(span)
  stays.append(gaps.map(gap => Stay { subject: :group(group), span: gap, entry }))
  known.add(span)
  prove if gaps.first() is some(gap) {
    any_has(gaps, gap.start)
      and is_known(time_in_group, group, gap.start)
      and not is_known(old time_in_group, group, gap.start)
  }
}

// Returns the memberships that lead to a stay, starting with the person's own.
pub fn chain_to(stays: [Stay], position: Size) -> List<RecordId> {
  require position < stays.size
  proved require are_ordered(stays)
  claim result == path_to(stays, position)

  var chain = List<RecordId>(), at = position
  while stays[at].entry is some(entry) {
    invariant at < stays.size and path_to(stays, at) + chain.reversed() == path_to(stays, position)
    decreases at

    chain.push(entry.membership)
    at = entry.previous
  }

  chain.reverse()
  chain
}
