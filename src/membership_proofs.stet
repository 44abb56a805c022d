part of membership

spec fn is_known(time_in_group: Map<Text, Timeline>, group: Str, instant: Int) -> Bool {
  time_in_group.get(group) is some(known) and known.has(instant)
}

spec fn includes(later: Map<Text, Timeline>, earlier: Map<Text, Timeline>) -> Bool {
  every group: Text, instant: Int {
    if is_known(earlier, group, instant) { is_known(later, group, instant) }
  }
}

// Says that all the time that is known for a group belongs to some stay in it.
spec fn is_backed_by(time_in_group: Map<Text, Timeline>, stays: [Stay]) -> Bool {
  every group: Text, instant: Int {
    if is_known(time_in_group, group, instant) { is_at(stays, :group(group), instant) }
  }
}

// Says that the time that a membership shares with the stay is known for the membership's group.
spec fn is_crossed(link: Record, stay: Stay, time_in_group: Map<Text, Timeline>) -> Bool {
  every instant: Int {
    if stay.span.has(instant) and link.span.has(instant) {
      is_known(time_in_group, link.target, instant)
    }
  }
}

spec fn is_followed(records: [Record], stay: Stay, time_in_group: Map<Text, Timeline>) -> Bool {
  every link in records {
    if link.kind == :member and link.subject == stay.subject {
      is_crossed(link, stay, time_in_group)
    }
  }
}

proof fn followed_stays_are_complete(
  records: [Record],
  person: Str,
  stays: [Stay],
  time_in_group: Map<Text, Timeline>,
) {
  require stays.size > 0, stays[0].subject == :person(person), stays[0].span == all_time
  require is_backed_by(time_in_group, stays)
  require every stay in stays { is_followed(records, stay, time_in_group) }
  claim are_complete(records, person, stays)

  prove every chain: Chain, subject: Subject, instant: Int {
    if all_time.has(instant) and leads_to(records, person, chain.ids, subject, instant) {
      is_at(stays, subject, instant)
    }
  } by {
    chain_ends_at_a_stay(records, person, stays, time_in_group, chain.ids, subject, instant)
  }
}

proof fn chain_ends_at_a_stay(
  records: [Record],
  person: Str,
  stays: [Stay],
  time_in_group: Map<Text, Timeline>,
  chain: [RecordId],
  subject: Subject,
  instant: Int,
) {
  require stays.size > 0, stays[0].subject == :person(person), stays[0].span == all_time
  require is_backed_by(time_in_group, stays)
  require every stay in stays { is_followed(records, stay, time_in_group) }
  require all_time.has(instant), leads_to(records, person, chain, subject, instant)
  claim is_at(stays, subject, instant)

  if chain.last() is some(id) {
    link = records[id]
    chain_ends_at_a_stay(
      records,
      person,
      stays,
      time_in_group,
      chain[..chain.size - 1],
      link.subject,
      instant,
    )
  }
}

pub spec fn are_ordered(stays: [Stay]) -> Bool {
  every at, stay in stays {
    if stay.entry is some(entry) { entry.previous < at }
  }
}

pub spec fn path_to(stays: [Stay], at: Int) -> [RecordId] {
  decreases max(at, 0)

  if stays.get(at)?.entry is some(entry) and entry.previous < at {
    path_to(stays, entry.previous) + [entry.membership]
  } else {
    []
  }
}

pub proof fn path_leads_to_stay(
  records: [Record],
  person: Str,
  stays: [Stay],
  at: Size,
  instant: Int,
) {
  require are_justified(records, person, stays), at < stays.size, stays[at].span.has(instant)
  claim leads_to(records, person, path_to(stays, at), stays[at].subject, instant)
  decreases at

  if stays[at].entry is some(entry) {
    path_leads_to_stay(records, person, stays, entry.previous, instant)
  }
}

// Counts the seconds before `end` at which the person isn't known to be in the group.
spec fn unknown_seconds(time_in_group: Map<Text, Timeline>, group: Str, end: Int) -> Int {
  claim result >= 0
  decreases max(end - open_start, 0)

  if end <= open_start { return 0 }
  unknown_seconds(time_in_group, group, end - 1) + Int(not is_known(time_in_group, group, end - 1))
}

// The search ends because each new stay makes this smaller.
spec fn unknown_time(records: [Record], time_in_group: Map<Text, Timeline>) -> Int {
  claim result >= 0

  last = records.last() else return 0
  unknown_time(records[..records.size - 1], time_in_group)
    + unknown_seconds(time_in_group, last.target, open_end)
}

spec fn has_learned(
  earlier: Map<Text, Timeline>,
  later: Map<Text, Timeline>,
  group: Str,
  end: Int,
) -> Bool {
  any instant: Int {
    open_start <= instant < end
      and is_known(later, group, instant)
      and not is_known(earlier, group, instant)
  }
}

spec fn has_progressed(
  records: [Record],
  earlier: Map<Text, Timeline>,
  later: Map<Text, Timeline>,
  has_new_stay: Bool,
) -> Bool {
  unknown_time(records, later) + Int(has_new_stay) <= unknown_time(records, earlier)
}

proof fn unknown_seconds_shrink(
  earlier: Map<Text, Timeline>,
  later: Map<Text, Timeline>,
  group: Str,
  end: Int,
) {
  require includes(later, earlier), end <= open_end
  claim unknown_seconds(later, group, end) + Int(has_learned(earlier, later, group, end))
    <= unknown_seconds(earlier, group, end)
  decreases max(end - open_start, 0)

  if end > open_start { unknown_seconds_shrink(earlier, later, group, end - 1) }
}

proof fn unknown_time_shrinks(
  records: [Record],
  earlier: Map<Text, Timeline>,
  later: Map<Text, Timeline>,
  link: Record,
) {
  require includes(later, earlier)
  claim has_progressed(
    records,
    earlier,
    later,
    records.has(link) and has_learned(earlier, later, link.target, open_end),
  )

  if records.last() is some(last) {
    unknown_time_shrinks(records[..records.size - 1], earlier, later, link)
    unknown_seconds_shrink(earlier, later, last.target, open_end)
  }
}
