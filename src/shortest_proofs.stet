// Why the search finds shortest chains: each stay comes from the earliest stay that could lead to
// it, and an earlier stay never has a longer path.
part of membership

// The position of the stay that this one was entered from, or -1 for the person's own.
spec fn source(stay: Stay) -> Int {
  if stay.entry is some(entry) { entry.previous } else { -1 }
}

spec fn is_new(stay: Stay, time_in_group: Map<Text, Timeline>) -> Bool {
  stay.subject is :group(group) and every instant: Int {
    if stay.span.has(instant) { not is_known(time_in_group, group, instant) }
  }
}

spec fn are_breadth_first(stays: [Stay]) -> Bool {
  every i in 0..stays.size {
    every j in i..stays.size { source(stays[i]) <= source(stays[j]) }
  }
}

// Says that at this instant the membership leads from one stay to the other.
spec fn joins(link: Record, from: Stay, to: Stay, instant: Int) -> Bool {
  link.kind == :member
    and link.subject == from.subject
    and to.subject == :group(link.target)
    and link.span.has(instant)
    and from.span.has(instant)
    and to.span.has(instant)
}

spec fn are_never_joined(records: [Record], from: Stay, to: Stay) -> Bool {
  every link in records {
    every instant: Int { not joins(link, from, to, instant) }
  }
}

spec fn have_earliest_sources(records: [Record], stays: [Stay]) -> Bool {
  every stay in stays {
    every at, earlier in stays {
      if at < source(stay) { are_never_joined(records, earlier, stay) }
    }
  }
}

proof fn paths_are_shortest(records: [Record], person: Str, stays: [Stay]) {
  require are_justified(records, person, stays), are_complete(records, person, stays)
  require are_breadth_first(stays), have_earliest_sources(records, stays)
  claim are_shortest(records, person, stays)

  prove every at, stay in stays {
    every chain: Chain, instant: Int {
      if stay.span.has(instant) and leads_to(records, person, chain.ids, stay.subject, instant) {
        path_to(stays, at).size <= chain.ids.size
      }
    }
  } by {
    path_is_shortest(records, person, stays, at, chain.ids, instant)
  }
}

proof fn path_is_shortest(
  records: [Record],
  person: Str,
  stays: [Stay],
  at: Int,
  chain: [RecordId],
  instant: Int,
) {
  require are_justified(records, person, stays), are_complete(records, person, stays)
  require are_breadth_first(stays), have_earliest_sources(records, stays)
  require 0 <= at < stays.size, stays[at].span.has(instant)
  require leads_to(records, person, chain, stays[at].subject, instant)
  claim path_to(stays, at).size <= chain.size
  decreases chain.size

  if chain.last() is some(id) and stays[at].entry is some(entry) {
    link = records[id]
    rest = Chain { ids: chain[..chain.size - 1] }
    if stays.find_where(stay => stay.subject == link.subject and stay.span.has(instant))
        is some(from) {
      // The chain's last link could have led here, so the stay's own source is no later.
      prove joins(link, stays[from], stays[at], instant)
      later_paths_are_no_shorter(stays, entry.previous, from)
      path_is_shortest(records, person, stays, from, rest.ids, instant)
    }
  }
}

proof fn later_paths_are_no_shorter(stays: [Stay], earlier: Int, later: Int) {
  require are_ordered(stays), are_breadth_first(stays), 0 <= earlier <= later < stays.size
  claim path_to(stays, earlier).size <= path_to(stays, later).size
  decreases later

  if stays[earlier].entry is not none {
    later_paths_are_no_shorter(stays, source(stays[earlier]), source(stays[later]))
  }
}
