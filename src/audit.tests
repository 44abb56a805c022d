// Reads a printed report back as an auditor would, looking up each file and line that it cites.
import ./helpers { Fact }
import ./model { day, first_instant, last_instant, steps_to }
import ./records { Kind, Subject }
import ./spans { open_end, open_start }

pub data When { start: Int, end: Int }

// `links` has the positions of the facts that the chain cites.
pub data Chain { kind: Kind, when: When, links: List<Int> = [] }

pub data Interval {
  person: Text,
  role: Text,
  second_role: Text = "",  // Only a conflict has one.
  is_denied: Bool,
  when: When,
  chains: List<Chain> = [],
}

fn When.has(self, instant: Int) -> Bool { @start <= instant < @end }

fn read_day(text: Str) -> Int {
  for instant in first_instant..=last_instant {
    if day(instant) == text { return instant }
  }

  panic("the report has a day that no record has")
}

fn read_when(text: Str) -> When {
  match text.split(' ').list() {
    ["at", "all", "times"] => When { start: open_start, end: open_end }
    ["until", end] => When { start: open_start, end: read_day(end) }
    ["from", start, "onward"] => When { start: read_day(start), end: open_end }
    ["from", start, "until", end] => When { start: read_day(start), end: read_day(end) }
    else => panic("the report has a span that can't be read")
  }
}

// Returns the position of the fact that a line cites, and expects the line to say what that fact
// does.
fn read_link(line: Str, facts: [Fact], places: [Text]) -> Int {
  (place, some(words)) = line.cut_text(": ") else panic("a link has no place")
  at = places.find_where(one => one == place) else panic("no record is at a place that's cited")
  subject = match facts[at].subject {
    :person(name) => "person \"{name}\""
    :group(name) => "group \"{name}\""
  }

  verb = match facts[at].kind {
    :member => "is in group"
    :grant => "is granted"
    :deny => "is denied"
  }

  expect words.strip_prefix("{subject} {verb} \"{facts[at].target}\" ").map(read_when)
    == When { start: facts[at].start, end: facts[at].end }
  at
}

fn read_chain(line: Str) -> Chain {
  words = line.strip_suffix(" by") else panic("a chain's heading can't be read")
  if words.strip_prefix("granted ") is some(when) {
    return Chain { kind: :grant, when: read_when(when) }
  }

  when = words.strip_prefix("denied ") else panic("a chain neither grants nor denies")
  Chain { kind: :deny, when: read_when(when) }
}

pub fn read_report(printed: Str, facts: [Fact], places: [Text]) -> List<Interval> {
  var intervals = List<Interval>()
  for line in printed.lines() {
    if line.strip_prefix("  ") is some(indented) {
      edit chains = intervals[intervals.size - 1].chains
      if indented.strip_prefix("  ") is some(link) {
        chains[chains.size - 1].links.push(read_link(link, facts, places))
      } else {
        chains.push(read_chain(indented))
      }
    } else if line.split('"').list() is ["", person, verb, role, when] {
      is_denied = verb == " was denied "
      intervals.push(Interval { person, role, is_denied, when: read_when(when.trim_start()) })
    } else if line.split('"').list()
        is ["", person, " held both ", role, " and ", second_role, when] {
      intervals.push(Interval {
        person,
        role,
        second_role,
        is_denied: false,
        when: read_when(when.trim_start()),
      })
    } else {
      expect line.ends_with(" was never granted a role")
    }
  }

  intervals
}

fn expect_real(chain: Chain, interval: Interval, facts: [Fact]) {
  expect interval.when.start <= chain.when.start < chain.when.end <= interval.when.end
  expect not chain.links.is_empty()
  var subject: Subject = :person(interval.person)
  for step, at in chain.links {
    link = facts[at]
    expect link.subject == subject
    expect link.start <= chain.when.start and chain.when.end <= link.end
    if step < chain.links.size - 1 {
      expect link.kind == :member
      subject = :group(link.target)
    } else {
      expect link.kind == chain.kind and link.target == interval.role
    }
  }
}

// Expects each rule that reaches the person at this instant to be shown once, by a shortest chain.
fn expect_explained(interval: Interval, facts: [Fact], instant: Int) {
  shown = interval.chains.filter(chain => chain.when.has(instant))
  expect shown.any(chain => chain.kind == :grant)
  expect shown.any(chain => chain.kind == :deny) == interval.is_denied

  steps = steps_to(facts, interval.person, instant)
  var rules_and_lengths = List<(Int, Int)>()
  for at, rule in facts {
    if rule.kind == :member or rule.target != interval.role { continue }
    if rule.start <= instant < rule.end and steps.get(rule.subject) is some(memberships) {
      rules_and_lengths.push((at, memberships + 1))
    }
  }

  expect shown.map(chain => (chain.links[chain.links.size - 1], Int(chain.links.size))).sorted()
    == rules_and_lengths
}

// `places` has the file and line at which each fact was written.
pub fn expect_true_chains(printed: Str, facts: [Fact], places: [Text]) {
  for interval in read_report(printed, facts, places) {
    for chain in interval.chains { expect_real(chain, interval, facts) }
    expect interval.chains.map(chain => (chain.kind == :deny, chain.when.start)).is_sorted()
    for instant in first_instant..=last_instant {
      if interval.when.has(instant) { expect_explained(interval, facts, instant) }
    }
  }
}
