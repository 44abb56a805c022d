// Generated questions, and a slow way to answer them by hand from a full report that was read back.
import ./audit { Chain, Interval, When }
import ./helpers { Fact }
import ./model { day }
import ./spans { open_end, open_start }

type Start = Int where 0 <= it < 8
type Length = Int where 1 <= it <= 6
type Name = a | b

pub data Asked {
  start: Start,
  length: Length,
  has_from: Bool,
  has_until: Bool,
  people: [Name?; 2],
  roles: [Name?; 2],
}

fn names(drawn: [Name?]) -> List<Text> { drawn.filter_map(one => one.map(name => "{name.name}")) }

fn Asked.when(self) -> When {
  When {
    start: if @has_from { @start } else { open_start },
    end: if @has_until { @start + @length } else { open_end },
  }
}

pub fn Asked.options(self) -> Text {
  var options = ""
  if @has_from { options.add(" --from {day(@when().start)}") }
  if @has_until { options.add(" --until {day(@when().end)}") }
  for person in names(@people) { options.add(" --person {person}") }
  for role in names(@roles) { options.add(" --role {role}") }

  options
}

pub fn Asked.unknown_name(self, facts: [Fact]) -> Text? {
  for person in names(@people) {
    if not facts.any(fact => fact.subject == :person(person)) { return "person \"{person}\"" }
  }

  for role in names(@roles) {
    if not facts.any(fact => fact.kind != :member and fact.target == role) {
      return "role \"{role}\""
    }
  }

  none
}

fn cut_time(when: When, to: When) -> When? {
  (start, end) = (max(when.start, to.start), min(when.end, to.end))
  if start < end { When { start, end } } else { none }
}

fn cut(take interval: Interval, to: When) -> Interval? {
  interval.when = try cut_time(interval.when, to)
  interval.chains =
    interval.chains.filter_map(chain => { Chain { ..chain, when: try cut_time(chain.when, to) } })
  interval
}

pub fn Asked.answer(self, full_report: [Interval]) -> List<Interval> {
  (people, roles) = (names(@people), names(@roles))
  full_report
    .filter(interval => people.is_empty() or people.has(interval.person))
    .filter(interval => roles.is_empty() or roles.has(interval.role))
    .filter_map(interval => cut(interval, @when()))
}

// Sets every interval beside every other.
pub fn conflicts_in(intervals: [Interval], pairs: [(Text, Text)]) -> List<Interval> {
  held = intervals.filter(interval => not interval.is_denied)
  var conflicts = List<Interval>()
  for one in held {
    for other in held {
      if one.person != other.person or one.role >= other.role { continue }
      if not pairs.has((one.role, other.role)) and not pairs.has((other.role, one.role)) {
        continue
      }

      first = cut(one, other.when) else continue
      second = cut(other, one.when) else continue
      conflicts.push(Interval {
        ..first,
        second_role: other.role,
        chains: first.chains + second.chains,
      })
    }
  }

  conflicts.sorted_by(one => (one.person, one.role, one.second_role, one.when.start))
}
