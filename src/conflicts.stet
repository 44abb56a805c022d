// Finds when one person held two roles at once.
import ./access { Access, roles_of }
import ./history { RoleHistory, is_true, period_is_true }
import ./meaning { reaches }
import ./periods { are_held_during, are_in_order, held_periods, is_shown }
import ./question { Question }
import ./records { Directory, Record }
import ./spans { Span, Timeline }

part conflicts_proofs

// Two roles' histories, cut to the time when both were held. So their periods have the same spans.
pub data Conflict { first: RoleHistory, second: RoleHistory }

// Returns each pair in the question that the person held together in its window, in order of names.
pub fn conflicts_of(directory: Directory, person: Str, question: Question) -> List<Conflict> {
  claim terminates
  claim every conflict in result {
    question.has_conflict(conflict.first.role, conflict.second.role)
      and is_right(directory.records, person, question.window, conflict)
  }

  // No conflict is missed.
  claim every first: Text, second: Text, instant: Int {
    if question.has_conflict(first, second)
        and question.window.has(instant)
        and holds(directory.records, person, first, instant)
        and holds(directory.records, person, second, instant) {
      any conflict in result { conflict.pair() == (first, second) }
    }
  }

  claim every i in 0..result.size {
    every j in i + 1..result.size { result[i].pair() < result[j].pair() }
  }

  roles = roles_of(directory, person)
  pairs = question.pairs_among(Set.of(roles.keys()))
  var conflicts = List<Conflict>()
  for done, (first, second) in pairs {
    invariant every conflict in conflicts {
      every later in done..pairs.size { conflict.pair() < pairs[later] }
    }

    invariant every pair in pairs[..done] {
      every instant: Int {
        if question.window.has(instant)
            and roles[pair.0].held.has(instant)
            and roles[pair.1].held.has(instant) {
          any conflict in conflicts { conflict.pair() == pair }
        }
      }
    }

    both = roles[first].held.intersection(roles[second].held, question.window)
    if both.spans.is_empty() { continue }
    conflict = Conflict {
      first: RoleHistory { role: first, periods: held_periods(roles[first], both) },
      second: RoleHistory { role: second, periods: held_periods(roles[second], both) },
    }

    proof periods_are_held(directory.records, person, roles[first], both, conflict.first)
    proof periods_are_held(directory.records, person, roles[second], both, conflict.second)
    prove is_right(directory.records, person, question.window, conflict)
    conflicts.push(conflict)
  }

  conflicts
}

spec fn Conflict.pair(self) -> (Text, Text) { (@first.role, @second.role) }

spec fn holds(records: [Record], person: Str, role: Str, instant: Int) -> Bool {
  reaches(records, person, :grant, role, instant)
    and not reaches(records, person, :deny, role, instant)
}

// Says that the periods show just the time in the window when both roles were held.
spec fn is_right(records: [Record], person: Str, window: Span, conflict: Conflict) -> Bool {
  (first, second) = (conflict.first, conflict.second)
  first.periods.size == second.periods.size
    and (every at, period in first.periods { period.span == second.periods[at].span })
    and is_held_throughout(records, person, first)
    and is_held_throughout(records, person, second)
    and every instant: Int {
      is_shown(first.periods, instant)
        == (window.has(instant)
          and holds(records, person, first.role, instant)
          and holds(records, person, second.role, instant))
    }
}

// Says that the periods are in order and never touch, and that each is explained from start to end.
spec fn is_held_throughout(records: [Record], person: Str, history: RoleHistory) -> Bool {
  are_in_order(history.periods) and every period in history.periods {
    period.outcome == :held and is_true(records, person, history.role, period)
  }
}
