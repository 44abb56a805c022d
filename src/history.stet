// All that the report says about a person, before it's put into words. The claims here set it
// directly beside the records.
import ./access { Access, Reason, covers, is_real, lists_shortest_chains, roles_of, stand_in_for }
import ./meaning { Chain, is_chain, reaches }
import ./periods { Period, are_in_order, is_layout_of, is_shown, parts_in, periods_of }
import ./question { Question }
import ./records { Directory, Kind, Record }
import ./spans { Span }

part history_proofs

pub data RoleHistory { role: Text, periods: List<Period> }

// Returns each role in the question that is granted to the person in its window, in order of name.
pub fn history_of(directory: Directory, person: Str, question: Question) -> List<RoleHistory> {
  claim terminates
  claim every history in result {
    is_right(directory.records, person, question.window, history)
  }

  claim every history in result { question.has_role(history.role) }
  claim every role: Text, instant: Int {
    if question.has_role(role)
        and question.window.has(instant)
        and reaches(directory.records, person, :grant, role, instant) {
      any history in result { history.role == role }
    }
  }

  claim every i in 0..result.size {
    every j in i + 1..result.size { result[i].role < result[j].role }
  }

  roles = roles_of(directory, person)
  names = roles.keys().sorted()
  var histories = List<RoleHistory>()
  for done, role in names {
    invariant every history in histories {
      every later in done..names.size { history.role < names[later] }
    }

    invariant every name in names[..done] {
      every instant: Int {
        if question.has_role(name)
            and question.window.has(instant)
            and covers(roles[name].grants, instant) {
          any history in histories { history.role == name }
        }
      }
    }

    if not question.has_role(role) { continue }
    history = RoleHistory { role, periods: periods_of(roles[role], question.window) }
    if history.periods.is_empty() { continue }
    proof layout_is_right(directory.records, person, roles[role], question.window, history)
    histories.push(history)
  }

  histories
}

// Says that the periods are in order, that each is true, and that they show all the granted time in
// the window and no other.
spec fn is_right(records: [Record], person: Str, window: Span, history: RoleHistory) -> Bool {
  history.periods.size > 0
    and are_in_order(history.periods)
    and (every period in history.periods { is_true(records, person, history.role, period) })
    and every instant: Int {
      is_shown(history.periods, instant)
        == (window.has(instant) and reaches(records, person, :grant, history.role, instant))
    }
}

pub spec fn is_true(records: [Record], person: Str, role: Str, period: Period) -> Bool {
  period.is_explained()
    and are_evidence(records, person, :grant, role, period.grants, period.span)
    and are_evidence(records, person, :deny, role, period.denials, period.span)
    and every instant: Int {
      if period.span.has(instant) {
        reaches(records, person, :grant, role, instant)
          and reaches(records, person, :deny, role, instant) == (period.outcome == :overruled)
      }
    }
}

// Says that the reasons are real chains, and that throughout the span they show each rule that
// reaches the person, by a shortest chain.
spec fn are_evidence(
  records: [Record],
  person: Str,
  kind: Kind,
  role: Str,
  reasons: [Reason],
  span: Span,
) -> Bool {
  (every reason in reasons { is_real(records, person, kind, role, reason) })
    and every chain: Chain, instant: Int {
      if span.has(instant) and is_chain(records, person, chain.ids, kind, role, instant) {
        stand_in_for(reasons, chain.ids, instant)
      }
    }
}
