part of access

spec fn reasons_for(reasons: Map<Text, List<Reason>>, role: Str) -> [Reason] {
  reasons.get(role) else []
}

spec fn Scope.has(self, role: Str, instant: Int) -> Bool {
  :during(times) = self else return true
  times.get(role) is some(time) and time.has(instant)
}

spec fn are_in_scope(reasons: Map<Text, List<Reason>>, scope: Scope) -> Bool {
  every role: Text {
    every reason in reasons_for(reasons, role) {
      any instant: Int { reason.span.has(instant) and scope.has(role, instant) }
    }
  }
}

spec fn has_granted_time(records: [Record], person: Str, scope: Scope) -> Bool {
  every role: Text, instant: Int {
    if reaches(records, person, :grant, role, instant) { scope.has(role, instant) }
  }
}

spec fn is_settled(access: Access, grants: [Reason], denials: [Reason]) -> Bool {
  is_permutation(access.grants, grants)
    and is_permutation(access.denials, denials)
    and every instant: Int {
      access.held.has(instant) == (covers(grants, instant) and not covers(denials, instant))
        and access.overruled.has(instant) == (covers(grants, instant) and covers(denials, instant))
    }
}

// Says that the reason is the path to the stay at `at`, and then a rule that applies during it.
spec fn is_from(
  records: [Record],
  stays: [Stay],
  at: Int,
  kind: Kind,
  role: Str,
  reason: Reason,
) -> Bool {
  id = reason.chain.last() else return false
  rule = records.get(id) else return false
  stay = stays.get(at) else return false
  reason.chain[..reason.chain.size - 1] == path_to(stays, at)
    and rule.kind == kind
    and rule.target == role
    and rule.subject == stay.subject
    and rule.span.contains(reason.span)
    and stay.span.contains(reason.span)
}

spec fn come_from(
  records: [Record],
  stays: [Stay],
  kind: Kind,
  reasons: Map<Text, List<Reason>>,
) -> Bool {
  every role: Text {
    every reason in reasons_for(reasons, role) {
      any at in 0..stays.size { is_from(records, stays, at, kind, role, reason) }
    }
  }
}

spec fn lists_more(later: Map<Text, List<Reason>>, earlier: Map<Text, List<Reason>>) -> Bool {
  every role: Text, rule: RecordId, instant: Int {
    if lists(reasons_for(earlier, role), rule, instant) {
      lists(reasons_for(later, role), rule, instant)
    }
  }
}

// Says that reasons end in the rule for all the time that it shares with the stay and the scope.
spec fn is_listed(
  rule: Record,
  id: RecordId,
  stay: Stay,
  scope: Scope,
  reasons: Map<Text, List<Reason>>,
) -> Bool {
  every instant: Int {
    if stay.span.has(instant) and rule.span.has(instant) and scope.has(rule.target, instant) {
      lists(reasons_for(reasons, rule.target), id, instant)
    }
  }
}

spec fn is_gathered(
  records: [Record],
  stay: Stay,
  kind: Kind,
  scope: Scope,
  reasons: Map<Text, List<Reason>>,
) -> Bool {
  every id: RecordId {
    if records.get(id) is some(rule) and rule.kind == kind and rule.subject == stay.subject {
      is_listed(rule, id, stay, scope, reasons)
    }
  }
}

proof fn reasons_explain(
  records: [Record],
  person: Str,
  stays: [Stay],
  kind: Kind,
  scope: Scope,
  reasons: Map<Text, List<Reason>>,
) {
  require are_justified(records, person, stays), are_complete(records, person, stays)
  require come_from(records, stays, kind, reasons)
  require every stay in stays { is_gathered(records, stay, kind, scope, reasons) }
  require has_granted_time(records, person, scope)
  claim every role: Text {
    explains(records, person, kind, role, reasons_for(reasons, role))
  }

  prove every role: Text {
    explains(records, person, kind, role, reasons_for(reasons, role))
  } by {
    prove every chain: Chain, instant: Int {
      if scope.has(role, instant) and is_chain(records, person, chain.ids, kind, role, instant) {
        covers(reasons_for(reasons, role), instant)
      }
    } by {
      rule_is_listed(records, person, stays, kind, scope, reasons, role, chain.ids, instant)
    }

    prove every reason in reasons_for(reasons, role) {
      is_real(records, person, kind, role, reason)
    } by {
      prove every at in 0..stays.size {
        if is_from(records, stays, at, kind, role, reason) {
          is_real(records, person, kind, role, reason)
        }
      } by {
        reason_is_real(records, person, stays, at, kind, role, reason)
      }
    }
  }
}

proof fn reason_is_real(
  records: [Record],
  person: Str,
  stays: [Stay],
  at: Size,
  kind: Kind,
  role: Str,
  reason: Reason,
) {
  require are_justified(records, person, stays), is_from(records, stays, at, kind, role, reason)
  claim is_real(records, person, kind, role, reason)

  prove every instant: Int {
    if reason.span.has(instant) { is_chain(records, person, reason.chain, kind, role, instant) }
  } by {
    path_leads_to_stay(records, person, stays, at, instant)
  }
}

proof fn reasons_are_shortest(
  records: [Record],
  person: Str,
  stays: [Stay],
  kind: Kind,
  scope: Scope,
  reasons: Map<Text, List<Reason>>,
) {
  require are_complete(records, person, stays), are_shortest(records, person, stays)
  require come_from(records, stays, kind, reasons)
  require every stay in stays { is_gathered(records, stay, kind, scope, reasons) }
  require has_granted_time(records, person, scope)
  claim every role: Text {
    lists_shortest_chains(records, person, kind, role, reasons_for(reasons, role))
  }
}

proof fn rule_is_listed(
  records: [Record],
  person: Str,
  stays: [Stay],
  kind: Kind,
  scope: Scope,
  reasons: Map<Text, List<Reason>>,
  role: Str,
  chain: [RecordId],
  instant: Int,
) {
  require are_complete(records, person, stays),
    is_chain(records, person, chain, kind, role, instant)
  require every stay in stays { is_gathered(records, stay, kind, scope, reasons) }
  require scope.has(role, instant)
  claim lists(reasons_for(reasons, role), chain[chain.size - 1], instant)
}

proof fn order_is_immaterial(
  records: [Record],
  person: Str,
  kind: Kind,
  role: Str,
  reasons: [Reason],
  sorted: [Reason],
) {
  require lists_shortest_chains(records, person, kind, role, reasons)
  require is_permutation(sorted, reasons)
  claim lists_shortest_chains(records, person, kind, role, sorted)
}
