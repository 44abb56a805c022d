// Works out when a person held each role: whenever a grant reaches them and no denial does.
import ./meaning { Chain, is_chain, leads_to, reaches }
import ./membership {
  Stay, are_complete, are_justified, are_ordered, are_shortest, chain_to, find_stays, is_at,
  path_leads_to_stay, path_to,
}
import ./records { Directory, Kind, Record, RecordId }
import ./spans { Span, Timeline }

part access_proofs

// A chain of records that is in force throughout `span`. It has the memberships that lead from the
// person to a rule's subject, and then the rule.
pub data Reason { chain: List<RecordId>, span: Span }

// One person's history with one role. `overruled` is the time when it was both granted and denied.
pub type Access {
  pub readonly held: Timeline,
  pub readonly overruled: Timeline,
  pub readonly grants: List<Reason>,
  pub readonly denials: List<Reason>,
}
  claim every instant: Int {
    @held.has(instant) == (covers(@grants, instant) and not covers(@denials, instant))
      and @overruled.has(instant) == (covers(@grants, instant) and covers(@denials, instant))
  }

  // Only denials that beat a grant are kept, so there are no more reasons than the report shows.
  claim every denial in @denials { meets(denial, @grants) }

// The roles and times for which rules are gathered.
type Scope = everything | during(Map<Text, Timeline>)

fn Scope.overlaps(self, role: Str, span: Span) -> Bool {
  claim result == any instant: Int { span.has(instant) and @has(role, instant) }

  :during(times) = self else {
    prove @has(role, span.start)
    return true
  }

  times.get(role) is some(time) and time.overlaps(span)
}

// Says that the grants and the denials are both real and complete, and that their chains are
// shortest. That's all that the later steps need to know about the records.
pub spec fn Access.has_right_reasons(self, records: [Record], person: Str, role: Str) -> Bool {
  explains(records, person, :grant, role, @grants)
    and explains(records, person, :deny, role, @denials)
    and lists_shortest_chains(records, person, :grant, role, @grants)
    and lists_shortest_chains(records, person, :deny, role, @denials)
}

// Says that each reason is a real chain throughout its span, and that while the role is granted,
// there is a reason whenever any chain reaches the person.
spec fn explains(records: [Record], person: Str, kind: Kind, role: Str, reasons: [Reason]) -> Bool {
  (every reason in reasons { is_real(records, person, kind, role, reason) })
    and every instant: Int {
      if reaches(records, person, :grant, role, instant) {
        reaches(records, person, kind, role, instant) == covers(reasons, instant)
      }
    }
}

pub spec fn is_real(records: [Record], person: Str, kind: Kind, role: Str, reason: Reason) -> Bool {
  every instant: Int {
    if reason.span.has(instant) { is_chain(records, person, reason.chain, kind, role, instant) }
  }
}

pub spec fn covers(reasons: [Reason], instant: Int) -> Bool {
  any reason in reasons { reason.span.has(instant) }
}

spec fn meets(denial: Reason, grants: [Reason]) -> Bool {
  any instant: Int { denial.span.has(instant) and covers(grants, instant) }
}

// Says that whenever a rule reaches the person while the role is granted, a reason ends in that
// very rule, and that no chain to a reason's rule is shorter than its own.
pub spec fn lists_shortest_chains(
  records: [Record],
  person: Str,
  kind: Kind,
  role: Str,
  reasons: [Reason],
) -> Bool {
  every chain: Chain, instant: Int {
    if reaches(records, person, :grant, role, instant)
        and is_chain(records, person, chain.ids, kind, role, instant) {
      stand_in_for(reasons, chain.ids, instant)
    }
  }
}

// Says that at this instant some reason ends in the chain's rule, and none that does is longer.
pub spec fn stand_in_for(reasons: [Reason], chain: [RecordId], instant: Int) -> Bool {
  rule = chain.last() else return false
  lists(reasons, rule, instant) and every reason in reasons {
    if reason.cites(rule, instant) { reason.chain.size <= chain.size }
  }
}

spec fn lists(reasons: [Reason], rule: RecordId, instant: Int) -> Bool {
  any reason in reasons { reason.cites(rule, instant) }
}

spec fn Reason.cites(self, rule: RecordId, instant: Int) -> Bool {
  @chain.last() == rule and @span.has(instant)
}

// Returns the person's access to each role that is ever granted to them.
pub fn roles_of(directory: Directory, person: Str) -> Map<Text, Access> {
  claim terminates

  // A role is held exactly when some chain grants it and no chain denies it.
  claim every role: Text, instant: Int {
    (result.get(role) is some(access) and access.held.has(instant))
      == (reaches(directory.records, person, :grant, role, instant)
        and not reaches(directory.records, person, :deny, role, instant))
  }

  claim every role: Text, instant: Int {
    (result.get(role) is some(access) and access.overruled.has(instant))
      == (reaches(directory.records, person, :grant, role, instant)
        and reaches(directory.records, person, :deny, role, instant))
  }

  claim every role, access in result { access.has_right_reasons(directory.records, person, role) }
  claim every _, access in result { access.grants.size > 0 }

  stays = find_stays(directory, person)
  grants = reasons_by_role(directory, stays, :grant, :everything)
  proof reasons_explain(directory.records, person, stays, :grant, :everything, grants)
  proof reasons_are_shortest(directory.records, person, stays, :grant, :everything, grants)

  // A group may be denied thousands of roles that its members are never granted.
  granted = scope_of(grants)
  denials = reasons_by_role(directory, stays, :deny, granted)
  proof reasons_explain(directory.records, person, stays, :deny, granted, denials)
  proof reasons_are_shortest(directory.records, person, stays, :deny, granted, denials)

  var roles = Map<Text, Access>()
  for role, reasons in grants {
    invariant every name: Text {
      roles.has(name) == (grants.has(name) and not _rest.has(name))
    }

    invariant every name, access in roles {
      is_settled(access, reasons_for(grants, name), reasons_for(denials, name))
    }

    invariant every name, access in roles {
      lists_shortest_chains(directory.records, person, :grant, name, access.grants)
        and lists_shortest_chains(directory.records, person, :deny, name, access.denials)
    }

    access = settle(reasons, denials.get(role) else [])
    proof order_is_immaterial(directory.records, person, :grant, role, reasons, access.grants)
    spec denied = reasons_for(denials, role)
    proof order_is_immaterial(directory.records, person, :deny, role, denied, access.denials)
    roles[role] = access
  }

  roles
}

fn scope_of(reasons: Map<Text, List<Reason>>) -> Scope {
  claim every role: Text, instant: Int {
    result.has(role, instant) == covers(reasons_for(reasons, role), instant)
  }

  var times = Map<Text, Timeline>()
  for role, listed in reasons { times[role] = time_covered(listed) }

  :during(times)
}

// Grants and denials both come through here, so they travel through groups in the same way.
fn reasons_by_role(
  directory: Directory,
  stays: [Stay],
  kind: Kind,
  scope: Scope,
) -> Map<Text, List<Reason>> {
  proved require are_ordered(stays)
  claim come_from(directory.records, stays, kind, result)
  claim every stay in stays { is_gathered(directory.records, stay, kind, scope, result) }
  claim are_in_scope(result, scope)
  claim every _, listed in result { listed.size > 0 }

  var reasons = Map<Text, List<Reason>>()
  for at, stay in stays {
    invariant every done in stays[..at] {
      is_gathered(directory.records, done, kind, scope, reasons)
    }

    rules = directory.find(kind, stay.subject, stay.span)
    spec earlier = reasons
    for done, id in rules {
      invariant come_from(directory.records, stays, kind, reasons)
      invariant lists_more(reasons, earlier)
      invariant every one in rules[..done] {
        is_listed(directory.records[one], one, stay, scope, reasons)
      }

      rule = directory.records[id]
      span = stay.span.intersection(rule.span)
      if not scope.overlaps(rule.target, span) { continue }
      add_reason(edit reasons, rule.target, Reason { chain: chain_to(stays, at) + [id], span })
    }
  }

  reasons
}

fn add_reason(edit reasons: Map<Text, List<Reason>>, role: Str, take reason: Reason) {
  claim every name: Text {
    reasons_for(reasons, name)
      == if name == role {
        reasons_for(old reasons, name) + [old reason]
      } else {
        reasons_for(old reasons, name)
      }
  }

  claim lists_more(reasons, old reasons)
  claim every rule: RecordId, instant: Int {
    if (old reason).cites(rule, instant) { lists(reasons_for(reasons, role), rule, instant) }
  }

  reasons.get_or_insert(role, []).push(reason)
}

fn settle(take grants: List<Reason>, take denials: List<Reason>) -> Access {
  proved require every denial in denials { meets(denial, grants) }
  claim is_settled(result, old grants, old denials)

  grants.sort_by(reason => reason.span.start)
  denials.sort_by(reason => reason.span.start)

  granted = time_covered(grants)
  held = granted.without(time_covered(denials))
  overruled = granted.without(held)
  Access { held, overruled, grants, denials }
}

fn time_covered(reasons: [Reason]) -> Timeline {
  claim every instant: Int { result.has(instant) == covers(reasons, instant) }

  // A timeline grows fastest at its end.
  var covered = Timeline()
  covered.add_all(reasons.map(reason => reason.span).sorted_by(span => span.start))

  covered
}
