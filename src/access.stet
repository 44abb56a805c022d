// Works out when a person held each role: whenever a grant reaches them and no denial does.
import ./membership { Stay, chain_to, find_stays }
import ./records { Directory, Kind, RecordId }
import ./spans { Span, Timeline }

// A chain of records that is in force throughout `span`. It has the memberships that lead from the
// person to a rule's subject, and then the rule.
pub data Reason { chain: List<RecordId>, span: Span }

// One person's history with one role. `overruled` is the time when it was both granted and denied.
pub data Access { held: Timeline, overruled: Timeline, grants: List<Reason>, denials: List<Reason> }

// Returns the person's access to each role that is ever granted to them.
pub fn roles_of(directory: Directory, person: Str) -> Map<Text, Access> {
  stays = find_stays(directory, person)
  denials = reasons_by_role(directory, stays, :deny)
  var roles = Map<Text, Access>()
  for role, grants in reasons_by_role(directory, stays, :grant) {
    roles[role] = settle(grants, denials.get(role) else [])
  }

  roles
}

// Grants and denials both come through here, so they travel through groups in the same way.
fn reasons_by_role(directory: Directory, stays: [Stay], kind: Kind) -> Map<Text, List<Reason>> {
  var reasons = Map<Text, List<Reason>>()
  for at, stay in stays {
    for id in directory.find(kind, stay.subject, stay.span) {
      rule = directory.records[id]
      span = stay.span.intersection(rule.span)
      reasons.get_or_insert(rule.target, [])
        .push(Reason { chain: chain_to(stays, at) + [id], span })
    }
  }

  reasons
}

fn settle(take grants: List<Reason>, take denials: List<Reason>) -> Access {
  grants.sort_by(reason => reason.span.start)
  denials.sort_by(reason => reason.span.start)

  granted = time_covered(grants)
  held = granted.without(time_covered(denials))
  overruled = granted.without(held)
  Access { held, overruled, grants, denials }
}

fn time_covered(reasons: [Reason]) -> Timeline {
  var covered = Timeline()
  for reason in reasons { covered.add(reason.span) }
  covered
}
