import ./access { roles_of }
import ./helpers { Fact, directory_of }
import ./model { Draft, first_instant, is_reached, last_instant }
import ./records { Kind, Subject }
import ./spans { all_time }

// Returns whether the facts lead from the person to a rule about the role, without a repeat, and
// are all in force throughout the span.
fn links_up(chain: [Fact], person: Str, kind: Kind, role: Str, span: Span) -> Bool {
  var subjects: List<Subject> = [:person(person)]
  for link in chain[..chain.size - 1] {
    if link.kind != :member or subjects.has(:group(link.target)) { return false }
    subjects.push(:group(link.target))
  }

  rule = chain[chain.size - 1]
  rule.kind == kind
    and rule.target == role
    and chain.map(link => link.subject) == subjects
    and chain.all(link => link.start <= span.start and span.end <= link.end)
}

fn includes(span: Span, instant: Int) -> Bool { span.start <= instant < span.end }

test "every period is explained from start to end, by real chains" (drafts: List<Draft>) {
  facts = drafts.map(draft => draft.fact())
  directory = directory_of(facts)
  for role, access in roles_of(directory, "a") {
    for period in periods_of(access, all_time) {
      for (kind, reasons) in [(Kind.grant, period.grants), (Kind.deny, period.denials)] {
        for reason in reasons {
          chain = reason.chain.map(id => facts[directory.records[id].origin.line - 1])
          expect links_up(chain, "a", kind, role, reason.span)
        }
      }

      for instant in first_instant..=last_instant {
        is_inside = includes(period.span, instant)
        expect period.grants.any(reason => includes(reason.span, instant)) == is_inside
        expect period.denials.any(reason => includes(reason.span, instant))
          == (is_inside and period.outcome == :overruled)
      }
    }
  }
}

test "a rule is listed exactly once at each instant when it reaches the person" (
  drafts: List<Draft>,
) {
  facts = drafts.map(draft => draft.fact())
  directory = directory_of(facts)
  memberships = facts.filter(one => one.kind == :member)
  for role, access in roles_of(directory, "a") {
    listed = periods_of(access, all_time).flat_map(period => period.grants + period.denials)
    for instant in first_instant..=last_instant {
      is_granted = is_reached(facts, "a", :grant, role, instant)
      for id, record in directory.records {
        if record.kind == :member { continue }
        alone = memberships + [facts[record.origin.line - 1]]
        applies = is_granted and is_reached(alone, "a", record.kind, role, instant)
        times = listed.count(reason => reason.chain.last() == id and includes(reason.span, instant))
        expect times == if applies { 1 } else { 0 }
      }
    }
  }
}
