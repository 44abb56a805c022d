import tasks
import ./helpers { Fact, directory_of, fact }
import ./model { Draft, first_instant, is_reached, last_instant }

fn times_ann_could_pay(facts: [Fact]) -> List<(Int, Int)> {
  roles = roles_of(directory_of(facts), "ann")
  access = roles.get("pay") else return []
  access.held.spans.map(span => (Int(span.start), Int(span.end)))
}

test "separate chains add up" {
  expect times_ann_could_pay([
    fact(:member, :person("ann"), "a", 1, 4),
    fact(:member, :person("ann"), "b", 4, 6),
    fact(:grant, :group("a"), "pay", 0, 9),
    fact(:grant, :group("b"), "pay", 0, 9),
    fact(:grant, :person("ann"), "pay", 7, 8),
  ]) == [(1, 6), (7, 8)]
}

test "a denial that comes through groups cuts a direct grant in two" {
  expect times_ann_could_pay([
    fact(:grant, :person("ann"), "pay", 0, 9),
    fact(:member, :person("ann"), "a", 3, 9),
    fact(:member, :group("a"), "b", 0, 9),
    fact(:deny, :group("b"), "pay", 0, 5),
  ]) == [(0, 3), (5, 9)]
}

test "denying a group's role doesn't reach the groups that contain it, or other roles" {
  expect times_ann_could_pay([
    fact(:member, :person("ann"), "outer", 0, 9),
    fact(:member, :group("inner"), "outer", 0, 9),
    fact(:grant, :group("outer"), "pay", 0, 9),
    fact(:deny, :group("inner"), "pay", 0, 9),
    fact(:deny, :person("ann"), "read", 0, 9),
  ]) == [(0, 9)]
}

fn includes(timeline: Timeline?, instant: Int) -> Bool {
  timeline is some(found) and found.spans.any(span => span.start <= instant < span.end)
}

test "access agrees with the model at every instant" (drafts: List<Draft>) {
  facts = drafts.map(draft => draft.fact())
  directory = directory_of(facts)
  for person in ["a", "b"] {
    roles = roles_of(directory, person)
    for role in ["a", "b"] {
      for instant in first_instant..=last_instant {
        is_granted = is_reached(facts, person, :grant, role, instant)
        is_denied = is_reached(facts, person, :deny, role, instant)
        expect includes(roles.get(role)?.held, instant) == (is_granted and not is_denied)
        expect includes(roles.get(role)?.overruled, instant) == (is_granted and is_denied)
      }
    }
  }
}

// Returns how many roles Ann is granted. That takes about a megabyte, unless each pair of a shift
// and a denial is given a chain, which takes a hundred.
fn count_roles_in_little_memory(facts: [Fact]) -> Int {
  directory = directory_of(facts)
  tasks.isolated(limits: tasks.Limits { memory: 16 << 20 }, () => roles_of(directory, "ann").size)
}

test "denials that beat no grant take no memory, however many shifts they cover" {
  var facts: List<Fact> = [fact(:grant, :group("temps"), "badge", 0, 9_000)]
  for at in 0..1_000 {
    facts.push(fact(:member, :person("ann"), "temps", 3 * at, 3 * at + 1))
    facts.push(fact(:deny, :group("temps"), "role {at}", 0, 9_000))
  }

  expect count_roles_in_little_memory(facts) == 1

  // Now each of those roles is granted too, but only between two shifts.
  for at in 0..1_000 { facts.push(fact(:grant, :person("ann"), "role {at}", 1, 2)) }
  expect count_roles_in_little_memory(facts) == 1_001
}
