// Finds when one person held two roles at once.
import ./access { roles_of }
import ./history { RoleHistory }
import ./periods { held_periods }
import ./question { Question }
import ./records { Directory }

// Two roles' histories, cut to the time when both were held. So their periods have the same spans.
pub data Conflict { first: RoleHistory, second: RoleHistory }

// Returns each pair in the question that the person held together in its window, in order of names.
pub fn conflicts_of(directory: Directory, person: Str, question: Question) -> List<Conflict> {
  roles = roles_of(directory, person)
  var conflicts = List<Conflict>()
  for (first, second) in question.pairs_among(Set.of(roles.keys())) {
    both = roles[first].held.intersection(roles[second].held, question.window)
    if both.spans.is_empty() { continue }
    conflicts.push(Conflict {
      first: RoleHistory { role: first, periods: held_periods(roles[first], both) },
      second: RoleHistory { role: second, periods: held_periods(roles[second], both) },
    })
  }

  conflicts
}
