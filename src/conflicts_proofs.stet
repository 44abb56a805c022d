part of conflicts

proof fn periods_are_held(
  records: [Record],
  person: Str,
  access: Access,
  time: Timeline,
  history: RoleHistory,
) {
  require access.has_right_reasons(records, person, history.role)
  require are_held_during(history.periods, access, time)
  claim is_held_throughout(records, person, history)
  claim every instant: Int { is_shown(history.periods, instant) == time.has(instant) }

  prove every period in history.periods { is_true(records, person, history.role, period) } by {
    period_is_true(records, person, history.role, access, period)
  }
}
