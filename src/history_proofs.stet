part of history

proof fn layout_is_right(
  records: [Record],
  person: Str,
  access: Access,
  window: Span,
  history: RoleHistory,
) {
  require access.has_right_reasons(records, person, history.role)
  require history.periods.size > 0, is_layout_of(history.periods, access, window)
  claim is_right(records, person, window, history)

  prove every period in history.periods { is_true(records, person, history.role, period) } by {
    period_is_true(records, person, history.role, access, period)
  }
}

pub proof fn period_is_true(
  records: [Record],
  person: Str,
  role: Str,
  access: Access,
  period: Period,
) {
  require access.has_right_reasons(records, person, role)
  require period.is_from(access), period.is_explained()
  claim is_true(records, person, role, period)

  parts_are_evidence(records, person, :grant, role, access.grants, period.span)
  parts_are_evidence(records, person, :deny, role, access.denials, period.span)
}

proof fn parts_are_evidence(
  records: [Record],
  person: Str,
  kind: Kind,
  role: Str,
  reasons: [Reason],
  span: Span,
) {
  require every reason in reasons { is_real(records, person, kind, role, reason) }
  require lists_shortest_chains(records, person, kind, role, reasons)
  require every instant: Int {
    if span.has(instant) { reaches(records, person, :grant, role, instant) }
  }

  claim are_evidence(records, person, kind, role, parts_in(reasons, span), span)
}
