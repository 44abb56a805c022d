part of periods

spec fn have_received(periods: [Period], before: [Period], reasons: [Reason], kind: Kind) -> Bool {
  periods.size == before.size
    and every at in 0..periods.size { has_received(periods[at], before[at], reasons, kind) }
}

spec fn has_received(period: Period, before: Period, reasons: [Reason], kind: Kind) -> Bool {
  parts = parts_in(reasons, before.span)
  period.outcome == before.outcome
    and period.span == before.span
    and if kind == :grant {
      period.grants == before.grants + parts and period.denials == before.denials
    } else {
      period.grants == before.grants and period.denials == before.denials + parts
    }
}

proof fn outcomes_never_overlap(held: Timeline, overruled: Timeline) {
  require every instant: Int { not (held.has(instant) and overruled.has(instant)) }
  claim every one in held.spans {
    every other in overruled.spans { not one.overlaps(other) }
  }

  prove every span in held.spans { held.has(span.start) and not overruled.has(span.start) }
  prove every span in overruled.spans { overruled.has(span.start) and not held.has(span.start) }
}

proof fn no_denial_while_held(access: Access, span: Span) {
  require every instant: Int {
    if span.has(instant) { access.held.has(instant) }
  }

  claim parts_in(access.denials, span).size == 0

  if parts_in(access.denials, span).first() is some(part) {
    prove span.has(part.span.start) and covers(access.denials, part.span.start)
  }
}

proof fn parts_explain(access: Access, period: Period) {
  require period.is_from(access)
  claim period.is_explained()
}
