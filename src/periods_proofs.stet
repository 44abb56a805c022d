part of periods

spec fn have_received(periods: [Period], before: [Period], reasons: [Reason], kind: Kind) -> Bool {
  periods.size == before.size
    and every at in 0..periods.size { has_received(periods[at], before[at], reasons, kind) }
}

spec fn has_received(period: Period, before: Period, reasons: [Reason], kind: Kind) -> Bool {
  parts = parts_in(reasons, before.span)
  period.outcome == before.outcome
    and period.span == before.span
    and if kind == :grant {
      period.grants == before.grants + parts and period.denials == before.denials
    } else {
      period.grants == before.grants and period.denials == before.denials + parts
    }
}

proof fn outcomes_never_overlap(access: Access) {
  claim every held in access.held.spans {
    every overruled in access.overruled.spans { not held.overlaps(overruled) }
  }

  prove every held in access.held.spans {
    access.held.has(held.start) and not access.overruled.has(held.start)
  }

  prove every overruled in access.overruled.spans {
    access.overruled.has(overruled.start) and not access.held.has(overruled.start)
  }
}

proof fn parts_explain(access: Access, period: Period) {
  require period.is_from(access)
  claim period.is_explained()
}
