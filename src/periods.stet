// Lays out a person's history with a role as periods, each with the reasons that apply to it.
import ./access { Access, Reason, covers }
import ./records { Kind }
import ./spans { Span, Timeline }

part periods_proofs

pub type Outcome = held | overruled

// The reasons' spans are cut to fit inside the period's.
pub data Period {
  outcome: Outcome,
  span: Span,
  grants: List<Reason> = [],
  denials: List<Reason> = [],
}

// No two periods overlap, and they only touch if their outcomes differ.
pub spec fn are_in_order(periods: [Period]) -> Bool {
  every i in 0..periods.size {
    every j in i + 1..periods.size { comes_before(periods[i], periods[j]) }
  }
}

spec fn comes_before(earlier: Period, later: Period) -> Bool {
  earlier.span.end < later.span.start
    or (earlier.span.end == later.span.start and earlier.outcome != later.outcome)
}

// Says that grants cover the period from start to end, and that denials cover all of an overruled
// period and none of a held one. No reason goes outside the period.
pub spec fn Period.is_explained(self) -> Bool {
  every instant: Int {
    covers(@grants, instant) == @span.has(instant)
      and covers(@denials, instant) == (@span.has(instant) and @outcome == :overruled)
  }
}

pub spec fn is_part_of(part: Reason, whole: Reason, span: Span) -> Bool {
  part.chain == whole.chain
    and part.span.start == max(whole.span.start, span.start)
    and part.span.end == min(whole.span.end, span.end)
}

// The part of each reason that lies in the span, in the same order.
pub spec fn parts_in(reasons: [Reason], span: Span) -> [Reason] {
  claim every part in result {
    any whole in reasons { is_part_of(part, whole, span) }
  }

  claim every whole in reasons {
    if span.overlaps(whole.span) {
      any part in result { is_part_of(part, whole, span) }
    }
  }

  last = reasons.last() else return []
  earlier = parts_in(reasons[..reasons.size - 1], span)
  if not span.overlaps(last.span) { return earlier }
  earlier + [Reason { ..last, span: span.intersection(last.span) }]
}

pub spec fn is_layout_of(periods: [Period], access: Access, window: Span) -> Bool {
  are_in_order(periods)
    and (every period in periods { period.is_from(access) and period.is_explained() })
    and every instant: Int {
      is_shown(periods, instant) == (window.has(instant) and covers(access.grants, instant))
    }
}

pub spec fn Period.is_from(self, access: Access) -> Bool {
  timeline = if @outcome == :held { access.held } else { access.overruled }
  (every instant: Int {
    if @span.has(instant) { timeline.has(instant) }
  })
    and @grants == parts_in(access.grants, @span)
    and @denials == parts_in(access.denials, @span)
}

pub spec fn is_shown(periods: [Period], instant: Int) -> Bool {
  any period in periods { period.span.has(instant) }
}

// Returns the periods that reach into the window, cut to fit it.
pub fn periods_of(access: Access, window: Span) -> List<Period> {
  claim is_layout_of(result, access, window)

  (held, overruled) = (access.held.within(window), access.overruled.within(window))
  var periods = held.spans.map(span => Period { outcome: :held, span })
    + overruled.spans.map(span => Period { outcome: :overruled, span })
  proof outcomes_never_overlap(held, overruled)

  periods.sort_by(period => period.span.start)

  // No two periods overlap, so sorting by start puts their ends in order too.
  prove are_in_order(periods)
  prove every instant: Int {
    is_shown(periods, instant) == (held.has(instant) or overruled.has(instant))
  }

  share_out(access.grants, :grant, edit periods)
  share_out(access.denials, :deny, edit periods)
  prove every instant: Int {
    is_shown(periods, instant) == (held.has(instant) or overruled.has(instant))
  }

  prove every period in periods { period.is_explained() } by { parts_explain(access, period) }
  periods
}

pub spec fn are_held_during(periods: [Period], access: Access, time: Timeline) -> Bool {
  periods.size == time.spans.size
    and (every at, period in periods { period.span == time.spans[at] and period.outcome == :held })
    and every period in periods { period.is_from(access) and period.is_explained() }
}

// Returns a period for each span of `time`, throughout which the role has to be held.
pub fn held_periods(access: Access, time: Timeline) -> List<Period> {
  proved require every instant: Int {
    if time.has(instant) { access.held.has(instant) }
  }

  claim are_held_during(result, access, time)

  var periods = time.spans.map(span => Period { outcome: :held, span })
  share_out(access.grants, :grant, edit periods)
  prove every period in periods { period.is_from(access) } by {
    no_denial_while_held(access, period.span)
  }

  periods
}

// Adds to each period the parts of the reasons that lie in it, as grants or as denials.
fn share_out(reasons: [Reason], kind: Kind, edit periods: List<Period>) {
  proved require are_in_order(periods)
  claim have_received(periods, old periods, reasons, kind)

  for reason in reasons { share_out_one(reason, kind, edit periods) }
}

fn share_out_one(reason: Reason, kind: Kind, edit periods: List<Period>) {
  proved require are_in_order(periods)
  claim have_received(periods, old periods, [reason], kind)

  first = periods.partition_point(period => period.span.end <= reason.span.start)
  for at in first..periods.size {
    invariant periods.size == (old periods).size

    edit period = periods[at]
    if not period.span.overlaps(reason.span) { break }
    part = Reason { ..reason, span: period.span.intersection(reason.span) }
    if kind == :grant { period.grants.push(part) } else { period.denials.push(part) }
  }
}
