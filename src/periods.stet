// Lays out a person's history with a role as periods, each with the reasons that apply to it.
import ./access { Access, Reason }
import ./spans { Span }

pub type Outcome = held | overruled

// The reasons' spans are cut to fit inside the period's.
pub data Period {
  outcome: Outcome,
  span: Span,
  grants: List<Reason> = [],
  denials: List<Reason> = [],
}

// Returns the periods in order. They don't overlap.
pub fn periods_of(access: Access) -> List<Period> {
  claim every period in result {
    if period.outcome == :held {
      access.held.spans.has(period.span)
    } else {
      access.overruled.spans.has(period.span)
    }
  }

  claim every span in access.held.spans {
    any period in result { period.outcome == :held and period.span == span }
  }

  claim every span in access.overruled.spans {
    any period in result { period.outcome == :overruled and period.span == span }
  }

  var periods = access.held.spans.map(span => Period { outcome: :held, span })
    + access.overruled.spans.map(span => Period { outcome: :overruled, span })
  periods.sort_by(period => period.span.start)

  for grant in access.grants {
    share_out(grant, edit periods, (edit to, part) => to.grants.push(part))
  }

  for denial in access.denials {
    share_out(denial, edit periods, (edit to, part) => to.denials.push(part))
  }

  periods
}

// Calls `give` for each period that the reason overlaps, with the part of the reason that is in it.
fn share_out(reason: Reason, edit periods: List<Period>, give: fn(edit Period, Reason)) {
  first = periods.partition_point(period => period.span.end <= reason.span.start)
  for edit period in periods[first..] {
    if not period.span.overlaps(reason.span) { break }
    span = period.span.intersection(reason.span)
    give(edit period, Reason { ..reason, span })
  }
}
