// What the auditor asks about. With nothing set, that's the full report.
import ./spans { Span, all_time }

// `window` is the period that's asked about.
pub data Question { window: Span = all_time }

// No written time is an open end, so this is false if any option was given.
pub fn Question.is_full_report(self) -> Bool { @window == all_time }
