# Notes

## Open questions about the spec
- **Does "the chain of records behind them" mean every chain?** Nested groups can form exponentially
  many. The report lists every rule that applies, and for each rule and instant one shortest chain
  of memberships. A second route to the same rule at the same time isn't shown.
- **Are `Ann` and `ann` the same person?** The spec doesn't say. They're taken as two, since merging
  two people would invent access, and a warning points them out. The same goes for other names that
  look alike.

## Rules that must always hold
1. Nobody is shown holding a role at an instant when a denial reaches them, directly or through
   groups.
2. Nobody is shown holding a role unless a chain of records grants it, with every link in force at
   that instant. So a circle of groups adds nothing.
3. No access is missed: whenever some chain grants a role and none denies it, the report says so.
4. The calculation finishes, however the groups contain each other.
5. Every interval is explained from start to end, by real records that link up and were in force.
6. A record that can't be understood stops the run. It's never skipped or guessed at, since it could
   be a denial.

## Other rules
- A span whose `until` isn't after its `from` is refused. Equal dates usually mean that the writer
  took the end as included, and the record would otherwise do nothing.
- A time with no UTC offset, or with a fraction of a second however small, is refused. A fraction
  that's all zeros is allowed. A leap second is read as the second after it.
- People, groups and roles have separate names, so a person and a group may share one.
- Spaces around a cell are dropped, and the two Unicode spellings of an accented letter are the
  same. Headings, `kind` and `subject_type` may be in any case. Empty lines are skipped. So are
  rows with only blank cells, though below the header they need as many cells as it has.
- A name with a control character or a line break is refused. The report doubles a name's quotes.
- Only the first mistake in the files is reported.
- Under an interval, grants come before denials, each in order of start.
- A denial is only shown for the time in which it beats a grant. A person who has records but is
  never reached by a grant gets one line that says so.
