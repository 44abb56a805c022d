# Notes

## Rules that must always hold
1. Nobody is shown holding a role at an instant when a denial reaches them, directly or through
   groups.
2. Nobody is shown holding a role unless a chain of records grants it, with every link in force at
   that instant. So a circle of groups adds nothing.
3. No access is missed: whenever some chain grants a role and none denies it, the report says so.
4. The calculation finishes, however the groups contain each other.
5. Every interval is explained from start to end, by real records that link up and were in force.
6. A record is never skipped or guessed at, since it could be a denial. One that can't be understood
   stops the run. Lone quotes in the notes never make one vanish from a run that succeeds. A valid
   record is never taken for a remark, nor is a one-line record that lacks one cell or has one wrong.
7. A file's remarks change nothing in the answer but its line numbers, and each line number that's
   shown is the line of the file where that row begins.
8. Asking never changes the facts. For the people, roles and instants asked about, held and denied
   are exactly as in the full report, and no other interval is shown. Among those, a conflict is
   shown at exactly the instants when the person held both roles, each explained from start to end.
9. A misspelling never passes for a clean audit: a question about a person or a role that no record
   names gets no report.
10. A group that has members and is the subject of some record gets neither warning about a
    membership that has no effect.

## Other rules

### Files and cells
- The first header in a file is its header, even if it starts with `#`.
- Empty lines are skipped. So are rows with only blank cells, though below the header they need as
  many cells as it has. So there, a line of only spaces or a short blank row is refused.
- Spaces around a cell's text are dropped, but a space outside a quoted cell's quotes is refused.
- Headings, `kind` and `subject_type` may be in any case.
- People, groups and roles have separate names, so a person and a group may share one.
- The two Unicode spellings of an accented letter are the same. A name with a control character, a
  line break or a mark that changes the direction of text is refused.
- A time with no UTC offset, or with a fraction of a second however small, is refused. A fraction
  that's all zeros is allowed. A leap second is read as the second after it.
- A span whose `until` isn't after its `from` is refused. Equal dates usually mean that the writer
  took the end as included, and the record would otherwise do nothing.
- A file that's named twice is read twice, so its rules are listed twice.
- Only the first mistake in the files is reported. In one row, a swallowed record comes before a
  wrong number of cells, a missing column or a bad value.

### Lines that start with `#`
- Besides a line that has too many commas for a remark, three kinds are rows:
  - Lines whose quotes join them into something like a record, wherever they stand. That's a CSV row
    of six cells or more, with a kind in one and `person` or `group` in another.
  - Below the header, a line in which what follows a lone CR resembles a record, with its quotes
    left out. A remark only ends at an LF, but an editor may show two lines, so the file is refused.
  - Below a header whose first column is `subject`, `target` or an ignored one, a line that itself
    resembles a record, as CSV or with its quotes left out. If it isn't valid CSV, a kind and a
    subject type may be anywhere in it, so long as they're as far apart as their columns.
- Cells resemble a record if they have two of these three: a kind under `kind`, `person` or `group`
  under `subject_type`, and the header's width. If there are too many cells, the first two may be
  that much further right.

### Stray quotes
- In the search for a swallowed record, a line break is an LF or a CR, and spaces are any that
  Unicode has.
- Ditto marks in different columns can join two rows by a cell that betrays no record. So a row is
  also refused if, with its lone quotes taken as plain text, it holds a record that would be lost: a
  line that's as wide as a valid header, with a kind under `kind`, or `person` or `group` under
  `subject_type`.

### The report
- One shortest chain is shown for each rule and instant. Of two that are equally short, it's the one
  whose membership starts first where they part, or else is read first.
- Under an interval, grants come before denials, each in order of start.
- A denial is only shown for the time in which it beats a grant. A person who has records but is
  never reached by a grant gets one line that says so.
- A name's quotes are doubled wherever it's printed.

### Warnings
- A warning about a look-alike names the first spelling that differs only by case, invisible
  characters, spaces, dashes or `‘ ’ “ ”`. If there's none, it names the first that looks alike at
  all. A dash is any of Unicode's dash punctuation, and a dot above an `i` is ignored.
- Warnings about memberships come in the order of the records, and a record's subject comes before
  its target.

### Questions
- The word after `--person` or `--role`, and the two after `--conflict`, are names even if they
  start with a dash.
- A name that no record could have, such as a blank one, is reported like any other that no record
  names. That message comes after the warnings.
- The roles of a conflict are looked for in the order typed, not the order printed.
