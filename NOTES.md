# Notes

## Rules that must always hold
1. Nobody is shown holding a role at an instant when a denial reaches them, directly or through
   groups.
2. Nobody is shown holding a role unless a chain of records grants it, with every link in force at
   that instant. So a circle of groups adds nothing.
3. No access is missed: whenever some chain grants a role and none denies it, the report says so.
4. The calculation finishes, however the groups contain each other.
5. Every interval is explained from start to end, by real records that link up and were in force.
6. A record is never skipped or guessed at, since it could be a denial. One that can't be understood
   stops the run. Lone quotes in the notes never make one vanish from a run that succeeds. A valid
   record is never taken for a remark, nor is a one-line record that lacks one cell or has one
   wrong.
7. A file's remarks change nothing in the answer but its line numbers, and each line number that's
   shown is the line of the file where that row begins.
8. Asking never changes the facts. For the people, roles and instants asked about, held and denied
   are exactly as in the full report, and no other interval is shown. Among those, a conflict is
   shown at exactly the instants when the person held both roles, each explained from start to end.
9. A misspelling never passes for a clean audit: a question about a person or a role that no record
   names gets no report.
10. A group that has members and is the subject of some record gets neither warning about a
    membership that has no effect.

## Other rules

### Files and cells
- The first header in a file is its header, even if it starts with `#`.
- Empty lines are skipped. So are rows with only blank cells, though below the header they need as
  many cells as it has. So there, a line of only spaces or a short blank row is refused.
- Spaces around a cell's text are dropped, but a space outside a quoted cell's quotes is refused.
- Headings, `kind` and `subject_type` may be in any case.
- People, groups and roles have separate names, so a person and a group may share one.
- The two Unicode spellings of an accented letter are the same. A name with a control character, a
  line break or a mark that changes the direction of text is refused.
- A time with no UTC offset, or with a fraction of a second however small, is refused. A fraction
  that's all zeros is allowed. A leap second is read as the second after it.
- A span whose `until` isn't after its `from` is refused. Equal dates usually mean that the writer
  took the end as included, and the record would otherwise do nothing.
- A file that's named twice is read twice, so its rules are listed twice.
- Only the first mistake in the files is reported. In one row, a swallowed record comes before a
  wrong number of cells, a missing column or a bad value.

### Lines that start with `#`
- Any number of remarks may stand above the header, between rows or at the end, and the first may
  follow a byte order mark. A remark ends where its line does, and its quotes mean nothing. It's
  never printed or warned of, but counts as a line. A file of only remarks is refused as if empty.
- A `#` later in a line is ordinary text, even after spaces, and so is one inside a quoted note.
- A line with too many commas for a remark is read or refused as if `#` were a letter, wherever it
  stands, and a refusal adds that limit to its message. Three other kinds of line are rows too:
  - Lines whose quotes join them into something like a record, wherever they stand. That's a CSV row
    of six cells or more, with a kind in one and `person` or `group` in another.
  - Below the header, a line in which what follows a lone CR resembles a record, with its quotes
    left out. A remark only ends at an LF, but an editor may show two lines, so the file is refused.
  - Below a header whose first column is `subject`, `target` or an ignored one, a line that itself
    resembles a record, as CSV or with its quotes left out. If it isn't valid CSV, a kind and a
    subject type may be anywhere in it, so long as they're as far apart as their columns.
- Cells resemble a record if they have two of these three: a kind under `kind`, `person` or `group`
  under `subject_type`, and the header's width. If there are too many cells, the first two may be
  that much further right.

### Stray quotes
- Any cell with an LF or a CR, even in the header, is cut at those and at its commas. If a piece is
  just a kind or a subject type, in any case and with any of Unicode's spaces around it, the file is
  refused at the line where that row begins.
- Ditto marks in different columns can join two rows by a cell that betrays no record. So a row is
  also refused if, with its lone quotes taken as plain text, it holds a record that would be lost: a
  line that's as wide as a valid header, with a kind under `kind`, or `person` or `group` under
  `subject_type`.

### The report
- One shortest chain is shown for each rule and instant. Of two that are equally short, it's the one
  whose membership starts first where they part, or else is read first.
- Under an interval, grants come before denials, each in order of start.
- A denial is only shown for the time in which it beats a grant. A person who has records but is
  never reached by a grant gets one line that says so.
- A name's quotes are doubled wherever it's printed.

### Warnings
- A warning about a look-alike names the first spelling that differs only by case, invisible
  characters, spaces, dashes or `‘ ’ “ ”`. If there's none, it names the first that looks alike at
  all. A dash is any of Unicode's dash punctuation, and a dot above an `i` is ignored.
- The listed quotes and dashes are shown by their codes, except `'`, `"` and `-`. Letters are shown
  as written.
- Warnings about memberships look at all the files together, and ignore times. A group is warned of
  once, at the first membership that names it, and a record's subject comes before its target.

### Questions
- Options may stand before or after the files, and their times and names are read as in a record.
  Every record is still checked and warned of, whatever the question.
- Intervals, and the `granted` and `denied` lines under them, are cut to the period, or dropped if
  no time is left. The chains and their order are the full report's, and records keep their times.
- A conflict is a longest unbroken interval in which both roles were held, so a handover isn't one.
  Its roles are in order of name, and the first one's chains come before the second's. Conflicts are
  sorted by person, first role, second role and time.
- Before any file is read, these are refused: a blank or invalid time, `--from` or `--until` given
  twice, a period that doesn't end after it starts, a conflict of a role with itself, and
  `--conflict` with `--role`.
- The word after `--person` or `--role`, and the two after `--conflict`, are names even if they
  start with a dash.
- A person is unknown if they have no record, and a role if no grant or denial names it, at any
  time. That goes for a name that no record could have too, such as a blank one. Only the first is
  reported, after the warnings: people before roles, and each in the order typed.
