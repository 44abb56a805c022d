# Notes

## Open questions about the spec
- May remarks with three commas or fewer be refused, if their quotes join them into something like a
  record? `#ops,deny,group,"see` and then `#2",pay,,` is a valid denial under some headers, and rule
  14 says that it's never skipped. So such lines are a row under any header, and above it too.
- The ticket wants the same report from a file that's accepted before and after it. That can fail if
  the header starts with `#` and a second header stands below it, say as a line of a quoted note.
  The second used to be read, and the records above it were skipped. By rule 14, the first is read
  now.

## Rules that must always hold
1. Nobody is shown holding a role at an instant when a denial reaches them, directly or through
   groups.
2. Nobody is shown holding a role unless a chain of records grants it, with every link in force at
   that instant. So a circle of groups adds nothing.
3. No access is missed: whenever some chain grants a role and none denies it, the report says so.
4. The calculation finishes, however the groups contain each other.
5. Every interval is explained from start to end, by real records that link up and were in force.
6. A record that can't be understood stops the run. It's never skipped or guessed at, since it could
   be a denial.
7. Lone quotes in the notes never make a record vanish from a run that succeeds.
8. A group that has members and is the subject of some record gets neither warning about a
   membership that has no effect.
9. Asking never changes the facts: for the people, roles and instants asked about, held and denied
   are exactly as in the full report, and no other interval is shown.
10. Among those, a conflict is shown at exactly the instants when the person held both roles, and
    each role is explained from start to end.
11. A misspelling never passes for a clean audit: a question about a person or a role that no record
    names gets no report.
12. A file's remarks change nothing in the answer but its line numbers.
13. Each line number that's shown is the line of the file where that row begins.
14. A valid record is never skipped as a remark, nor is a one-line record that lacks one cell or has
    one wrong.

## Other rules
- A span whose `until` isn't after its `from` is refused. Equal dates usually mean that the writer
  took the end as included, and the record would otherwise do nothing.
- A time with no UTC offset, or with a fraction of a second however small, is refused. A fraction
  that's all zeros is allowed. A leap second is read as the second after it.
- People, groups and roles have separate names, so a person and a group may share one.
- `Ann` and `ann` are two people.
- Spaces around a cell's text are dropped, but a space outside a quoted cell's quotes is refused.
- The two Unicode spellings of an accented letter are the same. Headings, `kind` and `subject_type`
  may be in any case.
- Empty lines are skipped. So are rows with only blank cells, though below the header they need as
  many cells as it has. So there, a line of only spaces or a short blank row is refused.
- A file needn't end with a line break.
- A line that starts with `#` is a row, however few commas it has, if CSV reads a row of six cells
  or more from there, with a kind in one and `person` or `group` in another.
- So is one that looks like a record, and is below a header whose first column could start with `#`:
  `subject`, `target` or one that's ignored.
- A line looks like a record if it has two of these three: a kind under `kind`, `person` or `group`
  under `subject_type`, and as many cells as the header. If it has too many cells, those two may be
  that much further right. It's tried as CSV, and again with its quotes left out. If it isn't valid
  CSV, those two may be anywhere, so long as they're as far apart as their columns.
- A remark ends at an LF. But if what follows a lone CR in it looks like a record, the file is
  refused, since an editor may show that as a line of its own.
- A file that's named twice is read twice, so its rules are listed twice.
- A name with a control character, a line break or a mark that changes the direction of text is
  refused. The report doubles a name's quotes.
- Ditto marks in different columns can join two rows by a cell that betrays no record. So a row is
  also refused if, with its lone quotes taken as plain text, it holds a record that would be lost: a
  line that's as wide as a valid header, with a kind under `kind`, or `person` or `group` under
  `subject_type`. This only covers quotes that are alone in their cells, in rows with the right
  number of cells, as README.md's limits say.
- In the search for stray quotes, a line break is an LF or a CR, and spaces are any that Unicode has.
- Only the first mistake in the files is reported. In one row, a swallowed record comes before a
  wrong number of cells, a missing column or a bad value.
- A warning about a look-alike names the first spelling that differs only by case, invisible
  characters, spaces, dashes or `‘ ’ “ ”`. If there's none, it names the first that looks alike at
  all.
- For that warning, a dash is any of Unicode's dash punctuation, and a dot above an `i` is ignored.
- Warnings about memberships come in the order of the records, and a record's subject comes before
  its target.
- One shortest chain is shown for each rule and instant. A second route to the same rule isn't.
- Under an interval, grants come before denials, each in order of start.
- A denial is only shown for the time in which it beats a grant. A person who has records but is
  never reached by a grant gets one line that says so.
- In an answer to a question, chains keep the full report's order, even if they're cut to one start.
- Spaces around an option's time are dropped, as in a record.
- The word after `--person` or `--role`, and the two after `--conflict`, are names even if they
  start with a dash.
- A name that no record could have, such as a blank one, is reported like any other that no record
  names. That message comes after the warnings, and doubles a name's quotes.
- The roles of a conflict are looked for in the order typed, not the order printed.
