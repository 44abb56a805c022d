# roles

Works out when each person held each role, from dated records of nested groups, grants and denials,
and prints the chains of records behind every interval.

    stet build -o tmp/roles
    cd example
    ../tmp/roles members.csv rules.csv

## Records

Each file is UTF-8 CSV with these six columns, once each and in any order. Other columns are
ignored, and records may be spread over the files in any way.

| Column | Holds |
|-|-|
| `kind` | `member`, `grant` or `deny` |
| `subject_type` | `person` or `group` |
| `subject` | the name of that person or group |
| `target` | the group that the subject belongs to, or the role that it's granted or denied |
| `from`, `until` | a date (`2024-03-31`), a time (`2024-03-31T09:30:00+02:00`), or blank for an open end |

**A span includes its `from` and excludes its `until`,** in the records and in the report. So all of
June is `2024-06-01,2024-07-01`. Time is counted in whole seconds and printed in UTC, and a date
means midnight UTC.

A quoted note may run over several lines. But a stray `"` in the notes of two rows, such as a ditto
mark, also makes one cell of all that's between them. So any cell with a line break, even in the
header, is cut at its commas and line breaks. If a piece is just `member`, `grant`, `deny`, `person`
or `group`, in any case and with any spaces around it, the file is refused at the line where that
row begins. So is a file whose ditto marks lose a record by being in different columns.

## Remarks

A line of free text that starts with `#` is a remark, as in `# from HR, 5" binder`. Any number may
stand above the header, between rows or at the end, and the first may follow a byte order mark.
- A remark ends where its line does, and its quotes mean nothing.
- Remarks are never printed or warned of, but they count as lines. Each line number in the report, a
  warning or an error is the line of the file where that row begins.
- A `#` later in a line is ordinary text, even after spaces, and so is one inside a quoted note.
- A file with nothing but remarks is refused, as an empty one is.

**A remark may have three commas at most.** A line that starts with `#` and has four or more is a
row, wherever it stands, and is read or refused as if `#` were a letter. So `#,kind,…` is a header,
`#4711,deny,person,Ann,pay,,` is a denial under a first column of tickets, and
`#deny,person,Ann,pay,,` is refused, by a message that adds this limit. The exception is a line with
only commas from its first comma on, as a spreadsheet saves `# Rules,,,,,`.

A line with fewer commas is a row too if it seems to begin a record of several lines, or looks like
a record that's cut short. [NOTES.md](NOTES.md) has the exact test.

## The report

Each unindented line is one interval, sorted by person, role and time, so `grep '^"'` gives a
summary. `was denied` marks time when a grant applied and a denial beat it. Under each interval is
every rule that applied, with a shortest chain of memberships that leads to it. This is the start of
[example/report.txt](example/report.txt):

    "Ann" held "approve-payments" from 2024-03-01 until 2024-06-01
      granted from 2024-03-01 until 2024-06-01 by
        members.csv:2: person "Ann" is in group "Payables" from 2024-01-01 until 2025-01-01
        members.csv:3: group "Payables" is in group "Finance" from 2024-03-01 onward
        rules.csv:2: group "Finance" is granted "approve-payments" at all times
    "Ann" was denied "approve-payments" from 2024-06-01 until 2024-07-01

Warnings on standard error point out likely slips, and never change the report. They come in this
order:
- Names that look alike, which differ only by case, by invisible characters, by the style of their
  spaces, or by the characters on one of these lines. They still count as different names.

      i I ı İ
      ' ‘ ’ ‚ ‛ ‹ › ʼ ´ ` ＇
      " “ ” „ ‟ « » ＂
      any dash, and − (U+2212)

- Denials of someone or something that no other record puts to use.
- Memberships that have no effect, since a group has members but no rules and is in no group, or is
  in a group but has no members. This looks at all the files together, and ignores times. A group is
  warned of once, at the first membership that names it.

A warning shows a character that's hard to see by its code, as in `"Ann<U+00A0>Lee"`. That includes
all of those quotes and dashes but `'`, `"` and `-`. Letters are shown as written.

The exit code is 0 for a whole report, even with warnings, 1 for a mistake in a file's header or
records, 2 for a wrong command line, an option's name that no record has or a file that can't be read
as UTF-8, and 3 if the report couldn't be written. With 1 or 2, no report is printed. A pipe that's
closed early, as by `| head`, ends the command quietly with 141.

## Asking a question

These options combine, and may stand before or after the files. Times and names are read as in a
record. Every record is still checked and warned of, whatever the question.

| Option | Shows |
|-|-|
| `--from TIME`, `--until TIME` | only that period, which includes its start and excludes its end. Either may be left out |
| `--person NAME`, `--role NAME` | only those people and roles. Each may be repeated |
| `--conflict ROLE ROLE` | when one person held both roles, in place of the usual intervals. It may be repeated |

Who could pay in the second quarter, and who could create vendors at the same time?

    roles --from 2024-04-01 --until 2024-07-01 --role pay records.csv
    roles --from 2024-04-01 --until 2024-07-01 --conflict pay vendor records.csv

Intervals, and the `granted` and `denied` lines under them, are cut to the period, or dropped if no
time is left. The chains and their order are the full report's, and records keep their own times.

A conflict is a longest unbroken interval in which both roles were held. Time when either was denied
doesn't count, and nor does a handover. The roles are in order of name, and the first one's chains
come before the second's. Conflicts are sorted by person, first role, second role and time.

    "Ann" held both "pay" and "vendor" from 2024-04-01 until 2024-06-01
      granted from 2024-04-01 until 2024-06-01 by
        records.csv:2: person "Ann" is granted "pay" from 2024-03-01 onward
      granted from 2024-04-01 until 2024-06-01 by
        records.csv:3: person "Ann" is granted "vendor" until 2024-06-01

With any option, a person with nothing to show is left out. If that's everyone, the answer is
`nothing found`, and the exit code is still 0. These mistakes exit with 2:
- Before any file is read: a blank or invalid time, `--from` or `--until` given twice, a period that
  doesn't end after it starts, a conflict of a role with itself, or `--conflict` with `--role`.
- Once the files are accepted: a person who has no record, or a role that no grant or denial names,
  at any time. Only the first is reported, people before roles, as in `no record names role "pya"`.

## Limits

- A file that was cut off can go unnoticed, since it needn't end with a line break. Rows may be
  missing, and a row that's cut just after its last comma reads as a record with no end.
- Only the listed look-alikes are warned of. A misspelled person, such as `Ann` with a Cyrillic `А`,
  can miss a denial with no warning. So can a membership that names the wrong group, if that group
  is in use too.
- A group that's entered as a person, as in `member,person,Temps,Barred,,`, passes nothing on to its
  members, not even a denial. There may be no warning.
- An honest note of several lines is refused if a piece of it is just `member`, `grant`, `deny`,
  `person` or `group`. Reword the note, or put it on one line.
- Stray quotes in different columns can still lose a record, if they have text beside them, as in
  `"as above`, or if the rows that they join have the wrong number of cells.
- A remark with four or more commas is usually refused, or counts if it's a valid record. If it
  names the six columns above the header, it becomes the header, and the real one is refused. And
  where records can start with `#`, a remark that's very like one, such as `# by, member, group`, is
  refused.
- A badly broken record can still pass for a remark or a note, or be reported at a later line.
- Time and memory grow with the groups that each membership leads to, even those with no rules:
  10,000 shifts that each lead to 2,000 groups take about 10 seconds and 2 GB, and 100,000 people
  who each reach 2,000 groups take about 20 seconds.
- A large group with thousands of rules is slow, even for a narrow question. With 100,000 people in
  a group that has 1,000 other roles, `--role pay` takes about 35 seconds.
- A question takes about as long as the full report, or less, unless it has thousands of conflicts
  about very long histories. For one person with 100,000 grants of a role, 2,000 conflicts with that
  role take about a second, which is over twice as long as the full report.

## What's proved, and what's tested

**Proved of reading** ([src/layout.stet](src/layout.stet) defines what a file says):
- Taking out the remarks only empties lines that start with `#` outside quotes. Every other line
  keeps its text and its place in the file.
- A line that begins a valid record is never taken out, whatever the header, wherever it stands and
  however many lines the record takes. Nor is a line that has four or more commas, and text after
  one of them.
- In a file that's accepted, each row below the header gives one record, with that row's kind, names
  and times, unless it's blank or was taken out as a remark.
- The check of a header passes exactly when it has each of the six columns once. The check of a
  row's kind, names and times never refuses a valid record.
- A report is only printed once every file has been accepted, and it's worked out from all of their
  records and no others.
- A time such as `2024-03-31T09:30:00+02:00`, with no fraction, is accepted and means what RFC 3339
  says, if it's in the years 0 to 9999 in UTC. No written date or time is taken for an open end.

**Only tested of reading:**
- That a record of one line that lacks a cell, or has a wrong one, has those four commas, and so is
  never skipped. This is tried on each cell, in generated layouts.
- That free text is taken out as a remark, and which other lines with few commas are rows.
- That line numbers are right, and that remarks change nothing else in the answer. Generated files
  and questions are run with and without remarks.
- That stray quotes lose no record, even one whose kind or subject type is mistyped. This is tried
  on generated notes, and on every way to put ditto marks in up to four columns of a small file.
- What a date means, and which other times are accepted or refused.
- That a row with the wrong number of cells is refused, and that a good file is accepted as a whole.

**Proved of the calculation,** for any records ([src/meaning.stet](src/meaning.stet) defines a chain,
and [src/history.stet](src/history.stet) has the main claims):
- A person holds a role at exactly the instants when some chain grants it and no chain denies it.
  It counts as denied at exactly those when both reach them.
- Nobody holds a role at an instant when none of their own records is in force, whatever circles
  there are.
- A person's roles come once each, in order of name. A role's intervals are in order of time and
  never overlap, and two only touch if one is held and the other denied.
- Every interval is explained from start to end: by grants, and if it's denied, by denials too. Each
  chain under it stays inside it, and is made of real records that link up and are all in force for
  the chain's span.
- At each instant of an interval, every rule about that role that reaches the person is under it,
  and no chain to that rule is shorter than the one that's given.
- The people are exactly those who have a record, once each and in order of name.
- Working out a person's intervals, or their conflicts, always finishes.

**Proved of questions** ([src/conflicts.stet](src/conflicts.stet) has the claims about conflicts):
- What's said above of intervals and chains holds for the roles and instants asked about, and there's
  no interval for any other role or instant.
- For each pair asked about, and no other, a conflict covers exactly the instants of the period when
  the person held both roles, and real chains explain each role from start to end. The pairs come
  once each and in order, and a pair's intervals are in order and never touch.
- No report is printed if the question has a person with no record, or a role with no rule.

It's only tested that the options pick the right people, roles and period, that an answer has the
full report's chains in the same order, and that the first unknown name is the one reported.

**Proved of printing:** once the command line is accepted, exit code 0 means that the text for each
person asked about was printed, in order. If a question leaves no text, `nothing found` was printed.
Reading the command line is only tested, and so is turning a person's intervals, conflicts and
chains into that text.

**Tested end to end:** generated records are spread over three untidy files with remarks, and the
report is read back. Its intervals are compared with a plain model, each file and line that it cites
is set beside the row that's there, and each rule has to be shown just once at each instant, with the
chains in order. With bad rows mixed in, the first has to be reported and nothing printed. The
answers to generated questions are compared with the full report, cut and overlapped in a slow,
plain way.

The warning about names that look alike is tested on generated names, on every letter that has a
case and on every pair of listed characters. Those about memberships are tested against a plain
model. The warnings about denials, the quoting of names and the exit codes 2 and 3 are tested on
fixed cases.
[test/large.sh](test/large.sh) runs inputs of 100,000 to 250,000 records, and questions about two
of them, each in about two seconds or less. It fails if a run takes 20.

The proofs rely on what Stet's CSV, Unicode, time and file libraries claim. Indexes and arithmetic
that aren't proved safe are checked at run time, and everything is kept in memory.
