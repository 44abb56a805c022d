# roles

`roles` tells an access auditor when each person held each role, and why. It reads dated records of
who is in which group, and of which roles are granted or denied to people and groups. A chain of
records only counts while all of its links are in force, and a denial always beats a grant. Groups
may contain each other, even in a circle.

## Getting a report

Build the command, and run it on the files in [example/](example):

    stet build -o tmp/roles
    cd example
    ../tmp/roles members.csv rules.csv

Ann may approve payments through her team, except while she's on leave. This is the start of
[the report](example/report.txt):

    "Ann" held "approve-payments" from 2024-03-01 until 2024-06-01
      granted from 2024-03-01 until 2024-06-01 by
        members.csv:2: person "Ann" is in group "Payables" from 2024-01-01 until 2025-01-01
        members.csv:3: group "Payables" is in group "Finance" from 2024-03-01 onward
        rules.csv:2: group "Finance" is granted "approve-payments" at all times
    "Ann" was denied "approve-payments" from 2024-06-01 until 2024-07-01

Each unindented line is one interval, and they're sorted by person, role and time. So `grep '^"'`
gives a summary. `was denied` marks time when a denial beat a grant. Under each interval is every
rule that applied, with a shortest chain that leads to it, and the file and line of each record.

**A span includes its `from` and excludes its `until`,** in the records, the options and the report.
So all of June is from `2024-06-01` until `2024-07-01`.

## Asking a question

Options narrow the report. Still in example/, this asks who could approve payments in July:

    ../tmp/roles --role approve-payments --from 2024-07-01 --until 2024-08-01 members.csv rules.csv

The answer is:

    "Ann" held "approve-payments" from 2024-07-01 until 2024-08-01
      granted from 2024-07-01 until 2024-08-01 by
        members.csv:2: person "Ann" is in group "Payables" from 2024-01-01 until 2025-01-01
        members.csv:3: group "Payables" is in group "Finance" from 2024-03-01 onward
        rules.csv:2: group "Finance" is granted "approve-payments" at all times

This asks who could ever approve payments and create vendors at the same time:

    ../tmp/roles --conflict approve-payments create-vendors members.csv rules.csv vendors.csv

Time when either role was denied doesn't count, so the conflict ends when Ann's leave starts:

    "Ann" held both "approve-payments" and "create-vendors" from 2024-05-01 until 2024-06-01
      granted from 2024-05-01 until 2024-06-01 by
        members.csv:2: person "Ann" is in group "Payables" from 2024-01-01 until 2025-01-01
        members.csv:3: group "Payables" is in group "Finance" from 2024-03-01 onward
        rules.csv:2: group "Finance" is granted "approve-payments" at all times
      granted from 2024-05-01 until 2024-06-01 by
        vendors.csv:2: person "Ann" is granted "create-vendors" from 2024-05-01 until 2024-06-15

| Option | What it does |
|-|-|
| `--from TIME`, `--until TIME` | They cut the report to that period. Either may be left out. |
| `--person NAME`, `--role NAME` | They show only those people and roles. Each may be repeated. |
| `--conflict ROLE ROLE` | It shows when one person held both roles. It may be repeated. |

The options combine, except `--conflict` with `--role`. People with nothing to show are left out,
and if that's everyone, the answer is `nothing found`.

## The layout of a file

Each file is UTF-8 CSV, and its header names these six columns, once each and in any order. Other
columns are ignored, and records may be spread over the files in any way.

| Column | Holds |
|-|-|
| `kind` | `member`, `grant` or `deny` |
| `subject_type` | `person` or `group` |
| `subject` | the name of that person or group |
| `target` | the group that the subject belongs to, or the role that it's granted or denied |
| `from`, `until` | a date (`2024-03-31`), a time (`2024-03-31T09:30:00+02:00`), or blank for an open end |

Time is counted in whole seconds, in the years 0 to 9999. It's printed in UTC, and a date means
midnight UTC.

A line of free text that starts with `#` is a remark, and is skipped. **A remark may have three
commas at most,** unless it has only commas from the first one on, as a spreadsheet saves
`# Rules,,,,,`. With more, the line is a row, so a `#` doesn't switch a record off. A line with
fewer is a row too if it looks like a record. [NOTES.md](NOTES.md) has the exact rules.

A quoted note may run over several lines. But stray quotes in two rows, such as ditto marks, also
make one cell of all that's between them. So a file is refused if such a cell seems to swallow a
record.

## Warnings

Warnings on standard error point out likely slips, and never change the report. There are three
kinds, which come in this order:
1. Two names look alike, though they count as different names. They differ only by case, by
   invisible characters, by the style of their spaces, or by the characters on one of these lines:

       i I ı İ
       ' ‘ ’ ‚ ‛ ‹ › ʼ ´ ` ＇
       " “ ” „ ‟ « » ＂
       any dash, and − (U+2212)

2. A denial names someone or something that no other record puts to use.
3. A membership has no effect, since a group has members but no rules and is in no group, or is in a
   group but has no members.

A character that's hard to see is shown by its code, as in `"Ann<U+00A0>Lee"`.

## Exit codes

| Code | Meaning |
|-|-|
| 0 | The whole report was printed, even if there were warnings or nothing was found. |
| 1 | A file's header or one of its records has a mistake. No report is printed. |
| 2 | The command line is wrong, it names a person or a role that no record has, or a file can't be read as UTF-8. No report is printed. |
| 3 | The report couldn't be written. |
| 141 | A pipe was closed early, as by `head`. There's no message. |

## Limits

These slips can go unnoticed:
- A file may have been cut off, since it needn't end with a line break. Rows may be missing, and a
  row that's cut just after its last comma reads as a record with no end.
- Only the listed look-alikes are warned of. A misspelled person, such as `Ann` with a Cyrillic `А`,
  can miss a denial with no warning. So can a membership that names the wrong group, if that group
  is in use too.
- A group that's entered as a person, as in `member,person,Temps,Barred,,`, passes nothing on to its
  members, not even a denial.
- Stray quotes in different columns can still lose a record, if they have text beside them, as in
  `"as above`, or if the rows that they join have the wrong number of cells.
- A badly broken record can still pass for a remark or a note, or be reported at a later line.

Some honest text is mistaken for a record:
- A note of several lines is refused if a piece of it, between commas or line breaks, is just
  `member`, `grant`, `deny`, `person` or `group`. Reword the note, or put it on one line.
- A remark with four or more commas is usually refused, or counts if it's a valid record. If it
  names the six columns above the header, it becomes the header, and the real one is refused. And
  where records can start with `#`, a remark that's very like one, such as `# by, member, group`, is
  refused.

Everything is kept in memory, and some large inputs are slow:
- Time and memory grow with the groups that each membership leads to, even those with no rules.
  10,000 shifts that each lead to 2,000 groups take about 10 seconds and 2 GB, and 100,000 people
  who each reach 2,000 groups take about 20 seconds.
- A large group with thousands of rules is slow, even for a narrow question. With 100,000 people in
  a group that has 1,000 other roles, `--role pay` takes about 35 seconds.
- A question takes about as long as the full report, or less, unless it has thousands of conflicts
  about very long histories. For one person with 100,000 grants of a role, 2,000 conflicts with that
  role take about a second, which is over twice as long as the full report.

## What's proved, and what's only tested

These are proved for every input:
- A person holds a role at exactly the instants when some chain grants it and no chain denies it,
  and is denied it when both reach them. The calculation always finishes, and no circle keeps a role
  going once a person's own records have ended.
- People, roles and intervals come in order, with no repeats. Every interval is explained from start
  to end by real records, with a shortest chain to each rule that applies.
- The same holds for the roles and the period asked about. A conflict covers exactly the instants of
  that period when both roles were held. A question about an unknown name gets no report.
- In a file that's accepted, every row below the header gives the record that it says, unless it's
  blank or a remark. A line that begins a valid record is never taken for a remark, nor is one with
  four or more commas and text after one of them. A timestamp with no fraction means what RFC 3339
  says.
- A report is worked out from all the records of all the files. Once the command line is accepted,
  exit code 0 means that the text for everyone asked about was printed.

These are only tested, many of them on generated files and against a slow, plain model:
- The command line is read rightly, and the intervals and chains are worded rightly, with the right
  line numbers. An answer has the full report's chains in the same order.
- A good file is accepted, a row of the wrong width is refused, and dates are read rightly.
- Free text is taken for a remark and changes only line numbers. A one-line record with a missing or
  wrong cell is never skipped, and stray quotes lose no record, within the limits above.
- The warnings, the messages and the exit codes for mistakes are as described.
- Inputs of 100,000 to 250,000 records take about two seconds or less, in the shapes that
  [test/large.sh](test/large.sh) tries. It fails if a run takes 20.

The proofs rely on what Stet's CSV, Unicode, time and file libraries claim. Indexes and arithmetic
that aren't proved safe are checked at run time.
