# roles

Works out when each person held each role, from dated records of nested groups, grants and denials,
and prints the chains of records behind every interval.

    stet build -o tmp/roles
    cd example
    ../tmp/roles members.csv rules.csv

## Records

Each file is UTF-8 CSV with these six columns, in any order. Other columns are ignored, and records
may be spread over the files in any way.

| Column | Holds |
|-|-|
| `kind` | `member`, `grant` or `deny` |
| `subject_type` | `person` or `group` |
| `subject` | the name of that person or group |
| `target` | the group that the subject belongs to, or the role that it's granted or denied |
| `from`, `until` | a date (`2024-03-31`), a time (`2024-03-31T09:30:00+02:00`), or blank for an open end |

**A span includes its `from` and excludes its `until`,** in the records and in the report. So all of
June is `2024-06-01,2024-07-01`. Time is counted in whole seconds and printed in UTC, and a date
means midnight UTC.

## The report

Each unindented line is one interval, sorted by person, role and time, so `grep '^"'` gives a
summary. `was denied` marks time when a grant applied and a denial beat it. Under each interval is
every rule that applied, with a shortest chain of memberships that leads to it. This is the start of
[example/report.txt](example/report.txt):

    "Ann" held "approve-payments" from 2024-03-01 until 2024-06-01
      granted from 2024-03-01 until 2024-06-01 by
        members.csv:2: person "Ann" is in group "Payables" from 2024-01-01 until 2025-01-01
        members.csv:3: group "Payables" is in group "Finance" from 2024-03-01 onward
        rules.csv:2: group "Finance" is granted "approve-payments" at all times
    "Ann" was denied "approve-payments" from 2024-06-01 until 2024-07-01

Warnings on standard error point out likely misspellings: names that differ only by case, and
denials of someone or something that no other record puts to use.

The exit code is 0 for a full report, even with warnings, 1 for a mistake in a file's header or
records, 2 for a wrong command line or a file that can't be read as UTF-8, and 3 if the report
couldn't be written. With 1 or 2, no report is printed.

## What's proved, and what's tested

Proved of the calculation, for any records once they've been read ([src/meaning.stet](src/meaning.stet)
defines a chain):
- A person holds a role at exactly the instants when some chain grants it and no chain denies it.
  It counts as denied at exactly those when both reach them.
- Nobody holds a role at an instant when none of their own records is in force, whatever circles
  there are.
- Each chain that's found is made of real records that link up and are all in force for its span,
  and there's one for every instant at which the role is granted, or a grant is denied.
- A person's held intervals for a role never overlap or touch.
- The search for a person's roles always finishes.

Only tested: reading CSV and times, the warnings, the report's wording and order, which chains are
printed under which interval, that every rule is listed, and that chains are shortest. The printed
intervals are compared with a plain model on generated records. [test/large.sh](test/large.sh) runs
inputs of 100,000 to 250,000 records, each in about half a second or less. Indexes and arithmetic
that aren't proved safe are checked at run time, and everything is kept in memory.
