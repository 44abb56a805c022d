# Reviews

## 2027-01-06, at 75db416 (after "Allow remarks in the files")

Tried through the built program:
- 4,000 generated files with circles, remarks, notes of several lines, CR LF and shuffled columns,
  with periods and conflicts. The intervals and cited lines all matched a separate model.
- 40,000 files with ditto marks beside notes that start with `#`. No record was lost.
- Records that start with `#` and have one slip, remarks that resemble records, lone CRs, the edges
  of dates and offsets, odd option values, links, pipes, a full disk, and the report as input.
- A million remarks, and several shapes of 100,000 to 250,000 records.

### Bugs, worst first

**1. A denial that starts with `#` and lacks one cell vanishes without a word.**

    ticket,note,kind,subject_type,subject,target,from,until
    #1,,grant,person,Ann,pay,,
    #2,deny,person,Ann,pay,2024-06-01,

- Right: exit 1 at line 3, which only lacks its empty note. NOTES.md's rule 6 says that a record
  that can't be understood is never skipped, and README.md's limit only excuses one with two
  mistakes. The file was refused before remarks (284cf89), and still is with `T2` for `#2`.
- Seen: `"Ann" held "pay" at all times`, exit 0 and no warning.
- Lost in the same way: `#leavers,group,pay,2024-06-01,deny`, which lacks its blank `until`, under
  `subject,subject_type,target,from,until,kind`. So are `#2,deny,Ann,pay,2024-06-01,` and
  `#2 deny,person,Ann,pay,2024-06-01,` under `ticket,kind,subject_type,subject,target,from,until`.

**2. Above the header, a lone CR hides a denial in a remark.** This is an export with CR line
endings, joined to one with LF. `HEADER` stands for `kind,subject_type,subject,target,from,until`.

    # Leavers\rHEADER\rdeny,person,Ann,pay,,\r# Grants\nHEADER\ngrant,person,Ann,pay,,\n

- Right: exit 1. NOTES.md says that the file is refused if what follows a lone CR in a remark looks
  like a record, and below the header it is.
- Seen: `"Ann" held "pay" at all times`, exit 0 and no warning.

**3. A few open-ended rules make a long history take 150 times as long.** These are test/large.sh's
shifts in a group with many grants, doubled, with 1,000 denials of other roles: 201,000 records.

    awk 'function at(s) {
           return sprintf("2024-01-%02dT%02d:%02d:%02dZ", 1+s/86400, s/3600%24, s/60%60, s%60)
         }
         BEGIN { print "kind,subject_type,subject,target,from,until"
           for (i = 0; i < 100000; i++) {
             print "member,person,Ann,g," at(i*10) "," at(i*10+6)
             print "grant,group,g,pay," at(i*10+3) "," at(i*10+9)
             if (i % 100 == 0) print "deny,group,g,x" i "," at(i*10) ","
           } }'

- Right: seconds at most. If each denial ends a second after it starts, the very same report takes
  0.6 s. There's only one group, so README.md's limit about reaching many groups doesn't cover it.
- Seen: 83 s. Half the input takes 19 s, and a quarter 3 s. Few users will have so long a history.

### For the owner to decide

README.md or NOTES.md names each of these gaps. Each was tried, and could hurt a user.
- **A remark can change the answer,** though rule 12 says that it never does. Under `ticket,kind,…`,
  the line `# Write rows like this: 4711,deny,person,Ann,pay,,` denies Ann, and
  `# withdrawn: 4711,grant,person,Bo,pay,,` gives Bo the role, with no warning. Yet under `kind,…`,
  `#deny,person,Ann,pay,,` switches a denial off, also with no warning.
- **An honest remark can be refused,** though its commas should mean nothing. Under `ticket,kind,…`,
  `# Sorted by ticket, member, group` exits with 1.
- **A header that starts with `#`,** as `#,kind,…` does, was read before remarks. Now the message is
  that the header has no `kind` column, at line 2, which doesn't lead the user to the `#`.
- **These still lose a denial,** with exit 0 and no warning: `#2,revoke,user,Ann,pay,,` under
  `ticket,kind,…`; a membership of `Аnn` with a Cyrillic `А`; and stray quotes with text beside them
  in four different columns.
- **A grant that's cut off** just after its last comma is reported as held with no end.

No page named this one: `9999-12-31T23:59:59-05:00`, which an export may write for "never", falls in
the year 10000 in UTC. It's refused, by a message that asks for a time in whole seconds.

## 2027-01-07, at 88a31b5 (a second look, where the first didn't go)

The code hasn't changed since the review above, so its bugs are still open. Tried through the built
program:
- 33 pairs of names that look alike, and ditto marks around rows that have a slip.
- 40,000 generated runs of one to three untidy files, with byte order marks, quoted and repeated
  headings, odd remarks, and in some one bad value. Every record was cited at its own line, and
  every bad value was reported at its line.
- Spreadsheet errors, files that were appended to or sorted, CR CR LF, other spellings of times, odd
  file names, and a closed standard output or error.
- 100,000 people in one group with thousands of rules, and narrow questions about large files.

### Bugs, worst first

`HEADER` stands for `kind,subject_type,subject,target,from,until`.

**1. Some names that differ only by case or by the style of a quote get no warning,** so a denial
misses in silence. One export has a Turkish name in capitals:

    HEADER
    grant,person,Yılmaz,pay,,
    deny,group,Leavers,pay,,
    member,person,YILMAZ,Leavers,2024-06-01,

- Right: a warning at line 4. README.md promises one for names that "differ only by case, by
  invisible characters, or by the style of their spaces, dashes or quotes", and nothing here is
  misspelled. `Weiß` and `WEISS` get one.
- Seen: `"Yılmaz" held "pay" at all times`, exit 0 and no warning. The full report also says that
  `YILMAZ` was never granted a role, but `--person Yılmaz` leaves out even that hint.
- Missed in the same way: `Ali` and `ALİ`; `O'Brien` and `OʼBrien` (U+02BC), `O´Brien` (U+00B4) or
  `O＇Brien` (U+FF07); `Jan "JJ" Roth` and `Jan „JJ“ Roth` or `Jan «JJ» Roth`; and `A-B` and `A−B`
  (U+2212). Yet `O’Brien` and `Jan “JJ” Roth` are warned of.

**2. Ditto marks in one column swallow a denial whose kind has a slip.**

    HEADER,note
    grant,person,Ann,pay,,,"
    denied,person,Ann,pay,2024-06-01,,"

- Right: exit 1, as without the two quotes. By NOTES.md's rules 6 and 7, a record that can't be
  understood is never skipped, and lone quotes never make one vanish. README.md describes a check
  that looks for a valid kind, but its limits only excuse stray quotes in different columns.
- Seen: `"Ann" held "pay" at all times`, exit 0 and no warning. It's the same if the kind is left
  blank, or is `deny` with a zero-width space after it.

**3. Broken CSV is reported at the wrong line, in a row of several lines that starts with `#`.**
This is minor, since the file is still refused.

    ticket,note,HEADER
    #2,"left, see
    the 5" binder",deny,person,Ann,pay,,

- Right: line 2, where the row begins, by NOTES.md's rule 13. That's the line given with `T2`.
- Seen: line 3, and `an unquoted cell contains a quote`, though the cell is quoted.

### For the owner to decide

README.md or NOTES.md allows each of these. Each was tried, and could hurt a user. The first four
lose a denial, with exit 0 and no warning.
- **A spreadsheet's error in the first column makes a record a remark.** `#N/A,person,Ann,pay,,` is
  skipped under `HEADER`, and so is `#VALUE!,,deny,person,Ann,pay` under `from,until,kind,…`. Nobody
  typed that `#` to switch the record off, and with `N/A` the file is refused.
- **A record that's appended to an export can join its last remark.** If the file ends with
  `# End of export` and no line break, `echo deny,person,Ann,pay,, >> export.csv` adds nothing.
- **Above the header, even a valid record is a remark if it starts with `#`.** `LC_ALL=C sort` puts
  `#2,deny,person,Ann,pay,,` above `ticket,kind,…`. If all its tickets start with `#`, the file is
  then accepted as having no records.
- **A group that's entered as a person** passes nothing on to its members, as in
  `member,person,Temps,Barred,,`. If `Barred` has another member, the only hint is
  `"Temps" was never granted a role`. The opposite slip is warned of.
- **A narrow question can be slow.** With 100,000 people in a group that has 1,000 other roles,
  `--role pay` takes 34 s to print three lines, and 0.2 s without those roles. With 20,000 people
  whose group has a grant for each day of ten years, asking about one day takes 20 s.

No page names this one: the full report on 100,000 people takes 19 s if their group is denied 10,000
roles that they're never granted, and 1 s if it's denied 500.
