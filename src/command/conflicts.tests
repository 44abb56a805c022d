// Questions about who held two roles at once.
import server/scenarios { run_command, write_file }
import ../answers { Asked, conflicts_in }
import ../audit { read_report }
import ../csv_text { file_of, header }
import ../helpers { Fact }
import ../main { answer, refusal, run_on_text, run_without_file, with_tool }
import ../model { Draft }

const buyers = header + """
  grant,person,Ann,pay,2024-03-01,
  member,person,Ann,Buyers,2024-01-01,2024-05-01
  grant,group,Buyers,vendor,,
  grant,person,Ann,vendor,2024-05-01,2024-09-01
  deny,person,Ann,pay,2024-06-01,2024-07-01
  grant,person,Bo,pay,,2024-04-01
  grant,person,Bo,vendor,2024-04-01,
  """

test "a conflict spans several grants, but not a denial or a handover" with scenarios {
  arguments = each("--conflict vendor pay a.csv", "a.csv --conflict ' pay' 'vendor '")
  expect run_on_text(buyers, arguments) == answer("""
    "Ann" held both "pay" and "vendor" from 2024-03-01 until 2024-06-01
      granted from 2024-03-01 until 2024-06-01 by
        a.csv:2: person "Ann" is granted "pay" from 2024-03-01 onward
      granted from 2024-03-01 until 2024-05-01 by
        a.csv:3: person "Ann" is in group "Buyers" from 2024-01-01 until 2024-05-01
        a.csv:4: group "Buyers" is granted "vendor" at all times
      granted from 2024-05-01 until 2024-06-01 by
        a.csv:5: person "Ann" is granted "vendor" from 2024-05-01 until 2024-09-01
    "Ann" held both "pay" and "vendor" from 2024-07-01 until 2024-09-01
      granted from 2024-07-01 until 2024-09-01 by
        a.csv:2: person "Ann" is granted "pay" from 2024-03-01 onward
      granted from 2024-07-01 until 2024-09-01 by
        a.csv:5: person "Ann" is granted "vendor" from 2024-05-01 until 2024-09-01
    """)
}

test "conflicts combine with a period and a person, and each pair counts once" with scenarios {
  text = header + """
    grant,person,Zoë,vendor,,
    grant,person,Zoë,pay,2024-01-01,
    grant,person,Zoë,audit,2024-08-01,2024-09-01
    grant,person,Bo,pay,,
    grant,person,Bo,vendor,,
    """
  arguments = "--conflict pay vendor --conflict pay audit --conflict vendor pay --from 2024-02-01 "
    + "--person ' Zoe\u{308} ' a.csv"
  expect run_on_text(text, arguments) == answer("""
    "Zoë" held both "audit" and "pay" from 2024-08-01 until 2024-09-01
      granted from 2024-08-01 until 2024-09-01 by
        a.csv:4: person "Zoë" is granted "audit" from 2024-08-01 until 2024-09-01
      granted from 2024-08-01 until 2024-09-01 by
        a.csv:3: person "Zoë" is granted "pay" from 2024-01-01 onward
    "Zoë" held both "pay" and "vendor" from 2024-02-01 onward
      granted from 2024-02-01 onward by
        a.csv:3: person "Zoë" is granted "pay" from 2024-01-01 onward
      granted from 2024-02-01 onward by
        a.csv:2: person "Zoë" is granted "vendor" at all times
    """)
}

test "a conflict's unknown roles are reported in the order typed" with scenarios {
  options =
    each("--conflict pya vendor", "--conflict pya audit", "--conflict vendor pya --conflict -a -b")
  expect run_on_text(buyers, "{options} a.csv") == refusal(`no record names role "pya"`)
}

test "a role can't conflict with itself, however it's spelled" with scenarios {
  options = each("--conflict pay pay", "--conflict a b --conflict ' caf\u{e9}' cafe\u{301}")
  expect run_without_file(options) == refusal("--conflict needs two different roles")
}

test "a conflict can't be asked about together with a role" with scenarios {
  expect run_without_file("--role pay --conflict pay vendor")
    == refusal("--conflict can't be combined with --role")
}

type Role = a | b | c | d

test "the conflicts are the overlaps in the full report" (
  drafts: [(Draft, Role); 32],
  drawn_pairs: List<(Role, Role)>,
  drawn: Asked,
) with scenarios {
  facts = drafts.map(((draft, role)) => {
    fact = draft.fact()
    if fact.kind == :member { fact } else { Fact { ..fact, target: role.name } }
  })

  // These give every name a record, and grant nothing.
  known = "member,person,a,none,,\nmember,person,b,none,,\n"
    + Role.all.map(role => "deny,group,empty,{role.name},,\n").join("")
  places = List.filled_by(facts.size, at => "in:{at + 2}")
  asked = Asked { ..drawn, roles: [none, none] }
  var pairs: List<(Text, Text)> = [("b", "a")]
  for (one, other) in drawn_pairs {
    if one != other { pairs.push((one.name, other.name)) }
  }

  with_tool(() => {
    write_file("in", file_of(facts) + known)
    full = run_command("in")
    expected = conflicts_in(asked.answer(read_report(full.stdout, facts, places)), pairs)
    conflicts = pairs.map(((one, other)) => " --conflict {one} {other}").join("")
    outcome = run_command("in" + asked.options() + conflicts)
    expect outcome.exit_code == 0 and outcome.stderr == full.stderr
    if expected.is_empty() {
      expect outcome.stdout == "nothing found\n"
    } else {
      expect read_report(outcome.stdout, facts, places) == expected
      expect not outcome.stdout.contains("never granted")
    }
  })
}
