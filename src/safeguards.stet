// The harms that must never happen. They're stated without meaning.stet's terms, so a mistake that
// its account of a chain shared with the code would show up here.
import ./access { roles_of }
import ./meaning { Chain, is_chain, leads_to }
import ./records { Directory, Record, RecordId, Subject }

// Once all of a person's own records have ended, no group or circle of groups keeps a role going.
pub proof fn leavers_hold_nothing(directory: Directory, person: Str, role: Text, instant: Int) {
  require every record in directory.records {
    not (record.subject == :person(person) and record.span.has(instant))
  }

  claim if roles_of(directory, person).get(role) is some(access) { not access.held.has(instant) }

  prove every chain: Chain {
    not is_chain(directory.records, person, chain.ids, :grant, role, instant)
  } by {
    if chain.ids.last() is some(id) and directory.records.get(id) is some(rule) {
      leavers_go_nowhere(
        directory.records,
        person,
        chain.ids[..chain.ids.size - 1],
        rule.subject,
        instant,
      )
    }
  }
}

proof fn leavers_go_nowhere(
  records: [Record],
  person: Str,
  chain: [RecordId],
  subject: Subject,
  instant: Int,
) {
  require every record in records {
    not (record.subject == :person(person) and record.span.has(instant))
  }

  claim if leads_to(records, person, chain, subject, instant) { subject == :person(person) }

  if chain.last() is some(id) and records.get(id) is some(link) {
    leavers_go_nowhere(records, person, chain[..chain.size - 1], link.subject, instant)
  }
}

// No grant, however direct, gets a person past a denial on a group that they're in.
pub proof fn barred_members_hold_nothing(
  directory: Directory,
  person: Str,
  membership: RecordId,
  denial: RecordId,
  instant: Int,
) {
  require directory.records.get(membership) is some(link)
    and directory.records.get(denial) is some(rule)
    and link.kind == :member
    and link.subject == :person(person)
    and link.span.has(instant)
    and rule.kind == :deny
    and rule.subject == :group(link.target)
    and rule.span.has(instant)
  claim if roles_of(directory, person).get(directory.records[denial].target) is some(access) {
    not access.held.has(instant)
  }

  chain = Chain { ids: [membership, denial] }
  prove is_chain(
    directory.records,
    person,
    chain.ids,
    :deny,
    directory.records[denial].target,
    instant,
  )
}
