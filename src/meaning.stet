// What the records mean, one instant at a time, in the terms of SPEC.md. Only claims use this.
import ./records { Kind, Record, RecordId, Subject }

pub spec data Chain { ids: List<RecordId> }

// Says that the chain is a run of memberships that leads from the person to the subject, with every
// link in force at the instant. The empty chain leads to the person. A chain may repeat a group.
pub spec fn leads_to(
  records: [Record],
  person: Str,
  chain: [RecordId],
  subject: Subject,
  instant: Int,
) -> Bool {
  id = chain.last() else return subject == :person(person)
  link = records.get(id) else return false
  link.kind == :member
    and subject == :group(link.target)
    and link.span.has(instant)
    and leads_to(records, person, chain[..chain.size - 1], link.subject, instant)
}

// Says that the chain is such a run of memberships followed by a grant, or a denial, of the role,
// which is in force at the same instant.
pub spec fn is_chain(
  records: [Record],
  person: Str,
  chain: [RecordId],
  kind: Kind,
  role: Str,
  instant: Int,
) -> Bool {
  id = chain.last() else return false
  rule = records.get(id) else return false
  rule.kind == kind
    and rule.target == role
    and rule.span.has(instant)
    and leads_to(records, person, chain[..chain.size - 1], rule.subject, instant)
}

// Says that a grant, or a denial, of the role reaches the person at the instant, by any chain.
pub spec fn reaches(records: [Record], person: Str, kind: Kind, role: Str, instant: Int) -> Bool {
  any chain: Chain { is_chain(records, person, chain.ids, kind, role, instant) }
}
