// What the records mean, one instant at a time, in the terms of SPEC.md. Only claims use this.
import ./records { Record, RecordId, Subject }

pub spec data Chain { ids: List<RecordId> }

// Says that the chain is a run of memberships that leads from the person to the subject, with every
// link in force at the instant. The empty chain leads to the person. A chain may repeat a group.
pub spec fn leads_to(
  records: [Record],
  person: Str,
  chain: [RecordId],
  subject: Subject,
  instant: Int,
) -> Bool {
  id = chain.last() else return subject == :person(person)
  link = records.get(id) else return false
  link.kind == :member
    and subject == :group(link.target)
    and link.span.has(instant)
    and leads_to(records, person, chain[..chain.size - 1], link.subject, instant)
}
