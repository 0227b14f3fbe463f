// At most 200 records can be accepted at once about one award, or about one person's terms at one
// organization, counting across merges. That bounds the work and the size of a finding.
//
// Three things could pass it: accepting a record, merging awards and merging entities. The last is
// counted in src/meetings.stet, which finds the terms that it brings together.
import error
import server/db { Tx }
import server/row
import ./access { Member }
import ./duplicates { Pair }
import ./records { Record }

const max_accepted = 200

pub fn is_exceeded_by(accepted_count: Int) -> Bool { accepted_count > max_accepted }

fn count_about_award(member: Member, edit tx: Tx, id: Int) -> Int {
  same = duplicates.same_ids(member, edit tx, :award, id)
  row.required(tx.one<Int>("""
    select count(*) from {access.accepted_records(member)} where award_id = any({same})
    """))
}

// Counts those about the record's award, or else about its person's terms at that organization.
fn count_accepted_beside(member: Member, edit tx: Tx, record: Record) -> Int {
  if record.award_id is some(id) { return count_about_award(member, edit tx, id) }

  accepted = access.accepted_records(member)
  terms = access.terms(member)
  row.required(tx.one<Int>("""
    select count(*) from {terms} own
    join {terms} other using (organization_id, person_id)
    join {accepted} on record.term_id = other.id
    where own.id = {record.term_id}
    """))
}

// Fails with 409 if this record, which has just been accepted, is one too many.
pub fn check_accepted(member: Member, edit tx: Tx, record: Record) {
  if is_exceeded_by(count_accepted_beside(member, edit tx, record)) {
    fail error.conflict(
      "{max_accepted} records are already accepted about that. Retract one first.",
      code: "too_many_records",
    )
  }
}

pub fn refusal_of_merge() -> error.Error {
  error.conflict(
    "That would bring over {max_accepted} accepted records together. Retract some first.",
    code: "too_many_records",
  )
}

// Fails with 409 if these two kept awards have too many records to be merged.
pub fn check_merge_of_awards(member: Member, edit tx: Tx, awards: Pair) {
  count = count_about_award(member, edit tx, awards.duplicate_id)
    + count_about_award(member, edit tx, awards.into_id)
  if is_exceeded_by(count) { fail refusal_of_merge() }
}
