// Merging two entities can bring terms from both sides together, as one person's at one
// organization. The rule on second terms and the limit on accepted records then apply to them all.
import sql { Row }
import server/db { Tx }
import ./access { Member }
import ./duplicates { Pair }
import ./reviews { max_accepted }

// The terms that meet in one place, apart from duplicates, and how many records count there.
pub data Meeting is Row { kept_ids: List<Int>, accepted_count: Int }

// Where terms would meet if these two kept entities were merged.
pub fn find(member: Member, edit tx: Tx, entities: Pair) -> List<Meeting> {
  both: List<Int> = [entities.duplicate_id, entities.into_id]
  accepted = access.accepted_records(member)
  tx.all<Meeting>("""
    select
      coalesce(array_agg(term.id) filter (where duplicate.id is null), '\{}') as kept_ids,
      sum((select count(*) from {accepted} where record.term_id = term.id))::int8 as accepted_count
    from {access.terms(member)}
    left join {duplicates.of_kind(member, :term)} on duplicate.id = term.id
    where (person_id = any({both}) or organization_id = any({both}))
    group by case when person_id = any({both}) then organization_id else person_id end
    having count(distinct (person_id, organization_id)) = 2
    """)
}

pub type Refusal = several_remain(List<Int>) | too_many_records

pub fn refusal(meetings: [Meeting], separate: Bool) -> Refusal? {
  crowded = meetings.filter(meeting => meeting.kept_ids.size > 1)
  if not separate and not crowded.is_empty() {
    return :several_remain(crowded.flat_map(meeting => meeting.kept_ids).sorted())
  }

  if meetings.any(meeting => meeting.accepted_count > max_accepted) { return :too_many_records }
  none
}
