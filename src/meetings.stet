// Merging two entities can bring terms from both sides together, as one person's at one
// organization. The rule on second terms and the limit on accepted records then apply to them all.
import sql { Row }
import server/db { Tx }
import ./access { Member }
import ./duplicates { Pair }
import ./record_limit

// The terms that meet in one place, those of them that aren't duplicates, and how many records
// count there.
pub data Meeting is Row { term_ids: List<Int>, kept_ids: List<Int>, accepted_count: Int }

// Where terms would meet if these two kept entities were merged.
pub fn find(member: Member, edit tx: Tx, entities: Pair) -> List<Meeting> {
  both: List<Int> = [entities.duplicate_id, entities.into_id]
  accepted = access.accepted_records(member)
  tx.all<Meeting>("""
    select
      array_agg(term.id) as term_ids,
      coalesce(array_agg(term.id) filter (where duplicate.id is null), '\{}') as kept_ids,
      sum((select count(*) from {accepted} where record.term_id = term.id))::int8 as accepted_count
    from {access.terms(member)}
    left join {duplicates.of_kind(member, :term)} on duplicate.id = term.id
    where (person_id = any({both}) or organization_id = any({both}))
    group by case when person_id = any({both}) then organization_id else person_id end
    having count(distinct (person_id, organization_id)) = 2
    """)
}

fn Meeting.has_both(self, pair: Pair) -> Bool {
  pair.duplicate_id != pair.into_id
    and @term_ids.has(pair.duplicate_id)
    and @term_ids.has(pair.into_id)
}

fn Meeting.remaining_after(self, pairs: [Pair]) -> List<Int> {
  @kept_ids.filter(id => pairs.all(pair => pair.duplicate_id != id))
}

pub type Refusal = other_terms | already_merged(Int) | several_remain(List<Int>) | too_many_records

spec fn Meeting.keeps(self, id: Int, pairs: [Pair]) -> Bool {
  @kept_ids.has(id) and not any pair in pairs { pair.duplicate_id == id }
}

spec fn can_follow(meetings: [Meeting], earlier: [Pair], pair: Pair) -> Bool {
  pair.duplicate_id != pair.into_id and any meeting in meetings {
    meeting.keeps(pair.duplicate_id, earlier) and meeting.keeps(pair.into_id, earlier)
  }
}

fn pair_refusal(meetings: [Meeting], earlier: [Pair], pair: Pair) -> Refusal? {
  claim if result is none { can_follow(meetings, earlier, pair) }
  claim result is none | some(:other_terms) | some(:already_merged(_))

  meeting = meetings.first_where(each => each.has_both(pair)) else return :other_terms
  remaining = meeting.remaining_after(earlier)
  if not remaining.has(pair.duplicate_id) { return :already_merged(pair.duplicate_id) }
  if not remaining.has(pair.into_id) { return :already_merged(pair.into_id) }
  none
}

pub fn refusal(meetings: [Meeting], same_terms: [Pair], separate: Bool) -> Refusal? {
  claim if result is none {
    every at, pair in same_terms { can_follow(meetings, same_terms[..at], pair) }
  }

  // Nobody is left with two terms in one place unless the request says that they're separate.
  claim if result is none and not separate {
    every meeting in meetings {
      every one: Int {
        every other: Int {
          if meeting.keeps(one, same_terms) and meeting.keeps(other, same_terms) { one == other }
        }
      }
    }
  }

  spec is_over_limit = any meeting in meetings { meeting.accepted_count > 200 }
  claim if is_over_limit { result is not none } else { result is not some(:too_many_records) }

  // An editor always has a way to make a merge that's within the limit.
  claim if separate and same_terms.is_empty() and not is_over_limit { result is none }

  for at, pair in same_terms {
    if pair_refusal(meetings, same_terms[..at], pair) is some(reason) { return reason }
  }

  crowded = meetings.filter(meeting => meeting.remaining_after(same_terms).size > 1)
  if not separate and not crowded.is_empty() {
    return :several_remain(
      crowded.flat_map(meeting => meeting.remaining_after(same_terms)).sorted()
    )
  }

  if meetings.any(meeting => record_limit.is_exceeded_by(meeting.accepted_count)) {
    return :too_many_records
  }

  none
}
