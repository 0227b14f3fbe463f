// What a finding concludes, in the form that it's sent in.
import json { Json }
import time { Date }
import ./evidence { Evidence, OpenDate, Verdict }
import ./narrowing { Event }

pub data DateToConfirm { event: Event, term_id: Int?, earliest: Date?, latest: Date? }
pub DateToConfirm is Json { writes_null = true }

spec fn DateToConfirm.shows(self, open: OpenDate) -> Bool {
  @event == open.event and @term_id == open.term_id and open.days.is_shown_by(@earliest, @latest)
}

pub data Conclusion is Json {
  verdict: Verdict,
  to_confirm: List<DateToConfirm>,
  record_ids: List<Int>,
  conflicting_record_ids: List<Int>,
}

pub fn Conclusion.of(known: Evidence) -> Conclusion {
  claim result.verdict == known.verdict()
  claim result.record_ids == known.used_records()
  claim result.conflicting_record_ids == known.conflicting_records()
  claim result.to_confirm.size == known.dates_to_confirm().size
    and every at, open in known.dates_to_confirm() { result.to_confirm[at].shows(open) }

  // A reporter is never left without a next step, or sent to check what's settled.
  claim result.to_confirm.is_empty() == (result.verdict is not :possible)
  claim result.conflicting_record_ids.is_empty() == (result.verdict is not :blocked)

  // No record is blamed that the finding doesn't list.
  claim every id in result.conflicting_record_ids { result.record_ids.has(id) }

  Conclusion {
    verdict: known.verdict(),
    to_confirm: known.dates_to_confirm().map(open => {
      (earliest, latest) = open.days.dates()
      DateToConfirm { event: open.event, term_id: open.term_id, earliest, latest }
    }),
    record_ids: known.used_records(),
    conflicting_record_ids: known.conflicting_records(),
  }
}
