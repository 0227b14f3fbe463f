# Notes

## Open questions
- **What does "was serving by spring" say?** We take it to mean that the person was in office on at least one day of that spring, so it contradicts a source that has them leave the year before. If a source only says that they had joined by then, enter it as `started_by`.
- **When is spring?** Sources may mean the weather's seasons or the sun's, so a season covers both, in the northern hemisphere. A narrower reading could make an overlap certain that isn't.
- **Does a term include its last day?** We say yes, and its first too. Someone who left a board on the day of an award overlaps with it.
- **Which records has a finding "used"?** We say every accepted record about its award and its terms, since any of them could have blocked it. Each earliest and latest date also names the records that set it.
- **May an editor accept a record that they entered?** The spec doesn't forbid it, so they may. The record shows who did each.

## Rules that must always hold
1. An overlap is called certain only if it holds for every date that the accepted sources allow, and ruled out only if it holds for none.
2. A bare year is never treated as January first. It stands for any of its days, and so does a month or a season.
3. If the sources contradict each other, we get no conclusion, and we're told which records disagree.
4. A finding lists exactly the records that it used.
5. Only evidence that an editor has accepted, and hasn't retracted, counts.
6. A possible overlap names the dates that could change the answer, and no others.
7. Nobody can reword or delete a record once it's entered.
