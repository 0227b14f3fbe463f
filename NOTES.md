# Notes

## Open questions
None.

## Rules that must always hold
1. An overlap is called certain only if it holds for every date that the accepted sources allow, and ruled out only if it holds for none.
2. A bare year is never treated as January first. It stands for any of its days, and so does a month or a season. Serving throughout a year or a month means on every one of its days.
3. If the sources contradict each other, we get no conclusion, and we're told which records disagree.
4. A finding lists exactly the records that it used, which are all the accepted records about its award and its terms.
5. Only evidence that an editor has accepted, and hasn't retracted, counts.
6. A possible overlap names the dates that could change the answer, and no others.
7. Nobody can reword or delete a record once it's entered.
8. A person never gets a second term at an organization unless the request says that it's separate, even when requests come at once. That counts across merges, and covers a merge that brings terms together.
9. Only an admin can add an account or replace a token, and the list of accounts reveals no token or hash.
10. While merges stand, verdicts, dates and the records used are just what they'd be had everything been entered under the kept ids, even when requests come at once.
11. Undoing a merge leaves every finding as if that merge had never been made.
12. Only an editor or an admin can merge or undo. Neither changes any record, a refused request changes nothing, and a merge is never reworded or deleted.
13. One statement by a source is one record. A finding cites it once, and retracting it takes back all that it established.
14. An undo names every record that it should have an editor recheck, and changes none.
15. Names that differ only in case or invisible characters are one name, and each is shown as it was entered.

## Other rules
- The whole desk shares its research. Anyone who's signed in can read all of it.
- Once a token is replaced, a request that it was still sending gets 401. One whose transaction had already begun may finish.
- A term or an award is left out of findings while no record about it is accepted.
- A verdict is about the terms that have been entered. "Ruled out" doesn't say that there was no other term.
- A term is one unbroken spell, so someone who left and came back has two. Terms may overlap, and records about different terms never contradict each other unless those are merged. That includes two that were stored before a second had to be called separate.
- A term includes its first and last days. Someone who left a board on the day of an award overlaps with it.
- "Was serving by spring" means in office on at least one day of that spring, so it contradicts a source that has them leave the year before. If a source only says that they had joined by then, enter it as `started_by`.
- Seasons are those of the northern hemisphere. Each may begin and end as the weather's season does, as the sun's does, or anywhere between.
- Serving throughout a season establishes only the days in both the weather's season and the sun's, such as 21 March to 31 May, also at an end of a range.
- `serving_throughout` with `undated` is accepted, and sets no bound.
- A range never begins after its last possible day, or ends before its first. So serving throughout "spring 2019..2019-03-10" establishes just 10 March.
- A term with no known end isn't assumed to go on. Today's date limits nothing, and a source may name any year from 0001 to 9998.
- A range is refused if its second end both begins and ends before its first does, as in "summer 2019..spring 2019". One that's already stored stands for all of both ends. One end may be inside the other, so "2019-06..2019" is June to December.
- A stored record whose period could be of fiscal years, such as "2011-12" or "2010-11..2011-12", means the months, and can still be reviewed.
- A record can't date one event by another, as in "left before the award".
- A contradiction about any of a person's terms at the agency or the company blocks the finding, even if both versions would give the same answer.
- An editor may accept a record that they entered. The record shows who did each.
- An editor may accept a record that contradicts another. Retracting either lifts the block.
- Only a pending record can be accepted or rejected, and only an accepted one retracted. Anything else gets 409. To bring a record back, enter it again.
- Entities, terms and awards can't be changed or deleted. To drop a mistaken term or award from findings, retract its records. To join a copy to its original, merge it.
- Two entities of one kind can't have the same name, ignoring case, invisible characters such as a soft hyphen, and the kind and number of spaces between words. A search ignores the same. Tell namesakes apart in the name, as in "Ada Vale (born 1961)".
- The control characters U+0001 to U+001F and U+007F to U+009F are invisible, except U+0009 to U+000D and U+0085, which are spaces. U+2800 is a space too. Text with U+0000 is refused.
- In comparing and searching names, each of these groups is one character: the apostrophes U+0027, U+2018, U+2019 and U+02BC; the quotation marks U+0022, U+201C and U+201D; and the hyphens and dashes U+002D, U+2010 to U+2015 and U+2212. Other punctuation counts.
- An i may have its separate dot (U+0307) before or after its other accents (U+0300 to U+036F), and the dot never counts. On any other letter it does.
- Two entities that were stored before their names counted as the same both stay, and a search finds both. Their terms aren't weighed together until an editor merges them.
- A name, a title, a source, a quote or a reason can't be only spaces and invisible characters. One that's already stored stays readable.
- At most 200 records can be accepted at once about one award, or about one person's terms at one organization, counting across merges. Accepting another gets 409, and so does a merge that would pass that.
- An account's name has up to 100 characters, another name or a title 200, and a source, a quote or a reason 2,000. A page has up to 50 findings, or 100 of anything else.
- Only alike things are merged: entities of one kind, terms that share a person and an organization, or awards that share an agency and a company, counting standing merges. An undo is refused if it would leave another merge joining things that aren't alike.
- A duplicate's id means the kept one everywhere but in a new merge, which refuses it. Records and merges show the ids that they were entered with.
- Whatever is entered during a merge belongs to the id that its request named, and goes with that id after an undo.
- A record counts as entered during a merge if its `entered_at` is no earlier than the merge's `merged_at`. That includes one that came in while the merge was being made.
- Entering or reviewing a record waits for an undo that's under way, which takes seconds for a large agency.
- A pair in `same_terms` may be two terms from the same side, where the other side has a term there too. Anywhere else it gets 400.
- The first thing wrong with a merge decides its refusal: `same_terms` with another kind, its own ids, each pair of `same_terms` in order, terms that would remain together, and then the limit.
- If several terms would remain in more than one place, the refusal has the ten lowest ids of them all.
- A merge shows `same_terms` as it was sent, even if that's empty. It never shows `separate`, which has no effect on a merge of terms or awards.
