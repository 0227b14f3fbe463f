# Notes

## Open questions
None.

## Rules that must always hold
1. An overlap is called certain only if it holds for every date that the accepted sources allow, and ruled out only if it holds for none.
2. A bare year is never treated as January first. It stands for any of its days, and so does a month or a season. Serving throughout a year or a month means on every one of its days.
3. If the sources contradict each other, we get no conclusion, and we're told which records disagree.
4. A finding lists exactly the records that it used, which are all the accepted records about its award and its terms.
5. Only evidence that an editor has accepted, and hasn't retracted, counts.
6. A possible overlap names the dates that could change the answer, and no others.
7. Nobody can reword or delete a record once it's entered.
8. A person never gets a second term at an organization unless the request says that it's separate, even when requests come at once. That counts across merges, and covers a merge that brings terms together.
9. Only an admin can add an account or replace a token, and the list of accounts reveals no token or hash.
10. While merges stand, verdicts, dates and the records used are just what they'd be had everything been entered under the kept ids, even when requests come at once.
11. Undoing a merge leaves every finding as if that merge had never been made.
12. Only an editor or an admin can merge or undo. Neither changes any record, a refused request changes nothing, and a merge is never reworded or deleted.
13. One statement by a source is one record. A finding cites it once, and retracting it takes back all that it established.
14. An undo names every record that it should have an editor recheck, and changes none.
15. Names that differ only in case or invisible characters are one name, and each is shown as it was entered.

## Other rules
These are the ones that neither SPEC.md nor README.md gives.

### Access
- Once a token is replaced, a request that it was still sending gets 401. One whose transaction had already begun may finish.

### Records and findings
- An editor may accept a record that they entered, or one that contradicts another. A review that doesn't fit the record's status gets 409.
- A record can't date one event by another, as in "left before the award".
- A term with no known end isn't assumed to go on. Today's date limits nothing, and a source may name any year from 0001 to 9998.
- A range is backward, and refused, if its second end both begins and ends before its first does, as in "summer 2019..spring 2019". One end may be inside the other, so "2019-06..2019" is June to December.
- A range never begins after its last possible day, or ends before its first. So serving throughout "spring 2019..2019-03-10" establishes just 10 March.
- Terms may overlap. Records about two terms contradict each other only while those are merged, even if neither was called separate.
- A contradiction about any of a person's terms at the agency or the company blocks the finding, even if both versions would give the same answer.

### Names and other text
- Invisible characters include the soft hyphen, and the controls U+0001 to U+001F and U+007F to U+009F. But U+0009 to U+000D, U+0085 and U+2800 are spaces. In a name, any run of spaces between words counts as one.
- In comparing and searching names, each of these groups is one character: the apostrophes U+0027, U+2018, U+2019 and U+02BC; the quotation marks U+0022, U+201C and U+201D; and the hyphens and dashes U+002D, U+2010 to U+2015 and U+2212. Other punctuation counts.
- An i may have its separate dot (U+0307) before or after its other accents (U+0300 to U+036F), and the dot never counts. On any other letter it does.
- A name, a title, a source, a quote or a reason is refused if it has U+0000, or only spaces and invisible characters.
- An account's name has up to 100 characters, another name or a title 200, and a source, a quote or a reason 2,000. A page has up to 50 findings, or 100 of anything else.

### Merges
- A pair in `same_terms` may be two terms from the same side, where the other side has a term there too. Anywhere else it gets 400.
- The first thing wrong with a merge decides its refusal: `same_terms` with another kind, its own ids, each pair of `same_terms` in order, terms that would remain together, and then the limit. If terms would remain in several places, it names the ten lowest ids of them all.
- A merge shows `same_terms` as it was sent, even if that's empty. It never shows `separate`, which has no effect on a merge of terms or awards.
- A record counts as entered during a merge if its `entered_at` is no earlier than the merge's `merged_at`. That includes one that came in while the merge was being made.
- Entering or reviewing a record waits for an undo that's under way, which takes seconds for a large agency.

### What an earlier release stored
- Text or a period that would now be refused stays readable, and its record can still be reviewed. A backward range stands for all of both its ends. A period that could be of fiscal years means the months.
- Two entities whose names now count as the same both stay, and a search finds both. Their terms aren't weighed together until an editor merges them.
