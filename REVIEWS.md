# Reviews

## 2027-01-08, at f032725
I found two small bugs, both in which names count as the same. I found no wrong verdict or date, no lost data, and no way past a role.

### What I tried
All of it was on the running server, with Postgres.
- The ticket's seven cases, and about 70 odd periods: leap days, years 0001 and 9998, seasons at either end of a range, and malformed words.
- 7,800 drawn steps of entering, retracting, merging and undoing, with years, months, seasons and `serving_throughout`. After each, every verdict and its `record_ids` agreed with a brute-force model of my own. About 350 of the 10,800 comparisons were `certain`.
- A stranger and each role, odd names and ids, a repeated idempotency key, and a kill during writes. After the restart and the retries, each of 688 records was there once.
- Ten callers for 40 seconds, two of them merging and undoing agencies of 4,000 awards. No request failed, though one merge and its undo took 11 s.
- 100,000 awards and 4,000 people. A page of findings took under 0.5 s, but for one of 6.4 s, filtered by an agency whose 16,000 awards had just been merged.
- Rewording, deleting and truncating by plain SQL, which the database refused.

I didn't try upgrading an older release's database.

### Bugs
**1. A Turkish name in capitals is taken for another person, which hides an overlap.**
- Input: `POST /entities` with the person `Ayşe Yılmaz`, and then with `AYŞE YILMAZ`, as a register would print it. `Ali Demir` and `ALİ DEMİR` do the same.
- Right answer: 409 `name_taken` for the second. NOTES.md says that names are compared and searched ignoring case, and gives no exception.
- What it did: both got 201, and a search for `Yılmaz` found only the first. I gave one the appointment and the other the directorship, each `serving_throughout` 2019, with an award on 2019-09-12. `GET /findings?award_id=…` was empty. Once the two are merged, it's `certain`.

**2. Control characters, which can't be seen, count as part of a name.**
- Input: the person `Cy Moreland`, and then `"Cy More\u0002land"`, as pasted text may have it. Also `"Ada Vale\u007f"` after `Ada Vale`, the name `"\u0001"`, and a record whose `source` is `"\u0002"`.
- Right answer: the copies are refused, and the last two get 400. NOTES.md says that names are compared ignoring invisible characters, and that a name or a source can't be only those.
- What it did: each got 201. A search for `Moreland` found only the first, and with the terms split as above there was no finding. The name `"\u2800"`, a Braille blank, got 201 too.

### For the owner to decide
README.md or NOTES.md names each of these, so I don't count them as bugs. I tried each, and each could hurt a user.
1. **A range of fiscal years is read as two months, with no warning.** `2005-06` alone gets 400, but `serving_throughout` `2005-06..2006-07` is taken as June 2005 to July 2006. So an award on 2005-06-15 is `certain`, before a July fiscal year had begun. `ended_in` `2010-11..2011-12` makes one on 2012-03-01 `ruled_out`. Annual reports, which the new record is for, write their years this way. Should it be refused when both ends could be fiscal years, and differ?
2. **`ruled_out` doesn't mention a term that's waiting for review.** With one directorship `ended_in` 2017, and a second whose `serving_throughout` 2019 is pending, an award in 2019 is `ruled_out`. Should the finding say that there's more to review?
3. **Any reporter can hide a contradiction by `"separate": true`.** `serving_throughout` 2019 on a term, and `ended_in` 2017 on a copy of it, give `certain` once both are accepted. Should an editor have to confirm a separate term?
4. **A year in the future counts as service.** `serving_throughout` `2018..2091`, a slip for 2019, makes an award in 2030 `certain`. Should a record that says someone has served on a future day be refused?
5. **"Serving by" can block sources that agree.** `serving_by` spring 2019 and `ended_in` 2018 give `blocked`, though the table in README.md has every other `_by` mean "or earlier". Should it keep that name?
6. **A name's case can't be corrected.** After `bo lund`, `Bo Lund` gets 409, so findings show the first.
7. **One record that's added by plain SQL can break a list.** With the period `circa 2019`, `GET /records?status=pending` gets 500, and the record can't be deleted. Should the database check `period`?

On the two open questions in NOTES.md, the program does what they say. `serving_throughout` spring 2019 leaves an award on 10 March `possible`, and with `undated` it sets no bound. Both err toward `possible`, so I'd keep them.

## 2027-01-08, a second review, at 3f7b315
I found one more bug: on a large database, one agency's findings can become impossible to list. I found no wrong verdict and no lost data. The code hasn't changed since the review above, so its two bugs are still open.

### What I tried
I looked where that review didn't, on the built server with Postgres 15 and its default autovacuum.
- Upgrading databases that five older releases had filled (d64c5f4, da83676, 1987dfa, e580284 and 9a4172b), from each directly, and through all in turn. Lists, tokens and idempotency keys survived, and the old people could be merged and unmerged. Findings were the same, except in databases with backward ranges, whose meaning NOTES.md changes. One contrived name, `"\u1f80\u00ad\u0301 x"`, could be entered again afterward, which I don't count.
- Two servers on one database, with eight callers entering, merging and undoing for 50 s, while the database's connections were cut every 3 s. After retries, each of 1,150 records and 1,555 merges was there once, and nobody had a second term. All 1,296 findings had the right `record_ids`, in pages of 1, 7 and 50.
- Merging and undoing an agency of 10,000 awards while more were being entered for it. No request failed, and none took over 8 s.
- Odd cursors, filters and JSON, an editor's idempotency key sent by a reporter, ranges with one end inside the other, ligatures and decomposed accents, and names such as `NULL` and `{x}` in `also_known_as`.
- Paging through findings on about ten shapes of data, and importing 20,000 awards through the API. Just after that import, a page took up to 3 s, and soon 0.15 s again.

### Bugs
**1. After a large agency's name is corrected, listing its findings gets 504, and goes on doing so.**
- Input: 12 agencies, 10,000 companies, 20,000 people with one appointment each, 20,000 directorships and 200,000 awards, spread evenly at random. Each term and award has one accepted record. I loaded those by SQL, and ran `vacuum analyze`. One agency had 16,626 awards and 1,671 appointments. Correct its name as README.md says, by entering a new agency and merging the old one into it. Then ask for `GET /findings?agency_id=…`.
- Right answer: the same 50 findings as before, which took 0.24 s. Only a name has changed.
- What it did: 504 after 30 s, by either id, and with `limit=1` too. It did the same four minutes later, after a restart, while another agency's page took 0.23 s. Once I ran `analyze award, term` by hand, it took 0.17 s.
- With half as many people and awards, the first page took 11 s where it had taken 0.2 s. With 30,000 awards in all, it took 1.2 s.
- It doesn't need a merge. A new agency of the same size, added to that database by SQL, also got 504 two minutes later. The 6.4 s page in the review above may be this too.

### For the owner to decide
I don't count these as bugs, since README.md or NOTES.md names the first three, and rules nothing out about the last. I tried each, and each could hurt a user.
1. **Undoing a mistaken merge can leave someone `certain` on another person's evidence.** Merge A. Vale into Ada Vale, whose finding is `possible`. A reporter who enters A. Vale's directorship, by his id, gets `term_exists` with the id of Ada's term, and so enters his `serving_throughout` 2019 there. Once that's accepted and the merge is undone, Ada stays `certain`, and neither the undo nor the finding gives a hint. A search for him during the merge gives only her id, too. Should an undo list what was entered while its merge stood?
2. **A full stop splits a company.** `Brightwater Ltd` and `Brightwater Ltd.` both get 201. With the directorship at one and the award to the other, there's no finding. `A. Vale` and `A.Vale`, `O'Hara` and `O´Hara`, and `Νίκος Παπάς` and `ΝΙΚΟΣ ΠΑΠΑΣ` are also two each. Should a new name that's this near to another get a warning?
3. **An older release starts on today's database, and ignores its merges.** A finding that's `blocked` across a merge was `certain` from e580284. Only README.md warns against going back. Should that release be kept from starting?
4. **A misspelled filter is ignored.** `GET /findings?person=2` gets 200 with everyone's findings, and so does `organization_id`, which `/terms` does take. A misspelled field in a body gets 400. Should a filter too?
