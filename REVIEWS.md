# Reviews

## 2027-01-08, at f032725
I found two small bugs, both in which names count as the same. I found no wrong verdict or date, no lost data, and no way past a role.

### What I tried
All of it was on the running server, with Postgres.
- The ticket's seven cases, and about 70 odd periods: leap days, years 0001 and 9998, seasons at either end of a range, and malformed words.
- 7,800 drawn steps of entering, retracting, merging and undoing, with years, months, seasons and `serving_throughout`. After each, every verdict and its `record_ids` agreed with a brute-force model of my own. About 350 of the 10,800 comparisons were `certain`.
- A stranger and each role, odd names and ids, a repeated idempotency key, and a kill during writes. After the restart and the retries, each of 688 records was there once.
- Ten callers for 40 seconds, two of them merging and undoing agencies of 4,000 awards. No request failed, though one merge and its undo took 11 s.
- 100,000 awards and 4,000 people. A page of findings took under 0.5 s, but for one of 6.4 s, filtered by an agency whose 16,000 awards had just been merged.
- Rewording, deleting and truncating by plain SQL, which the database refused.

I didn't try upgrading an older release's database.

### Bugs
**1. A Turkish name in capitals is taken for another person, which hides an overlap.**
- Input: `POST /entities` with the person `Ayşe Yılmaz`, and then with `AYŞE YILMAZ`, as a register would print it. `Ali Demir` and `ALİ DEMİR` do the same.
- Right answer: 409 `name_taken` for the second. NOTES.md says that names are compared and searched ignoring case, and gives no exception.
- What it did: both got 201, and a search for `Yılmaz` found only the first. I gave one the appointment and the other the directorship, each `serving_throughout` 2019, with an award on 2019-09-12. `GET /findings?award_id=…` was empty. Once the two are merged, it's `certain`.

**2. Control characters, which can't be seen, count as part of a name.**
- Input: the person `Cy Moreland`, and then `"Cy More\u0002land"`, as pasted text may have it. Also `"Ada Vale\u007f"` after `Ada Vale`, the name `"\u0001"`, and a record whose `source` is `"\u0002"`.
- Right answer: the copies are refused, and the last two get 400. NOTES.md says that names are compared ignoring invisible characters, and that a name or a source can't be only those.
- What it did: each got 201. A search for `Moreland` found only the first, and with the terms split as above there was no finding. The name `"\u2800"`, a Braille blank, got 201 too.

### For the owner to decide
README.md or NOTES.md names each of these, so I don't count them as bugs. I tried each, and each could hurt a user.
1. **A range of fiscal years is read as two months, with no warning.** `2005-06` alone gets 400, but `serving_throughout` `2005-06..2006-07` is taken as June 2005 to July 2006. So an award on 2005-06-15 is `certain`, before a July fiscal year had begun. `ended_in` `2010-11..2011-12` makes one on 2012-03-01 `ruled_out`. Annual reports, which the new record is for, write their years this way. Should it be refused when both ends could be fiscal years, and differ?
2. **`ruled_out` doesn't mention a term that's waiting for review.** With one directorship `ended_in` 2017, and a second whose `serving_throughout` 2019 is pending, an award in 2019 is `ruled_out`. Should the finding say that there's more to review?
3. **Any reporter can hide a contradiction by `"separate": true`.** `serving_throughout` 2019 on a term, and `ended_in` 2017 on a copy of it, give `certain` once both are accepted. Should an editor have to confirm a separate term?
4. **A year in the future counts as service.** `serving_throughout` `2018..2091`, a slip for 2019, makes an award in 2030 `certain`. Should a record that says someone has served on a future day be refused?
5. **"Serving by" can block sources that agree.** `serving_by` spring 2019 and `ended_in` 2018 give `blocked`, though the table in README.md has every other `_by` mean "or earlier". Should it keep that name?
6. **A name's case can't be corrected.** After `bo lund`, `Bo Lund` gets 409, so findings show the first.
7. **One record that's added by plain SQL can break a list.** With the period `circa 2019`, `GET /records?status=pending` gets 500, and the record can't be deleted. Should the database check `period`?

On the two open questions in NOTES.md, the program does what they say. `serving_throughout` spring 2019 leaves an award on 10 March `possible`, and with `undated` it sets no bound. Both err toward `possible`, so I'd keep them.
