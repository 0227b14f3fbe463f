# Overlapping Offices, Uncertain Dates

This is an HTTP service that tells a newsroom whether an official sat on a company's board when their agency awarded it a contract, even if the sources only give a year, a month or a passing mention. It keeps its data in Postgres.

Reporters enter records with their sources, and editors accept them. The service narrows each term's start and end, labels each overlap as certain, possible or ruled out, and names the dates that need confirming.

## An example
You need `stet`, Postgres 14 or later, and curl 7.82 or later. Run these commands in bash, from this folder. The first ones start the server on a new, empty database, and wait until it answers. If it doesn't, server.log says why.

    stet build
    export ADMIN_TOKEN=$(openssl rand -hex 16)
    unset DATABASE_URL
    DATA=$(mktemp -d) kit/bin/with-database tmp/main > server.log 2>&1 &
    curl -sw '\n' --retry 60 --retry-delay 1 --retry-connrefused 127.0.0.1:8080/healthz
    # ok

Was Ada Vale on Brightwater's board when her agency gave it a contract? The admin can do everything, so this uses only that token.

    api() { curl -sw '\n' "127.0.0.1:8080$1" -H "Authorization: Bearer $ADMIN_TOKEN" "${@:2}"; }
    api /entities --json '{"kind":"person","name":"Ada Vale"}'
    api /entities --json '{"kind":"agency","name":"Harbor Authority"}'
    api /entities --json '{"kind":"company","name":"Brightwater Dredging"}'
    api /terms --json '{"kind":"appointment","person_id":1,"organization_id":2,"title":"Commissioner"}'
    api /terms --json '{"kind":"directorship","person_id":1,"organization_id":3,"title":"Director"}'
    api /awards --json '{"agency_id":2,"company_id":3,"title":"Channel dredging"}'
    api /records --json '{"term_id":1,"says":"started_in","period":"2015","source":"Gazette 12"}'
    api /records --json '{"term_id":1,"says":"ended_in","period":"2022-06","source":"Gazette 97"}'
    api /records --json '{"term_id":2,"says":"started_in","period":"2019","source":"Company register"}'
    api /records --json '{"term_id":2,"says":"serving_in","period":"2021","source":"Annual report"}'
    api /records --json '{"award_id":1,"says":"awarded_in","period":"2019-09-12","source":"Tender notice"}'
    for id in 1 2 3 4 5; do api /records/$id/accept -X POST; done
    api /awards/1/findings/1
    # {"verdict":"possible","to_confirm":[{"event":"start","term_id":2,"earliest":"2019-01-01","latest":"2019-12-31"}],"record_ids":[1,2,3,4,5],…

    api /records --json '{"term_id":2,"says":"serving_by","period":"spring 2019","source":"Port Herald"}'
    api /records/6/accept -X POST
    api /awards/1/findings/1
    # {"verdict":"certain","to_confirm":[],"record_ids":[1,2,3,4,5,6],…

The company register also has an "A. Vale", who left that board in 2017. An editor takes that for the same person and the same spell, and merges both. The sources then disagree, until the merge is undone.

    api /entities --json '{"kind":"person","name":"A. Vale"}'
    api /terms --json '{"kind":"directorship","person_id":4,"organization_id":3,"title":"Director"}'
    api /records --json '{"term_id":3,"says":"ended_in","period":"2017","source":"Company register"}'
    api /records/7/accept -X POST
    api /merges --json '{"kind":"entity","duplicate_id":4,"into_id":1,"reason":"Same address","same_terms":[{"duplicate_id":3,"into_id":2}]}'
    api /awards/1/findings/1
    # {"verdict":"blocked",…"conflicting_record_ids":[3,4,6,7],…"also_known_as":["A. Vale"]},…"merge_ids":[1],…

    api /merges/1/undo --json '{"reason":"A. Vale is her brother"}'
    # {…"status":"undone",…"records_to_recheck":[]}
    api /awards/1/findings/1
    # {"verdict":"certain",…

When you're done, stop the server.

    kill $!

## Running it for a newsroom
The example's database is only for trying things out. For real work, create an empty one on your own Postgres, with the encoding UTF8, as in `createdb -E UTF8 -T template0 offices`. Then build the server with `stet build`, and run `tmp/main` with these variables.

| Variable | What it holds |
|-|-|
| DATABASE_URL | The database's URL, such as `postgres://user:password@localhost/offices` |
| ADMIN_TOKEN | The first admin's token. The server won't start unless it has at least 16 bytes |
| HOST, PORT | Where to listen, if that isn't 127.0.0.1:8080 |

The admin adds each colleague with `POST /accounts`, and gets their token from `POST /accounts/:id/token`.

The server migrates its database when it starts. Stop an older release first, since that would go on storing names by its own rules. Don't go back to one, since it would misread the stored names, and may ignore merges, fail on `serving_throughout`, or undo a merge without naming its records to recheck.

## From records to verdicts
- An **entity** is a person, an agency or a company.
- A **term** is a person's unbroken spell at an agency (an appointment) or on a company's board (a directorship). It includes its first and last days. Someone who left and came back has two.
- An **award** is a contract that an agency gave a company on one day.
- A **record** is one thing that one source says about the dates of a term or an award. Those have no dates but what their records give them.
- A **finding** says whether a person held both seats on the day of an award.

A new record is pending until an editor accepts or rejects it, and only accepted records count. Nobody can reword or delete one. If an accepted record is wrong, an editor retracts it, and you enter it again. Entities, terms and awards can't be changed or deleted either, so to drop a mistaken term or award from findings, retract its records.

At most 200 records can be accepted at once about one award, or about one person's terms at one organization, counting across merges. Accepting another gets 409 `too_many_records`.

### What a record says
A record's `says` is what the source tells you about the term or the award.

| `says` | Means that it |
|-|-|
| `started_in`, `ended_in`, `awarded_in` | Happened on some day of the period |
| `started_by`, `ended_by`, `awarded_by` | Happened in the period or earlier. Enter "before 2019" as by 2018 |
| `started_no_earlier_than`, `ended_no_earlier_than`, `awarded_no_earlier_than` | Happened in the period or later |
| `serving_in`, `serving_by` | Was held on at least one day of the period. If a source only says that they had joined by then, use `started_by` |
| `serving_throughout` | Was held for the whole of the period. It may have begun any time earlier, and ended any time later |

### Periods
A record's `period` is when the source says that it was. Enter it no more exactly than the source does, since a bare year stands for any of its days, and never just January first.

| `period` | Could be any day of |
|-|-|
| `2019`, `2019-03`, `2019-03-14` | That year, month or day |
| `spring 2019`, `summer 2019` | 1 March to 22 June, and 1 June to 24 September |
| `autumn 2019` or `fall 2019`, `winter 2019/2020` | 1 September to 23 December, and 1 December to 21 March |
| `2018-07..2019-06` | The range from the first day of one to the last of the other, with the earlier one first. Use it for a quarter, a fiscal year or a southern season |
| `undated` | Any time, as for "a former director" |

A year and a month that could also be a fiscal year, such as `2011-12` or `1905-06`, gets 400. Write `2011-12..2011-12` for the month, or the fiscal year's own months, as in `2011-07..2012-06`. So does a range whose ends differ and could both be fiscal years, such as `2005-06..2006-07`. Write exact days for the months, as in `2005-06-01..2006-07-31`, or the fiscal years' own months, as in `2005-07..2007-06`.

**In any other range, such an end is a month.** So `2005-06..2008` begins in June 2005, and `2011-12..2011-12` is December, even if the source meant a fiscal year.

### Serving in, or serving throughout
Choose `serving_throughout` only if the source says that they served for all of the period, as in an annual report's "served throughout the year". If it only places them there, as in "a director in 2019" or "served during the year", choose `serving_in`. With `2019`, the first has them on the board for an award in September, and the second leaves that to confirm.

- A range means all of it, so don't widen one because you're unsure of the dates. For a fiscal year, give its own months, as in `2018-07..2019-06`.
- A source may mean the weather's season or the sun's, so only the days in both count. Those are 21 March to 31 May, 22 June to 31 August, 24 September to 30 November, and 23 December to the end of February. `spring 2019..summer 2019` is 21 March to 31 August.
- With `undated` it narrows nothing.

### Verdicts
A finding is about one award and one person, and weighs all of their terms at its agency and its company. A term or an award is left out while no record about it is accepted, so there's no finding until the award, an appointment and a directorship each have one.

| `verdict` | They held both seats on the day of the award |
|-|-|
| `certain` | For all the dates that the accepted sources allow |
| `possible` | For some of them. `to_confirm` has the dates that could change the answer |
| `ruled_out` | For none of them |
| `blocked` | No dates fit the sources. `conflicting_record_ids` has those that disagree |

A verdict is about the terms that have been entered, so `ruled_out` doesn't say that there was no other term. A finding's `record_ids` lists exactly the records that it used.

## The API
Every route but `GET /healthz` needs a bearer token. The whole desk shares its research, so anyone with a token can read all of it. An `editor` can do all that a `reporter` can, and an `admin` all that an editor can. A list is `{"items": […], "next": …}`, and takes `limit`, and `after` with the last page's `next`. To retry a write safely, send an `idempotency-key` header.

| Route | Who | Takes |
|-|-|-|
| `POST /accounts` | admin | `name`, `role` |
| `POST /accounts/:id/token` | admin | Nothing. The account's last token stops working, even on a retry, which gets another. Account 1 gets 409, since its token is ADMIN_TOKEN |
| `POST /entities` | reporter | `kind` (`person`, `agency` or `company`), `name` |
| `POST /terms` | reporter | `kind` (`appointment` or `directorship`), `person_id`, `organization_id`, `title`, and optionally `separate` |
| `POST /awards` | reporter | `agency_id`, `company_id`, `title` |
| `POST /records` | reporter | `term_id` or `award_id`, `says`, `period`, `source`, and optionally `quote` |
| `POST /records/:id/accept` | editor | Nothing |
| `POST /records/:id/reject`, `…/retract` | editor | `reason` |
| `POST /merges` | editor | `kind` (`entity`, `term` or `award`), `duplicate_id`, `into_id`, `reason`, and optionally `same_terms` and `separate` |
| `POST /merges/:id/undo` | editor | `reason` |
| `GET /merges` | reporter | Nothing. It has every merge, `standing` or `undone`, by id |
| `GET /accounts` | reporter | Nothing. It has each account's `id`, `name` and `role`, by id |
| `GET /entities` | reporter | Filters: `kind`, and part of a `name` |
| `GET /terms` | reporter | Filters: `person_id`, `organization_id` |
| `GET /awards` | reporter | Filters: `agency_id`, `company_id` |
| `GET /records` | reporter | Filters: `status` (`pending`, `accepted`, `rejected` or `retracted`), `term_id`, `award_id` |
| `GET /terms/:id`, `/awards/:id`, `/records/:id` | reporter | Nothing. A term or an award has its narrowed dates, with null for a bound that isn't known |
| `GET /findings` | reporter | Filters: `award_id`, `person_id`, `agency_id`, `company_id`, `verdict`. With `verdict` a page may be empty and still have a `next` |
| `GET /awards/:award_id/findings/:person_id` | reporter | Nothing. It has the finding, and its `records` in full |

**A misspelled filter is ignored.** So `GET /findings?person=2` gets 200 with everyone's findings, since the filter is `person_id`.

## Keeping one entry for each thing
If a person, a term or an award is entered twice, its evidence is split, which can hide an overlap or a contradiction. So the service refuses the copies that it can recognize, and an editor can merge the rest.

### Names
A name that's already entered for that kind gets 409 `name_taken`, whatever its case, spaces, invisible or control characters, or style of quotes. A search ignores the same. The letters i, I, ı and İ are all one, also where the dot is a separate mark (U+0307), so `AYŞE YILMAZ` is `Ayşe Yılmaz`. Tell namesakes apart in the name, as in `Ada Vale (born 1961)`.

**Other accents count, even where capitals drop them,** as Greek ones do. So `ΝΙΚΟΣ ΠΑΠΑΣ` can be entered beside `Νίκος Παπάς`, and a search for one misses the other. Search for both spellings first, and merge any that's entered twice.

One kind of old name escapes the check. If an earlier release stored a name with a Greek iota subscript, then an invisible character, then a separate accent, that name can be entered once more. Merge the two if it is.

### A second term
If the person already has a term at that organization, whatever its title, `POST /terms` gets 409 `term_exists` with the ids of those terms, or of the first ten. If it's the same spell, enter your records about the term that's there. If it's a different one, send `"separate": true`. **Terms that are entered as separate are never checked against each other,** so a copy that's entered that way can hide a contradiction until it's merged.

### Merging
An editor can merge two entities of one kind, two terms of one person at one organization, or two awards from one agency to one company. Anything else gets 400. One that's already a duplicate gets 409 `already_merged`, but a kept one can be merged into a third, and takes its duplicates along. A merge that would pass the limit of 200 accepted records gets 409 `too_many_records`.

While a merge stands, the duplicate's id means the kept one in every other route, and lists leave it out. Records and merges still show the ids that they were entered with. Merged entities share their terms and awards, and merged terms or awards share their records. A kept entity has its duplicates' names in `also_known_as`, and a finding has the merges that it rests on in `merge_ids`. Each is left out if it's empty.

Merging entities can bring terms from both sides together, as one person's at one organization. List those that are one spell in `same_terms`, as up to 100 of `{"duplicate_id", "into_id"}`, which are merged in order. If several would remain, the merge gets 409 `term_exists` with up to ten of their ids, unless it says `"separate": true`.

An undo takes back a merge and its `same_terms`. Whatever was entered meanwhile goes with the id that its request named. If another merge would be left joining terms or awards that aren't alike, the undo gets 409 `merge_in_use`, so undo the one that it names first.

**After an undo, read each of its `records_to_recheck`.** While the merge stood, a reporter may have entered one side's evidence about the other's term or award. The undo moves and retracts nothing, so that can leave the wrong person `certain`. Check each record's source against what it's now about. If it belongs elsewhere, retract it, or reject it if it's pending, and enter it again about the right term or award, adding that if need be.

The list has the ids, ascending, of the records that were entered while the merge stood, were pending or accepted at the undo, and are about what it joined. That's the kept term or award, or any term or award of the kept entity, counting all the merges that stood just before the undo. It's in the undo's reply, even if it's empty, and stays the same in `GET /merges`. A standing merge doesn't show it, and nor does one that an earlier release undid.

**To correct a name,** enter the right one, and merge the wrong one into it. The wrong one stays in `also_known_as`. This won't mend only a name's case, spaces or style of quotes, since the right one then counts as taken.

## What's proved, and what's tested
`stet prove` checks the proofs, and `stet test --scripts` runs the tests. NOTES.md has the rules that must always hold, and the finer ones that this page leaves out. AGENTS.md says how to change the program.

### Proved
The proofs cover the reasoning, from a record's words to the values in a reply. Fetching the right records and writing the JSON are only tested. The proofs say that an answer is right, and not that a request can't fail.

**The days that a period could mean**
- A bare year from 0001 to 9998 is accepted, and means 1 January to 31 December. A new record's range that ends in a bare year runs to that 31 December.
- A range whose second end begins no earlier than its first runs from the first day of one to the last day of the other. It's accepted unless it could be of fiscal years. Which ranges those are is only tested.
- Every range includes the whole of at least one of its two ends.
- A period keeps the words that it was entered in.

**The days that `serving_throughout` establishes**
- With a bare year, the term was held on every day from 1 January to 31 December. With `undated`, it narrows nothing.
- It never establishes a day outside its period, or limits how early the term began or how late it ended.

The exact days of a month, a day or a season are only tested. So are the days that `serving_throughout` establishes for those, or for any range, even one of bare years. The rules below take each record's days as given. They take each kind of record to mean what `Statement.of` and `Statement.is_true_of` in src/narrowing.stet say.

**Findings and dates**
- Each verdict is given exactly when the table under "Verdicts" says.
- A possible finding always has a date to confirm, and no other finding has one.
- Knowing the dates to confirm would settle the overlap, and each of them alone can change the answer. Each shows just the days that the records about its term or award allow.
- A blocked finding always names records that disagree, and no other finding does.
- A finding, a term or an award names as conflicting exactly the records that contradict another about the same term or award.
- A finding's `record_ids` has every record that its verdict was worked out from, and no other.
- A term's start and end, and an award's date, show exactly the days that its records allow. They're left out just when those records contradict each other.
- Each earliest or latest day that's known names the records that would each set it alone, and there's always at least one.

**Merging entities**

Terms meet when a merge makes them one person's at one organization. What's proved is the decision to allow or refuse the merge. Finding the terms that meet, counting their records and carrying out the merge are only tested.
- A merge is refused if it would leave two terms where they meet, unless it says that they're separate.
- It's refused unless each pair in `same_terms` is two terms that meet, neither of which is by then a duplicate.
- It's refused if the terms that meet in any one place have over 200 accepted records. Otherwise it never gets `too_many_records`.
- Within that limit, terms that meet never stop a merge that says they're separate and has no `same_terms`. That other good merges go through is only tested.

### Checked at run time
The database checks these on every write, whoever makes it, and tests try to break each.
- A new record is pending. It can only go on to be accepted or rejected, and from accepted to retracted. Each review has its time, and the account of an editor or an admin.
- A record is never reworded or deleted, and a retraction keeps who accepted it and when.
- Entities, terms and awards are never deleted, and what was entered of them never changes. A term or an award is entered with the right kinds of entity, and belongs to the kept entities that those ids now mean.
- Another term is added for a person at an organization only if it's marked as separate, counting across merged entities.
- A merge is never reworded or deleted, and is undone at most once. Its `records_to_recheck` never changes after that. Each merge and undo has its time, its reason, and the account of an editor or an admin.
- Nothing is a duplicate unless a standing merge says so, and it means the same as what it was merged into.
- A record's `says` begins with `awarded` just when it's about an award. The proof about blocked findings relies on that, so the server checks it again as it reads them.
- No token is stored for account 1.

Only the server checks the rest of `says`, and `period`. So enter records through the API: one that's added by plain SQL with other words makes each page that has it fail with 500, and can't be deleted. Merge through the API too, since only the server checks that a merge is allowed, and puts it into effect.

### Only tested
Tests check each of these, but nothing proves them.
- The days of a month, a day or a season, the rest of a range whose second end begins first, and which words are refused, such as a backward range or a month or a range that could be of fiscal years.
- Which days `serving_throughout` establishes for a month, a day, a season or a range.
- Everything between the database and the reasoning: who has a finding, that it gets all the accepted records about its award and terms and no others, and the JSON of the reply, with its lists in order and without repeats. The server is compared with a slow model (src/model.tests) after drawn entries, acceptances, rejections and retractions among several people, agencies and companies. The model's sources name only five days, so years and seasons go through the routes in fixed stories alone.
- That findings under merges are as if everything had been entered under the kept ids, and that an undo leaves them as if its merge had never been made. The server is compared with the same model after drawn merges and undos, which also covers their refusals, `merge_ids`, `also_known_as` and `records_to_recheck`.
- Paging and filters.
- Which names count as the same, and which text is refused as blank or too long.
- That a term is marked as separate only when its request says so, and which terms a refusal names.
- That the list of accounts has no token or hash.
- Roles, retries, records, reviews, merges and undos that race, and a token that's replaced during a request.
- That the server won't start, or create a table, without an ADMIN_TOKEN of at least 16 bytes.
- Upgrading a database that has pasted or Turkish names, twins to merge, standing and undone merges, a doubled term, fiscal years, a backward range or a token for account 1.
- The limit of 200 accepted records, and the largest findings and merges, on the built server.
- That findings are listed within 2 s on a desk of 200,000 awards, straight after a merge, an undo or an import, with no upkeep of the database. That script needs `psql`.
