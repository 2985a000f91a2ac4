# Reviews

## 2027-01-09, at 1184fc0

**No bug found.** All of this was tried on the built server:

- 2,700 random books, with 13,291 signed quarters, against a model written for this review. They had
  corrections, dropped years, shifted ages, premiums and extreme amounts. Estimates, options,
  carried decisions, `too_large` and shorter reports agreed with it, and every report added up. How
  a change is split among its causes was checked only by hand, on a dozen small books.
- Odd CSV, answers, names and values of `min_cents`. A report that the last release signed reads
  byte for byte the same without `min_cents`.
- Strangers and every role, wrong join codes, a repeated request after a demotion, 16 answers or
  signatures at once, two actuaries removing each other, and paging through 1,000 books.
- Kills while signing, which lost nothing. A second server on the same data, and one on a journal
  that was cut short, each refused to start. Data behind a link worked.
- The largest table, with every subject answered at full length. The slowest request was signing:
  1.5 s alone, and 2.6 s beside eight readers.

### For the owner to decide

These could mislead a user, but each could fairly be what you want. Tables have ` / ` between rows,
and results are in cents. The tail is answered with 1 unless another is given.

1. **A tail that comes true is reported as a surprise.** Sign `year,12,24 / 2024,1000,2000 /
   2025,1000` with a tail of 1.1. Then sign `year,12,24,36 / 2024,1000,2000,2200 / 2025,1000,2000`.
   Both years paid exactly as forecast, so `payments` of -120000 is the whole change. But the
   report also lists `experience` 22000 ("Payments differed from what the last factors expected"),
   `new_ratios` 22000, and the tail's `judgment` -44000. It expects none of a tail to be paid, and
   applies all of it again at the new age. That happens whenever a table with a tail gains an age,
   and neither README.md nor NOTES.md says so.
2. **A wild ratio isn't asked about if it's alone in its span,** as the last span's usually is. In
   `year,12,24,36 / 2023,1000,1500,1650 / 2024,1000,1500 / 2025,1000`, mistype 1650 as 16500. The
   estimate goes from 80000 to 3050000, and the quarter can be signed after one question, the
   tail's.
3. **Claims that start slowly can be forecast at nothing, with no warning.** `year,12,24 /
   2022,1000,1500 / 2023,0,9000 / 2024,0,9000 / 2025,0` is signed at 0 after only the tail's
   question. README.md gives this limit, but no reply does.
4. **A year's method outlasts the payments that it was chosen on.** In README.md's Liability book,
   choose the chain ladder for 2025 and sign. Next quarter, correct its 800 to 0. Its unpaid claims
   go from 160000 to 0, and nothing is asked, not even `nothing_paid`.
5. **Years and ages aren't checked against the quarter.** `year,12,24,36 / 2021,1000,1500,1650 /
   2022,1000 / 2025,1000 / 2052,1000` is signed as 2025Q4. 2023 and 2024 are missing, 2022 is
   treated as 12 months old, and 2052 has 65000 unpaid. NOTES.md's "a row for each year with no
   gaps" reads as if the missing years were refused, but only a gap within a row is.
6. **`payments` isn't all of the quarter's payments.** After `year,12,24 / 2024,1000,2000 /
   2025,1000`, load `year,12,24 / 2024,1000,2000 / 2025,1000,2000 / 2026,700`. 170000 was paid, and
   "Claims were paid" shows -100000, since a new year's payments are in no movement.
7. **A shorter report's running estimates don't follow from its lines.** README.md's Motor book,
   with `min_cents=40000`, lists 87544 (estimate 87544), 45004 (95029) and `small_movements` -37519
   (95029 again). That last line is under `min_cents`, and is the open question in NOTES.md.
8. **A draft's report, worksheet and table have no `version`.** An actuary who reads the report and
   then gets the version from `next` would sign any table that was loaded in between, if it raised
   no question. Getting the version first is safe, but README.md's example gets it last.
9. **Accounts.** `аnn`, with a Cyrillic first letter, can join beside `ann`, and a signature shows
   only a name. No route changes or resets a password, so a leaked one works for good, and a book
   whose only actuary forgets theirs can never be signed again.

Already settled by you, and seen to work as NOTES.md says: unpaid claims stop at zero, a ratio
that's worth 50 cents is asked about before a tail that's worth 449550, and when ages shift, a
surprise in payments shows under `new_ratios`.

## 2027-01-09, a second review, at 2f4931f

**No bug found.** This looked where the review above didn't, on the built server:

- How a change is split among its causes. Each of 1,500 random books had one kind of change, such as
  a correction, a dropped year, new premiums or shifted ages. No unrelated cause was listed, a
  choice that was made again left no movement, and a single new answer moved what its option said.
- Upgrades from four earlier releases, in turn and with releases skipped. All 555 signed quarters
  read byte for byte the same, and drafts kept their answers and could be signed.
- A file that couldn't grow, flipped bytes, missing files, and 35 copies of the data folder taken
  during writes. The server had every signed quarter, or refused to start. But see 17.
- Three analysts loading while four actuaries answered, signed and discarded. All 120 signatures
  had the estimate that the signer saw, after a kill too.
- Uploads that were cut off, reused idempotency keys, spreadsheets' other exports, stray and doubled
  JSON fields, odd join codes, and README.md's examples as they're written.
- The largest table, with random amounts, shifted ages and notes that grow sixfold in JSON. Reading
  and signing each took under a second, even for a report of 184 MB.

### For the owner to decide

These go on from the nine above, and are written the same way. M is `year,12,24,36 /
2023,1000,1500,1650 / 2024,1000,1500 / 2025,1000`, whose estimate is 80000.

10. **A table without its premium column ends every loss ratio, and nothing is asked.** Sign
    `year,premium,12,24,36 / 2023,2000,400,1000,1200 / 2024,2000,500,1250 / 2025,2500,0` with a loss
    ratio of 0.7 for 2025. Next quarter, load the same payments with no premiums. The estimate goes
    from 141667 to 25000, and it can be signed at once. The report lists the lost choice, but `next`
    shows no open question. A premium that's changed by a cent is asked about.
11. **The youngest year's only amount is never tested,** since it's in no ratio. Sign M, and then
    load it with 2025's 1000 mistyped as 100000. The estimate is 6515000, with no question at all.
12. **Zeros in cells that are still to come wipe out those years, and excluding them doesn't help.**
    Load M with its last rows as `2024,1000,1500,0 / 2025,1000,0,0`. Both falls are asked about, but
    with a swing of 0. Exclude them, and it's signed at 0, with 165000 paid and not 415000. The
    table removed that money, and not the exclusions, but no prompt suggests mending the table.
13. **README.md is wrong about shifted ages, for the oldest year.** It says that surprises then show
    under `new_ratios` and not `experience`, and so does the review above. Sign M, and then
    `year,15,27,39 / 2023,1125,1540,2650 / 2024,1125,1540 / 2025,1125`. `experience` is 100000, all
    of 2023's payments. NOTES.md allows that, since 39 isn't between the old ages, so only the
    sentence may need to change. That report's estimate after `payments` is also negative, -36500.
14. **A discard takes no `version`.** Discard a draft, load the quarter again and answer it, and
    then repeat the first `DELETE` with no idempotency key. The new draft and its answers are gone
    for good. An actuary who hasn't seen a colleague's work can discard it in the same way.
15. **Any member can put another in a book, unasked.** If they make them its actuary and leave, the
    other gets 409 on leaving, until they hand it to someone else. Books can share a name, and
    `GET /books` doesn't say who made one. Changing their role there also turns the repeat of a
    keyed write in any of their own books into 409 `already_done`.
16. **A removed actuary's answers still count.** One answers the tail with 3 and is removed. Another
    can then sign with no question open. The report does name who decided.
17. **A signature can be confirmed just after the data folder is swapped.** Move the folder while
    the server runs, put a copy in its place, and sign at once. That got 201, but was saved only in
    the moved folder, so it was gone after a restart. From 0.3 s on it got 503. README.md doesn't
    say to stop the server before restoring or moving its data.
18. **The book's loss ratio can be a useless option.** In `year,premium,12,24 / 2024,,1000,2000 /
    2025,5000,0`, 2025 is asked about as `nothing_paid`, but the loss ratio on offer is 0. So the
    question shows a swing of 0, though a loss ratio of 0.7 would add 175000.
