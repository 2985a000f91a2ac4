# Claims Reserve Review Guide

This is an HTTP service that helps an insurer estimate its unpaid claims each quarter, and keeps a
record of the judgments behind that estimate.

An analyst loads a table of what each year's claims had paid in all, at each *age* in months. Two
neighboring ages are a *span*, and a year's growth over a span is a *ratio*. The service averages
each span's ratios into a *factor*, and grows each year's payments by the factors still ahead of it.
That method is called the *chain ladder*.

The service then questions an actuary. It asks first about unusual ratios, then about the averages
and the allowance for growth after the last age (the *tail*), and then whether to forecast a young
year from its premium. In each stage it starts with the question whose options are furthest from the
present estimate. A quarter is a *draft* until the actuary signs it. A reviewer then gets the
estimate, and a list of the *movements* that led to it from the last signed quarter's.

A decision carries into the next quarter while the figures that it concerned are unchanged. If they
change, it *lapses*, and the actuary is asked again.

## Reviewing a quarter

Build the service and start it. It listens on 127.0.0.1:8080, and keeps its data in data/.

    stet build && tmp/main

Then run this in another shell, with curl 7.82 or later. It joins as ann, creates a *book* for one
line of business, and takes one small quarter from its table to its signature. To run it a second
time, change the name or use `/login` in place of `/join`.

```sh
U=http://127.0.0.1:8080
field() { sed -E "s/.*\"$1\":\"([^\"]*)\".*/\1/"; }
TOKEN=$(curl -s $U/join --json '{"name":"ann","password":"a long password"}' | field token)
api() { curl -s -H "Authorization: Bearer $TOKEN" "$@"; }
Q=$U/books/$(api $U/books --json '{"name":"Motor"}' | field id)/quarters/2025Q4

# The reply's first question is about 2024, whose payments tripled.
api -X PUT $Q/table -H 'Content-Type: text/csv' --data-binary 'year,12,24
2021,1000,1500
2022,1000,1520
2023,1000,1480
2024,1000,3000
2025,1000.50'

api $Q/answers --json '{"version":"'$(api $Q/next | field version)'","answers":[
  {"subject":{"kind":"ratio","year":2024,"from":12,"to":24},"choice":"exclude","note":"One fire"},
  {"subject":{"kind":"average","from":12,"to":24},"choice":{"average":"median"}},
  {"subject":{"kind":"tail"},"choice":{"factor":1.05}}]}'

# Get the version first, then read the report, and then sign. The estimate is 95029 cents.
VERSION=$(api $Q/next | field version)
api $Q/report
api $Q/signature --json '{"version":"'$VERSION'"}'
```

Keep those last three steps in that order, because a draft's report has no `version`. If someone
changes the draft after you get its version, your signature is refused, so what you sign is the
report that you read. A signature is final, and a mistake is corrected in the next quarter.

## Forecasting a year from its premium

The chain ladder multiplies what a year has paid. So one late payment swings a young year, and a
year that has paid nothing is forecast at nothing. For a year with a premium, the actuary can choose
the Bornhuetter-Ferguson method instead, by giving it a *loss ratio*. With F as the year's
`to_ultimate`, which is all of the growth still ahead of it:

    expected cost = premium × loss ratio
    unpaid claims = expected cost × (F − 1) / F, or zero if F is 1 or less

Each is rounded to the cent. The year keeps all that it has paid, and its payments still count in
the ratios. The decision stands until the year's premium changes, and it's then asked about again. A
table that gives such a year no premium gets 422 `premium_needed`, and changes nothing, even if the
loss ratio has lapsed. Give the premium, or first choose the chain ladder for that year, on a table
that has it. The year may still be dropped.

To give premiums, head the table's second column `premium`. Each cell is an amount above 0, or blank
for none. An undecided year with a premium is asked about for the first of these reasons that holds:
its decision has lapsed (`figures_changed`), it has paid nothing and F is over 1 (`nothing_paid`),
or F is 2 or more (`immature`). Its options are the chain ladder, the book's own loss ratio, and any
lapsed choice. The book's is what the years with a premium have paid, over the total of each one's
premium / F.

This goes on in the same shell as the example above:

```sh
Q=$U/books/$(api $U/books --json '{"name":"Liability"}' | field id)/quarters/2025Q4

# The factors are 2.5 and 1.2, so 2025's F is 3. By the chain ladder, it has 1,600.00 unpaid.
api -X PUT $Q/table -H 'Content-Type: text/csv' --data-binary 'year,premium,12,24,36
2023,2000,400,1000,1200
2024,2000,500,1250
2025,2500,800'

# The second question is about 2025, and offers the book's loss ratio of 0.722222.
api $Q/questions

api $Q/answers --json '{"version":"'$(api $Q/next | field version)'","answers":[
  {"subject":{"kind":"tail"},"choice":{"factor":1}},
  {"subject":{"kind":"year","year":2025},"choice":{"loss_ratio":0.7}}]}'

# 2025 now has `expected_cents` of 175000, and two thirds of that, 116667, is unpaid.
VERSION=$(api $Q/next | field version)
api $Q/report
api $Q/signature --json '{"version":"'$VERSION'"}'
```

## Leaving out the small movements

Add `min_cents` to a report's address, on a draft or a signed quarter, to leave out each movement
that's smaller than that, up or down. It's 0 to 1000000000000000, in digits, and anything else gets
400. The reply then has `min_cents`, and `hidden_movements`, which is how many were left out. Its
estimates, years and decisions are the full report's, and so is each movement that stays.

The listed movements still add up to the change in the estimate. So unless the small ones come to
zero, their total is listed last, with the cause `small_movements`. For the book above:

```sh
# This lists `new_years` 185000 and 2025's `judgment` -43333, but not the tail's `judgment` of 0.
api "$Q/report?min_cents=1"

# This lists `new_years` 185000 and `small_movements` -43333, and `hidden_movements` is 2.
api "$Q/report?min_cents=50000"
```

## The API

Whoever creates a book is its first actuary, and adds other members as an `analyst`, an `actuary` or
a `reviewer`. Reviewers see only signed quarters. Amounts in a table's CSV are written as 1234.50,
and those in JSON are whole cents. An error has an `error` code and a `message`. Below, `Q` stands
for a quarter's path, such as `/books/:book/quarters/2026Q4`.

| Route | Who | What it does |
|-|-|-|
| `POST /join`, `/login` | anyone | Takes a `name` and a `password`, and gives a bearer `token`. Joining also takes the `code`, if one is set |
| `POST /logout` | members | Ends the token that it's sent with, and no other |
| `POST /books` | members | Creates a book from a `name` |
| `GET /books` | members | Lists your books, 100 at a time. If the reply has a `next`, pass it as `?from=` |
| `GET /books/:book` | its people | Shows its people and quarters |
| `POST /books/:book/people` | actuary | Gives the member with that `name` a `role` |
| `DELETE /books/:book/people/:id` | actuary, or that person | Removes them |
| `PUT Q/table` | analyst, actuary | Opens the quarter from CSV or replaces its table, and replies as `next` does |
| `GET Q/next`, `Q/questions` | analyst, actuary | Shows the next question or all of them, with each option's effect and the draft's `version` |
| `POST Q/answers` | actuary | Records decisions, all or none, and replies as `next` does |
| `POST Q/signature` | actuary | Makes the quarter final, once no question is open |
| `DELETE Q` | actuary | Discards an unsigned quarter and its answers |
| `GET Q/table`, `Q/worksheet` | its people | Shows the table's figures, or its ratios, factors and decisions |
| `GET Q/report` | its people | Shows the estimate, its movements, each year's forecast and the decisions. `?min_cents=` leaves out small movements |

Quarters are calendar quarters. Loading or signing one that hasn't begun, by the server's clock in
UTC, gets 422 `future_quarter`.

Answers and signatures send the `version` that the actuary last saw, and get 409 if it's out of
date. A ratio takes `"keep"`, `"exclude"` or `"explain"`, which keeps it and needs a `note`. A span
of ages takes a `factor`, or an `average`: `weighted`, `simple`, `median`, `last_3` or `last_5`. The
tail takes a `factor` of at least 1. A year with a premium takes `"chain_ladder"`, or a `loss_ratio`
from 0 to 10. An actuary may answer in any order, change an answer, or decide something that wasn't
asked. A `note` may have tabs and line breaks, but any other character below U+0020 gets 400. The
table and the report show a year's `premium_cents`, if it has one, and the report shows the
`loss_ratio` and `expected_cents` of a year on a loss ratio.

A report's movements come in this order: `corrections` to old figures, `dropped_years`, `payments`,
`experience` (payments against what was expected), a `judgment` for each of last quarter's choices
whose subject has left the table, `new_ratios`, `premiums` (this quarter's, under last quarter's
loss ratios), `new_years`, and a `judgment` for each other choice that differs from last quarter's.
A step that's too large to work out moves nothing, and its amount falls to the next one that can be,
other than `payments`.

When a table gains ages after its old last one, their growth uses up last quarter's tail, so a tail
that comes true is no surprise. The tail's `judgment` is measured from what was left, and its
description says what that was. Giving the same factor again can then move the estimate.

A table or an answer gets 422 `too_large` if this quarter's forecast would pass the limits in
NOTES.md. If the cause is a huge factor that has carried over and still stands, load last quarter's
table for this quarter, correct the factor, and then load the new table. That can also happen when
a changed premium sends a year back to the chain ladder.

## Limits of the method

- **Give a table a column for every third month.** Nothing is assumed between ages. So when a
  table's ages shift each quarter (12, 24, 36 and then 15, 27, 39), its decisions on ratios and
  spans lapse, and surprises in payments show under `new_ratios` and not `experience`. But a year
  that's past the old last age still has `experience`, and the tail isn't used up, so all of it is
  applied again after the new last age.
- **Leave future cells blank.** A row's last amount is all that its year has paid. So a table gets
  400 `bad_table` if a row of several amounts ends with 0, and at the quarter's end its year is no
  older than the previous column's age, counted from 1 January. No other cell is checked against
  the date.
- **Growth from zero has no ratio,** so it's left out of every average, which can understate a book
  whose claims are slow to start. The actuary can give the span a `factor`. Whatever the factors
  are, a year that has paid nothing is forecast to cost nothing, unless it's on a loss ratio.
- **Not every slip is asked about.** A span with fewer than three ratios is compared with the
  previous span (`growth_sped_up`), so the previous span needs ratios. In the first span, or after
  one with none, only a fall in payments is then unusual. A year's only amount is in no ratio, so
  it's never tested.
- **A year's method outlasts a correction to its payments.** Nothing is asked, even if they're
  corrected to 0.
- **The book's loss ratio can be 0,** if the years with a premium have paid nothing. The question
  then shows a swing of 0, though another loss ratio would move the estimate.
- **No movement lists a new year's payments.** `payments` covers only the years in both tables.
- **A shorter report's running estimates count the hidden movements,** so one line's
  `estimate_cents` may not follow from the line before it.

## Limits on accounts and drafts

- **A discard takes no `version`,** so it can remove a table or answers that you haven't seen.
- **No password can be changed, and names can look alike.** A leaked password works for good, and
  `ann` can join beside an `ann` whose first letter is Cyrillic.
- **An actuary can put any member in a book, unasked.**
- **A removed actuary's answers still count.** The report names who made each decision.

## Deploying it

The service listens on `HOST` and `PORT`, and keeps its data in the folder that `DATA` names. Set
`HOSTS` to its public names. All of the data is held in memory, and one member may store 640 MiB, so
give it several times that (`STET_MEMORY`). Reading the worksheet of a draft that's near its quotas
may take up to 1 GiB more.

**Set `JOIN_CODE` before you deploy it,** to a secret of at least 16 bytes. It's read at the start,
and a shorter one stops the service. Joining then needs that `code`, and gets 403 `wrong_code`
without it. If it isn't set, anyone who reaches the service can join. Anyone who has the code can
still take any free name, so check that a name is your colleague's before you add it to a book.
Changing the code ends nobody's account or session.

**Stop the server before moving or restoring its data,** or it may confirm a change that's then
lost. Going back to an earlier release needs a backup, since that release may not read what a later
one has saved.

## What's proved, and what's tested

A rule that's *proved* has been shown by Stet's prover to hold for every input on which the code
finishes. One that's only *tested* has been tried on examples, and often on random inputs too.
`stet prove --thorough` checks the proofs, and `stet test --thorough --scripts` runs the tests.

### The forecast, the questions and the report

These rules are proved of the calculations, for every table that can be forecast. They share one
gap: the steps before and after a calculation are mostly only tested. Those are reading the request,
saving an answer, fetching the right table, decisions and last quarter, and putting the result and
its wording into the reply.

- **A report's movements add up exactly** to the change in its estimate, and that estimate is the
  total of its years' unpaid claims. How the change is split among causes, and so how a tail is
  used up, is only tested, except for `payments`.
- **`payments` is the money paid since the last signed quarter, by the years that are in both
  tables.** It leaves out corrections, and whatever a new year has paid.
- **A full report lists every choice that differs from last quarter's.**
- **A shorter report adds up too, and keeps every movement of `min_cents` or more,** unchanged and
  in order. The smaller ones are left out and counted, unless their total is too large for one
  amount. Its estimates, years and decisions are the full report's.
- **A report is never too large to work out,** whatever was signed before. That a table is refused
  only when it passes the limits in NOTES.md is only tested.
- **No exclusion removes paid money.** In the report, each year has the table's latest payments, its
  unpaid claims aren't negative, and its ultimate cost is the sum of the two.
- **A year on a loss ratio keeps all that it has paid too,** and never has more unpaid than its
  expected cost.
- **Choosing one year's method changes no other year's forecast.**
- **A decision stands only while its figures are unchanged,** and the latest one on a subject does
  stand if they are. A ratio's figures are its two amounts, an average's are every pair of amounts
  in its span, the tail's are those in the last span, and a year's is its premium alone.
- **Only the last signed quarter's decisions, and the draft's own answers, can count.** The proof
  covers the answers that are stored for the book. That those are cleared when a draft is signed or
  discarded is only tested.
- **The estimate follows the decisions that stand, and no others.** Each factor is the one that was
  given, or the chosen average of the ratios that aren't excluded. Each year is forecast from those
  factors, by its loss ratio if it has one, or else by the chain ladder. Working out an average is
  only tested.
- **Everything that's open is asked about, and nothing else is.** Until it's decided, each of these
  is open: an unusual ratio, a span whose averages differ, the tail, a young year with a premium,
  and anything in the table whose decision has lapsed. So is a span with no ratio left, until it has
  a factor. Which ratios are unusual, and the reason that a question gives, are only tested.
- **Questions come in order:** ratios, then averages and the tail, and then years. Within a stage,
  the first is the one with an option that's furthest from the present estimate. The options, their
  estimates and the order of a tie are only tested, so it isn't proved that this question could move
  the estimate most.
- **A signed worksheet shows the ratios, factors and estimate that were saved.** The first release
  saved no ratios, so for its quarters those are worked out afresh, by its rule for unusual ones.

### Signing, and who may do what

These are proved of every route. They take the server's libraries on trust, for storing data and for
knowing who the caller is. The first five are also checked on every change to the store.

- **A signed report opens at the estimate of the book's last signed one,** or at zero if it's the
  first.
- **Quarters are signed in order, and a signed one never changes.**
- **No quarter is signed before it has begun.** Working out which quarter it is from the clock, and
  refusing to load a later one, are only tested.
- **Only a book's actuaries decide, sign and choose its people,** though anyone may leave. Only they
  and its analysts change its draft.
- **A new table is refused if a year that's found to be on a loss ratio has no premium.** Finding
  those years is only tested, and so is that no other table gets `premium_needed`.
- **No report is signed with a question open.** That the signed report and worksheet are of the
  draft whose `version` the actuary sent is only tested.
- **Only a book's people can read its name, tables, decisions and reports.** That outsiders can't
  list its people or quarters, and that reviewers can't tell there's a draft, are only tested.
- **A request makes an account only after the join code's check has passed.** The check itself, its
  limit on guesses, and that the code is never in a reply, the log or the store are only tested.

The compiler checks that reading a report, full or shorter, saves nothing. That it changes nothing
that anyone else sees is tested.

Every change is checked to leave each book an actuary, and to keep to the quotas on books, people,
answers, quarters and bytes. Those rules aren't proved.

### What else is tested

Reading CSV, refusing a zero in a future cell or a control character in a note, that valid requests
are accepted, races, crashes and disk faults are only tested, and so is the largest table, through
the built server. The forecast, the questions and every movement are compared to the cent with a
plain model (src/model.tests), on random books, both directly and through the server. The forecast
is also compared with a published reserve.

Data that two earlier releases saved (src/earlier/) is tested to read as it did. That the fullest
draft can be read is tested by slow/fullest.stet, which is run by hand.
