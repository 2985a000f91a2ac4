# Notes

## Rules that must always hold

1. A table that can be forecast under the decisions that stand is never refused as too large. Its
   report's listed movements add up exactly, in cents, to the change in the estimate since the
   book's last signed quarter. That goes for a shorter report too.
2. A year keeps all that it has paid, whichever ratios are excluded and whichever method it's on. On
   a loss ratio, its unpaid claims are between zero and its expected cost.
3. A decision carries into the next quarter only while the figures it concerned are unchanged.
4. The next question is the one of its stage that could move the estimate most.
5. A quarter is signed only once it has begun and every question is answered. Its table, worksheet
   and report never change afterwards, even in a later release.
6. Only a book's people see it, and only its actuaries decide and sign.
7. While a join code is set, nobody gets an account without it.
8. Choosing one year's method changes no other year's forecast.
9. No table is accepted that takes the premium from a year on a loss ratio.
10. A shorter report never leaves out a movement of `min_cents` or more, up or down. Asking for one
    changes nothing that's stored, and nothing that anyone else sees.

## Other rules

These are the ones that neither SPEC.md nor README.md gives.

### Tables and quarters

- A table's ages may have any spacing, and some year has to reach the last one. A row has no blank
  before its last amount, and no year is listed twice.
- Years may be missing from a table, or be still to come. A year is as old as the column of its last
  amount, whatever the quarter is.
- An amount is 0 to 10 trillion, in whole cents, with no thousands separators or exponent. A year
  with a premium still needs a payment, if only of 0.
- A book has one draft at a time, later than every signed quarter. Quarters may be skipped.
- Earlier releases stored some things that are refused today. A draft of a future quarter can be
  read, answered and discarded. One that has lost a loss ratio's premium, or has a zero in a future
  cell, can be signed too, but loading its own table again is refused. A note with a control
  character stays, and carries.

### The forecast

- Ratios, factors and their running products are rounded to six places, with halves going up. Halves
  of a cent go up too, and an expected cost is rounded before unpaid claims are worked out from it.
- `last_3` and `last_5` are weighted, over kept ratios.
- A year's unpaid claims stop at zero, even if its factors are below 1. So a book that expects net
  recoveries is overstated.
- Until it's decided, a ratio is kept, a span uses the weighted average, the tail is 1, and a year
  follows the chain ladder. A span with no ratio left counts as 1 until it has a factor.

### Questions and decisions

- A ratio is unusual if payments fell, or if its span has three or more ratios and it's over 4.5
  median distances, and over 0.001, from their median. In a span with fewer, one that didn't fall is
  unusual if it's over 0.001 above both 1 and the median of the previous span's ratios. Exclusions
  don't change what's unusual.
- The tail's options are no growth, and one or two more years at the last span's pace.
- Of two years whose swings tie, the older is asked about first. No option is offered twice.
- In the book's loss ratio, a `to_ultimate` below 1 counts as 1, and each premium / `to_ultimate` is
  rounded to the cent. It isn't offered if those total 0, or if it's over 10 once it's rounded.
- A decision can lapse within a quarter too. It returns if the figures are put back before it's
  answered again or the quarter is signed, but not after. So a year that's dropped and signed has no
  decision, and can come back with no premium.
- A choice of average outlasts a change to the exclusions.

### Movements

- A change to a cell that the last table had is a correction, and so is any change to a year that's
  no older than it was. Only a year that has aged has payments. They're net of recoveries, so
  `payments` can raise the estimate. A changed premium is never a correction.
- If a release changes the arithmetic, that shows under `corrections` in the first report after it.
- From `corrections` through `new_ratios`, a year keeps last quarter's method and premium, until its
  choice is lost.
- A year that's now at an age between the last table's has no `experience`, whichever method it's
  on.
- A tail is used up only if the new table has the last table's last age. What's left at a later age
  is that tail divided by the new table's growth between the two ages, rounded as factors are, and
  at least 1. That growth is the running product of the weighted averages of all the ratios,
  whatever is decided about them. It counts as 1 if it's below 1, and leaves a tail of 1 if it's too
  large to work out.
- In `experience` and the lost choices, a year past the last table's last age uses what's left of
  the tail at its own age. From `new_ratios` on, last quarter's tail is what's left at the new last
  age.
- A choice whose subject has left the table is *lost*, and is measured on the last table. Its
  movement is zero if it's about a dropped year or one of its ratios, or if that table is too large
  to forecast without it. A year's choice is lost when the year is dropped or has no premium, and it
  then follows the chain ladder.
- Each judgment is measured after those listed before it, so its amount can differ from the one that
  its question showed. Years' judgments come oldest first: lost ones after the other lost choices,
  and the rest after the tail's.
- A movement of zero isn't listed, unless it's a change of choice, which is listed even if its step
  is too large to work out. A lapsed decision that's made the same way again isn't a change of
  choice.
- From `dropped_years` to `premiums`, only the years that are in both tables have to fit the limits
  below, except in a `judgment`.
- `small_movements` is listed even if it's under `min_cents`. If it wouldn't fit a 64-bit amount
  (about 92,000 trillion), no movement is left out, and `hidden_movements` is 0.

### Refusals and limits

- A table or an answer gets `too_large` only if, in this quarter's table and under the decisions
  that stand, a ratio, a factor or a running product would pass a trillion, or a year's unpaid
  claims 1,000 trillion. Writing 0 for a placeholder such as 0.01 avoids that. A year on a loss
  ratio counts by that method alone. An option that's too large is shown with no estimate, and leads
  its stage.
- `premium_needed` names the oldest such year, and comes just before `too_large`. The refusal of a
  future zero names the first such row in the file. `future_quarter` comes after every other
  refusal, even a quota's.
- A loss ratio is read as a factor is, so one that's negative, has over six places or is over a
  trillion gets 400. Any other that's over 10 gets 422 `wrong_choice`.
- `min_cents` may have leading zeros, but can't be given twice. Its 400 comes before the 404 for a
  report that the reader can't see.
- A request to join that has no name or password gets its 400 first. Then the code is checked, and
  then whether the name and password will do. A `code` that isn't text is a wrong one.
- An address may send 600 wrong codes at once, and gets as many back over each hour, as it does
  joins. Past that, even the right code gets 429 `too_many`. A restart resets the count.
- Books and accounts can't be deleted.
- Quotas: 60 years and 240 ages in a table, 2,000 bytes in a note, 1,000 answers and 1 MiB in a
  request, 20,000 answers in a draft, 400 quarters and 200 people in a book, and 1,000 books made by
  one member. Once a member has stored their 640 MiB of answers and signed quarters, another actuary
  has to decide and sign. A note that's carried counts again in each quarter.
