# Notes

## Rules that must always hold

1. The listed movements add up exactly to the change in the estimate, in cents, since the book's
   last signed quarter. That goes for a shorter report too.
2. Excluding a growth ratio never removes money actually paid.
3. A decision carries into the next quarter only while the figures it concerned are unchanged.
4. The next question is the one of its stage that could move the estimate most.
5. A quarter is signed only with every question answered, and its table, worksheet and report never
   change afterwards, even in a later release.
6. Only a book's people see it, and only its actuaries decide and sign.
7. No quarter is signed before it has begun.
8. A table that can be forecast under the decisions that stand is never refused as too large, and
   its movements add up exactly.
9. While a join code is set, nobody gets an account without it.
10. A year on a loss ratio keeps all that it has paid, and its unpaid claims are between zero and
    its expected cost.
11. Choosing one year's method changes no other year's forecast.
12. A book that never had premiums has the chain ladder's figures and questions, and no others.
13. A movement of `min_cents` or more, up or down, is never left out.
14. Asking for a shorter report changes nothing that's stored, and nothing that anyone else sees.
15. No table is accepted that takes the premium from a year on a loss ratio.

## Other rules

- A table has a header of ages in months, at any spacing, and a row for each year with no gaps. Some
  year has to reach the last age.
- A table gets 400 `bad_table` if a row has several amounts, the last is 0, and at the quarter's end
  that year is no older than the previous column's age, in months from its 1 January. The message
  names the first such row in the file. No other cell is checked against the quarter's date.
- An amount is 0 to 10 trillion, in whole cents, with no thousands separators or exponent. A premium
  is an amount above 0, and a year that has one still needs a payment, if only of 0.
- Ratios, factors and their running products are rounded to six places, and each year's unpaid
  claims to the cent, with halves going up. `last_3` and `last_5` are weighted, over kept ratios.
- A year's unpaid claims stop at zero, even if its factors are below 1. So a book that expects net
  recoveries is overstated.
- An expected cost is rounded to the cent before the year's unpaid claims are worked out from it.
- A loss ratio is read as a factor is, so one that's negative, has over six places or is over a
  trillion gets 400. Any other that's over 10 gets 422 `wrong_choice`.
- Growth from zero has no ratio, so it's in no average and isn't asked about as one.
- A ratio is unusual if payments fell, or if its span has three or more ratios and it's over 4.5
  median distances, and over 0.001, from their median. In a span with fewer, one that didn't fall is
  unusual (`growth_sped_up`) if it's over 0.001 above both 1 and the median of the previous span's
  ratios. Exclusions don't change what's unusual.
- Questions on ratios come first, then those on averages and the tail, and then those on years.
  Within each stage the largest swing is first, and of two years that tie, the older.
- Until it's decided, a ratio is kept, a span uses the weighted average, the tail is 1, and a year
  follows the chain ladder.
- A span isn't asked about if all its averages agree. One with no ratio left needs a factor, and
  counts as 1 until then.
- The tail's options are no growth, and one or two more years at the last span's pace.
- An undecided year with a premium is asked about for the first of these that holds: its decision
  has lapsed (`figures_changed`), its latest amount is 0 and its `to_ultimate` is over 1
  (`nothing_paid`), or its `to_ultimate` is 2 or more (`immature`).
- A year's options are the chain ladder, the book's loss ratio and any lapsed choice, without
  repeats. The book's loss ratio is the latest amounts of all years with a premium, over the total
  of each premium / `to_ultimate`. There a `to_ultimate` below 1 counts as 1, and each quotient is
  rounded to the cent. It isn't offered if that total is 0, or if it's over 10 once it's rounded.
- A decision whose figures change *lapses*, within a quarter too, and is asked again if the table
  still has its subject. It returns if the figures are put back before it's answered again or the
  quarter is signed, but not after.
- A choice of average concerns the table's figures, so it outlasts a change to the exclusions.
- A year's decision concerns its premium alone, so it outlasts payments, corrections and shifted
  ages. No other decision concerns a premium.
- A table gets 422 `premium_needed` if it has a year with no premium whose latest decision, standing
  or lapsed, is a loss ratio. The message names the oldest. That comes just before `too_large`. A
  year may be dropped, and once that's signed it has no decision, so it can come back with no
  premium.
- A book has one draft at a time, later than every signed quarter. Quarters may be skipped, and the
  first starts from an estimate of zero.
- `future_quarter` comes after every other refusal, even a quota's. A future draft that's already
  stored can be read, answered and discarded. A future quarter that's already signed stays signed,
  so its book takes only later ones.
- A stored draft that has lost a loss ratio's premium, or has a zero in a future cell, can be read,
  answered and signed. Loading such a table is refused, even if it's the draft's own.
- The reviewer only reads. A signature is final, and a mistake is corrected in the next quarter.
- A change to a cell that the last table had is a correction, and so is any change to a year that's
  no older than it was. Only a year that has aged has payments. They're net of recoveries, so
  `payments` can raise the estimate. A changed premium is never a correction.
- From `corrections` through `new_ratios`, a year keeps last quarter's method and premium, until its
  choice is lost. `premiums` is then the effect of this quarter's premiums under last quarter's loss
  ratios.
- Nothing is assumed between ages. A year that's now at an age between the last table's has no
  `experience`, and a surprise in its payments shows under `new_ratios`. That goes for a year on a
  loss ratio too.
- If the new table has the last table's last age and later ones, growth past that age uses up last
  quarter's tail. What's left at a later age is that tail divided by the new table's growth between
  the two ages, rounded as factors are, and at least 1. That growth is the running product of the
  weighted averages of all the ratios, whatever is decided about them. It counts as 1 if it's below
  1, and leaves a tail of 1 if it's too large to work out.
- In `experience` and the lost choices, a year past the last table's last age uses what's left of
  the tail at its own age. From `new_ratios` on, last quarter's tail is what's left at the new last
  age. The tail's `judgment` is measured from that, and if some was used up, its description says
  what was left.
- If a release changes the arithmetic, that shows under `corrections` in the first report after it.
- Each judgment is measured after those listed before it, so its amount can differ from the one that
  its question showed.
- A movement of zero isn't listed, unless it's a change of choice. A lapsed decision that's made the
  same way again isn't a movement, except for a tail that was partly used up and so moves the
  estimate.
- A report that's read with `min_cents` leaves out each smaller movement, even a change of choice.
  Unless those come to zero, it ends with their total, as `small_movements`, however small that is.
  The others are as in the full report, so each one's `estimate_cents` still counts all before it.
- If the small movements' total wouldn't fit a 64-bit amount (about 92,000 trillion), none is left
  out, and `hidden_movements` is 0.
- `min_cents` may have leading zeros. One that's empty, has a sign or is given twice gets 400, which
  comes before the 404 for a report that the reader can't see.
- A choice whose subject has left the table is measured on the last table. Its movement is zero if
  it's about a dropped year or one of its ratios, or if that table is too large to forecast without
  it. A year's choice is lost when the year is dropped or has no premium, and it then follows the
  chain ladder.
- Years' judgments come oldest first: lost ones after the other lost choices, and the rest after the
  tail's.
- A table or an answer gets 422 `too_large` only if, in this quarter's table and under the decisions
  that stand, a ratio, a factor or a running product would pass a trillion, or a year's unpaid
  claims 1,000 trillion. Writing 0 for a placeholder such as 0.01 avoids that. An option that's too
  large is shown with no estimate, and leads its stage. A year on a loss ratio counts by that method
  alone, so a table that changes its premium can be too large.
- A step of a report that passes those limits moves nothing, and its amount falls to the next step
  that can be worked out, but never to `payments`. A changed choice is listed even so. From
  `dropped_years` to `premiums`, only the years that are in both tables have to fit, except in a
  `judgment`.
- A request to join that has no name or password gets its 400 first. Then the code is checked, and
  then whether the name and password will do. A `code` that isn't text is a wrong one.
- An address may send 600 wrong codes at once, and gets as many back over each hour, as it does
  joins. Past that, even the right code gets 429 `too_many`. A restart resets the count.
- A new note gets 400 if it has a character below U+0020, other than a tab, a line feed or a
  carriage return. A stored note that has one stays, and carries.
- A book keeps at least one actuary. Books and accounts can't be deleted.
- Quotas: 60 years and 240 ages in a table, 2,000 bytes in a note, 1,000 answers and 1 MiB in a
  request, 20,000 answers in a draft, 400 quarters and 200 people in a book, and 1,000 books made by
  one member. What one member has answered or signed may take 640 MiB, and past that another actuary
  has to decide and sign. A note that's carried counts again in each quarter.
