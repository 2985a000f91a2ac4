# Notes

## Open questions for the owner

None.

## Rules that must always hold

1. The listed movements add up exactly to the change in the estimate, in cents, since the book's
   last signed quarter.
2. Excluding a growth ratio never removes money actually paid.
3. A decision carries into the next quarter only while the figures it concerned are unchanged.
4. The next question is the one of its stage that could move the estimate most.
5. A quarter is signed only with every question answered, and its table, worksheet and report never
   change afterwards.
6. Only a book's people see it, and only its actuaries decide and sign.
7. No quarter is signed before it has begun.
8. A table that can be forecast under the decisions that stand is never refused as too large, and
   its movements add up exactly.
9. While a join code is set, nobody gets an account without it.

## Other rules

- A table has a header of ages in months, at any spacing, and a row for each year with no gaps. Some
  year has to reach the last age. Ages aren't checked against the quarter's date.
- An amount is 0 to 10 trillion, in whole cents, with no thousands separators or exponent.
- Ratios, factors and their running products are rounded to six places, and each year's unpaid
  claims to the cent, with halves going up. `last_3` and `last_5` are weighted, over kept ratios.
- A year's unpaid claims stop at zero, even if its factors are below 1. So a book that expects net
  recoveries is overstated.
- Growth from zero has no ratio, so it's in no average and isn't asked about as one.
- A ratio is unusual if payments fell, or if its span has three or more ratios and it's over 4.5
  median distances, and over 0.001, from their median. Exclusions don't change what's unusual.
- Questions on ratios come first, and then the rest, largest first within each stage.
- Until it's decided, a ratio is kept, a span uses the weighted average, and the tail is 1.
- A span isn't asked about if all its averages agree. One with no ratio left needs a factor, and
  counts as 1 until then.
- The tail's options are no growth, and one or two more years at the last span's pace.
- A decision whose figures change *lapses*, within a quarter too, and is asked again if the table
  still has its subject. It returns if the figures are put back before it's answered again or the
  quarter is signed, but not after.
- A choice of average concerns the table's figures, so it outlasts a change to the exclusions.
- A book has one draft at a time, later than every signed quarter. Quarters may be skipped, and the
  first starts from an estimate of zero.
- `future_quarter` comes after every other refusal, even a quota's. A future draft that's already
  stored can be read, answered and discarded. A future quarter that's already signed stays signed,
  so its book takes only later ones.
- The reviewer only reads. A signature is final, and a mistake is corrected in the next quarter.
- A change to a cell that the last table had is a correction, and so is any change to a year that's
  no older than it was. Only a year that has aged has payments. They're net of recoveries, so
  `payments` can raise the estimate.
- Nothing is assumed between ages. A year that's now at an age between the last table's has no
  `experience`, and a surprise in its payments shows under `new_ratios`.
- A change of method shows under `corrections`, in the first report after a release that changes the
  arithmetic.
- Each judgment is measured after those listed before it, so its amount can differ from the one that
  its question showed.
- A movement of zero isn't listed, unless it's a change of choice. A lapsed decision that's made the
  same way again isn't a movement.
- A choice whose subject has left the table is measured on the last table. Its movement is zero if
  it's about a dropped year's ratio, or if that table is too large to forecast without it.
- A table or an answer gets 422 `too_large` only if, in this quarter's table and under the decisions
  that stand, a ratio, a factor or a running product would pass a trillion, or a year's unpaid
  claims 1,000 trillion. Writing 0 for a placeholder such as 0.01 avoids that. An option that's too
  large is shown with no estimate, and leads its stage.
- A step of a report that passes those limits moves nothing, and its amount falls to the next step
  that can be worked out, but never to `payments`. A changed choice is listed even so. From
  `dropped_years` to `new_ratios`, only the years that are in both tables have to fit, except in a
  `judgment`.
- A request to join that has no name or password gets its 400 first. Then the code is checked, and
  then whether the name and password will do. A `code` that isn't text is a wrong one.
- An address may send 600 wrong codes at once, and gets as many back over each hour, as it does
  joins. Past that, even the right code gets 429 `too_many`. A restart resets the count.
- A book keeps at least one actuary. Books and accounts can't be deleted.
- Quotas: 60 years and 240 ages in a table, 2,000 bytes in a note, 1,000 answers and 1 MiB in a
  request, 20,000 answers in a draft, 400 quarters and 200 people in a book, and 1,000 books made by
  one member. What one member has answered or signed may take 640 MiB, and past that another actuary
  has to decide and sign. A note that's carried counts again in each quarter.
