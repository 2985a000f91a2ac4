# Notes

## Open questions for the owner

- **May a year's unpaid claims be negative?** With factors below 1 (recoveries), the usual method
  forecasts less than has been paid, so an exclusion could take away paid money. The spec forbids
  that, so each year's unpaid claims stop at zero. A book that expects net recoveries is overstated.
- **Does the largest question always come first?** The spec also says ratios, *then* averages and
  the allowance. So unusual ratios come first, largest first, and then the rest, largest first.
- **Does the reviewer approve anything?** The spec only has them receive the account. So the
  actuary's signature is final, and a mistake is corrected in the next quarter.

## Rules that must always hold

1. The listed movements add up exactly to the change in the estimate, in cents.
2. Excluding a growth ratio never removes money actually paid.
3. A decision carries into the next quarter only while the figures it concerned are unchanged.
4. The next question is the one of its stage that could move the estimate most.
5. A quarter is signed only with every question answered, and never changes afterwards.
6. Only a book's people see it, and only its actuaries decide and sign.
