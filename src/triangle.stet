// A development triangle: how much had been paid for each year's claims, at each age.
pub const max_years = 60
pub const max_ages = 240

pub type Year = Int where 1 <= it <= 9_999

// Months since the start of a year.
pub type Age = Int where 1 <= it <= 1_200

// Cumulative payments, in cents.
pub type Paid = Int where 0 <= it <= 1_000_000_000_000_000

// What the insurer earned for a year's cover, in cents.
pub type Premium = Int where 1 <= it <= 1_000_000_000_000_000

// `paid` has an amount for each of the triangle's ages that the year has reached.
pub data Row { year: Year, paid: List<Paid>, premium: Premium? = none } where paid.size >= 1

pub fn Row.paid_to_date(self) -> Paid { @paid[@paid.size - 1] }

pub data Triangle { ages: List<Age>, rows: List<Row> }
  where 1 <= ages.size <= max_ages,
    1 <= rows.size <= max_years,
    every i in 1..ages.size { ages[i - 1] < ages[i] },
    every i in 1..rows.size { rows[i - 1].year < rows[i].year },
    every row in rows { row.paid.size <= ages.size }

pub fn Triangle.last_age(self) -> Age { @ages[@ages.size - 1] }
