import time

// Such as "2026Q4". Quarters in this form sort by time.
pub type Quarter = Text where is_quarter(it), "must be a quarter, such as 2026Q4"

fn is_quarter(text: Str) -> Bool {
  text.size == 6
    and text.bytes[..4].all(byte => byte.is_digit())
    and text[4] == 'Q'
    and text[5] is '1'..='4'
}

// Quarters are calendar quarters, in UTC.
pub fn has_begun(quarter: Str, now: Moment) -> Bool {
  today = time.date(now)
  quarter <= "{today.year.zero_pad(4)}Q{today.month.ceil_div(3)}"
}

// The months from `year`'s 1 January to the quarter's end. That's 0 or less for a later year.
pub fn age_at_end_of(quarter: Quarter, year: Int) -> Int {
  quarter_year = quarter[..4].to_int() else panic("a quarter begins with its year")
  12 * (quarter_year - year) + 3 * Int(quarter[5] - '0')
}
