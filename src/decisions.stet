// A decision records the figures that it concerned, and stands only while those are unchanged.
import ./calendar { Quarter }
import ./choices { Choice, Choices, Subject, year_subject }
import ./growth { Span }
import ./triangle { Age, Paid, Premium, Row, Triangle, Year }

// One cell of a table.
pub data Figure { year: Year, age: Age, paid_cents: Paid }

// What a decision concerns: some of the table's payments, or for a year's method, its premium.
pub data Basis { figures: List<Figure>, premium: Premium? }

pub type Note = Text where not it.is_blank() and it.size <= 2_000, "must be 1 to 2,000 bytes"

// Its basis is stored as `figures` and `premium`, since that's how earlier releases saved it.
pub data Decision {
  subject: Subject,
  choice: Choice,
  note: Note?,
  figures: List<Figure>,
  by: Text,
  at: Moment,
  quarter: Quarter,
  premium: Premium? = none,
} where choice.suits(subject)

pub fn Decision.new(
  subject: Subject,
  choice: Choice,
  take note: Note?,
  take basis: Basis,
  by: Str,
  at: Moment,
  take quarter: Quarter,
) -> Decision {
  Basis { figures, premium } = take basis
  Decision { subject, choice, note, figures, by, at, quarter, premium }
}

pub fn Decision.basis(self) -> Basis { Basis { figures: @figures, premium: @premium } }

pub fn Decision.stands_in(self, table: Triangle) -> Bool {
  // Every request asks this of each decision, so it doesn't call `basis`, which copies the figures.
  basis_for(table, @subject) is some(now) and now.figures == @figures and now.premium == @premium
}

// Returns what a decision on `subject` would concern, or none if the table has no such subject.
pub fn basis_for(table: Triangle, subject: Subject) -> Basis? {
  // These pass on the claims of `figures_for` and `premium_for`, which say just what's concerned.
  claim result?.figures == figures_for(table, subject)
  claim if result is some(basis) { basis.premium == premium_for(table, subject) }

  Basis { figures: try figures_for(table, subject), premium: premium_for(table, subject) }
}

// Whether the table has anything to decide about `subject`.
pub fn has_subject(table: Triangle, subject: Subject) -> Bool {
  claim result == (basis_for(table, subject) is not none)

  figures_for(table, subject) is not none
}

// Whether no subject has two different decisions.
pub spec fn has_one_each(decisions: [Decision]) -> Bool {
  every one in decisions {
    every other in decisions {
      if one.subject == other.subject { one == other }
    }
  }
}

pub fn choices_of(decisions: [Decision]) -> Choices {
  claim every decision in decisions { result.has(decision.subject) }
  claim every subject, choice in result {
    any decision in decisions { decision.subject == subject and decision.choice == choice }
  }

  var choices = Choices()
  for decision in decisions { choices[decision.subject] = decision.choice }
  choices
}

pub spec fn is_in(table: Triangle, figure: Figure) -> Bool {
  any row in table.rows {
    row.year == figure.year and any at in 0..row.paid.size {
      table.ages.get(at) == figure.age and row.paid[at] == figure.paid_cents
    }
  }
}

// Whether `figures` has each year's amount at the age in position `at`, and its amount before that.
spec fn covers(figures: [Figure], table: Triangle, at: Int) -> Bool {
  every row in table.rows {
    if 0 <= at < row.paid.size {
      lists(figures, table, row, at) and (at == 0 or lists(figures, table, row, at - 1))
    }
  }
}

// Whether each of `figures` is one of the amounts that `covers` asks for.
spec fn stays_within(figures: [Figure], table: Triangle, at: Int) -> Bool {
  every figure in figures {
    (table.ages.get(at) == figure.age or table.ages.get(at - 1) == figure.age)
      and any row in table.rows { row.year == figure.year and at < row.paid.size }
  }
}

spec fn lists(figures: [Figure], table: Triangle, row: Row, at: Int) -> Bool {
  any figure in figures {
    figure.year == row.year
      and table.ages.get(at) == figure.age
      and row.paid.get(at) == figure.paid_cents
  }
}

// Returns the payments that a decision on `subject` concerns, or none if the table has no such
// subject:
// - for a ratio, its two amounts
// - for an average, the two amounts of every year that has both, so a new ratio is a change
// - for the tail, the same for the table's last span, so a new last age is a change
// - for a year with a premium, no payments at all
fn figures_for(table: Triangle, subject: Subject) -> List<Figure>? {
  claim if result is some(figures) {
    every figure in figures { is_in(table, figure) }
  }

  claim if subject is :ratio(id) and result is some(figures) {
    figures is [earlier, later]
      and (earlier.year, earlier.age) == (id.year, id.from)
      and (later.year, later.age) == (id.year, id.to)
  }

  claim if subject is :average(span) and result is some(figures) {
    any at in 1..table.ages.size {
      table.ages[at - 1] == span.from
        and table.ages[at] == span.to
        and covers(figures, table, at)
        and stays_within(figures, table, at)
    }
  }

  // A ratio or a span that the table has is never treated as gone.
  claim every at in 1..table.ages.size {
    if subject.span() == Span { from: table.ages[at - 1], to: table.ages[at] } {
      if subject is :average(_)
          or table.rows.any(
            row => subject.claims_year() == row.year and at < row.paid.size and row.paid[at - 1] > 0
          ) {
        result is not none
      }
    }
  }

  claim if subject is :tail {
    result is some(figures)
      and covers(figures, table, table.ages.size - 1)
      and stays_within(figures, table, table.ages.size - 1)
  }

  claim if subject is :year(id) {
    (result is not none) == table.rows.any(row => row.year == id.year and row.premium is not none)
      and (result is none or result is some([]))
  }

  match subject {
    :ratio(id) => {
      at = try end_of_span(table, id.from, id.to)
      row = try table.rows.first_where(row => row.year == id.year)
      if row.paid.size <= at or row.paid[at - 1] == 0 { return none }
      [figure_at(table, row, at - 1), figure_at(table, row, at)]
    }
    :average(span) => figures_ending_at(table, try end_of_span(table, span.from, span.to))
    :tail => figures_ending_at(table, table.ages.size - 1)
    :year(_) => if premium_for(table, subject) is none { none } else { List<Figure>() }
  }
}

// Only a decision on a year's method concerns a premium.
fn premium_for(table: Triangle, subject: Subject) -> Premium? {
  claim every row in table.rows {
    if subject == year_subject(row.year) { result == row.premium }
  }

  claim result is none or any row in table.rows { subject == year_subject(row.year) }

  :year(id) = subject else return none
  table.rows.first_where(row => row.year == id.year)?.premium
}

// Returns the position of `to` among the ages, if `from` comes just before it.
fn end_of_span(table: Triangle, from: Age, to: Age) -> Size? {
  at = try table.ages.find(to)
  if at >= 1 and table.ages[at - 1] == from { at } else { none }
}

fn figures_ending_at(table: Triangle, at: Size) -> List<Figure> {
  claim every figure in result { is_in(table, figure) }
  claim covers(result, table, at) and stays_within(result, table, at)

  var figures = List<Figure>()
  for row in table.rows {
    if row.paid.size <= at { continue }
    if at >= 1 { figures.push(figure_at(table, row, at - 1)) }
    figures.push(figure_at(table, row, at))
  }

  figures
}

fn figure_at(table: Triangle, row: Row, at: Size) -> Figure {
  Figure { year: row.year, age: table.ages[at], paid_cents: row.paid[at] }
}
