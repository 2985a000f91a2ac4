// What an actuary makes judgments about, and what they can choose.
import json { Json }
import ./growth { Average, Factor, no_growth, Span }
import ./triangle { Age, Year }

// The tail is the allowance for growth after the table's last age. A year's choice is the method
// that it's forecast by.
pub type Subject = ratio(RatioId) | average(Span) | tail | year(YearId)
pub Subject is Json { tag = :member("kind") }

pub data RatioId { year: Year, from: Age, to: Age }
pub data YearId { year: Year }

pub fn ratio_subject(year: Year, span: Span) -> Subject {
  :ratio(RatioId { year, from: span.from, to: span.to })
}

pub fn year_subject(year: Year) -> Subject { :year(YearId { year }) }

pub fn Subject.span(self) -> Span? {
  match self {
    :ratio(id) => Span { from: id.from, to: id.to }
    :average(span) => span
    :tail | :year(_) => none
  }
}

pub fn Subject.claims_year(self) -> Year? {
  match self {
    :ratio(id) => id.year
    :year(id) => id.year
    :average(_) | :tail => none
  }
}

pub const max_loss_ratio: Factor = 10

// To explain a ratio is to keep it, and say why it's unusual.
pub type Choice =
  | keep
  | exclude
  | explain
  | average(Average)
  | factor(Factor)
  | chain_ladder
  | loss_ratio(Factor)

pub Choice is Json

pub fn Choice.suits(self, subject: Subject) -> Bool {
  match subject {
    :ratio(_) => self is :keep | :exclude | :explain
    :average(_) => self is :average(_) or (self is :factor(factor) and factor > 0)
    :tail => self is :factor(factor) and factor >= no_growth
    :year(_) => self is :chain_ladder or (self is :loss_ratio(ratio) and ratio <= max_loss_ratio)
  }
}

pub type Choices = Map<Subject, Choice>
