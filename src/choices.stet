// What an actuary makes judgments about, and what they can choose.
import json { Json }
import ./growth { Average, Factor, no_growth, Span }
import ./triangle { Age, Year }

// The tail is the allowance for growth after the table's last age.
pub type Subject = ratio(RatioId) | average(Span) | tail
pub Subject is Json { tag = :member("kind") }

pub data RatioId { year: Year, from: Age, to: Age }

pub fn ratio_subject(year: Year, span: Span) -> Subject {
  :ratio(RatioId { year, from: span.from, to: span.to })
}

pub fn Subject.span(self) -> Span? {
  match self {
    :ratio(id) => Span { from: id.from, to: id.to }
    :average(span) => span
    :tail => none
  }
}

pub fn Subject.year(self) -> Year? {
  if self is :ratio(id) { id.year } else { none }
}

// To explain a ratio is to keep it, and say why it's unusual.
pub type Choice = keep | exclude | explain | average(Average) | factor(Factor)
pub Choice is Json

pub fn Choice.suits(self, subject: Subject) -> Bool {
  match subject {
    :ratio(_) => self is :keep | :exclude | :explain
    :average(_) => self is :average(_) or (self is :factor(factor) and factor > 0)
    :tail => self is :factor(factor) and factor >= no_growth
  }
}

pub type Choices = Map<Subject, Choice>
