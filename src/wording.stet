// The sentences that actuaries and reviewers read.
import ./account { Cause, Judgment }
import ./choices { Choice, Subject }
import ./questions { Question }

fn subject_text(subject: Subject) -> Text {
  match subject {
    :ratio(id) => "{id.year}'s ratio from {id.from} to {id.to} months"
    :average(span) => "growth from {span.from} to {span.to} months"
    :tail => "growth after the last age"
    :year(id) => "{id.year}'s forecast"
  }
}

pub fn prompt(question: Question) -> Text {
  subject = subject_text(question.subject)
  why = match question.reason {
    :payments_fell => "{subject} shows payments falling."
    :far_from_others => "{subject} is far from the other years' ratios."
    :growth_sped_up => "{subject} shows growth speeding up, where it usually slows with age."
    :figures_changed => "The figures behind the last decision on {subject} have changed."
    :averages_differ => "The averages of {subject} differ."
    :nothing_to_average => "There are no ratios to average for {subject}."
    :later_growth => "Claims may go on growing after the table's last age."
    :nothing_paid => "{subject} is nothing by the chain ladder, since its payments come to 0."
    :immature => "{subject} multiplies its payments so far by 2 or more."
  }

  request = match question.subject {
    :ratio(_) => "Keep it, exclude it, or explain it."
    :average(_) if question.reason == :nothing_to_average => "Give a factor."
    :average(_) => "Choose an average, or give a factor."
    :tail => "Give a factor to allow for that."
    :year(_) => "Keep the chain ladder, or give a loss ratio."
  }

  "{why} {request}"
}

pub fn description(cause: Cause) -> Text {
  match cause {
    :corrections => "Amounts in the last table were corrected."
    :dropped_years => "Years were dropped from the table."
    :payments => "Claims were paid."
    :experience => "Payments differed from what the last factors expected."
    :new_ratios => "The factors changed with the table's ratios."
    :premiums => "Premiums changed, for years on a loss ratio."
    :new_years => "Years were added to the table."
    :judgment(change) => judgment_text(change)
  }
}

pub const small_movements = "This is the total of the smaller movements, which were left out."

fn judgment_text(change: Judgment) -> Text {
  subject = subject_text(change.subject)
  chosen = match (change.before, change.after) {
    (none, some(after)) => "For {subject}, the actuary chose {choice_text(after)}."
    (some(before), some(after)) => "For {subject}, the actuary chose {choice_text(after)}. The last choice was {choice_text(before)}."
    (some(before), none) =>
      "For {subject}, the last choice has lapsed. It was {choice_text(before)}."
    (none, none) => "For {subject}, there's no decision."
  }

  left = change.tail_left else return chosen
  "{chosen} After the growth at the table's new ages, what was left of it was {choice_text(:factor(left))}."
}

fn choice_text(choice: Choice) -> Text {
  match choice {
    :keep => "to keep it"
    :exclude => "to exclude it"
    :explain => "to keep and explain it"
    :average(:weighted) => "the weighted average"
    :average(:simple) => "the simple average"
    :average(:median) => "the median"
    :average(:last_3) => "the weighted average of the last 3 years"
    :average(:last_5) => "the weighted average of the last 5 years"
    :factor(factor) => "a factor of {factor.text().without_trailing_zeros()}"
    :chain_ladder => "the chain ladder"
    :loss_ratio(ratio) => "a loss ratio of {ratio.text().without_trailing_zeros()}"
  }
}
