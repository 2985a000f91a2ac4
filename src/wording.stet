// The sentences that actuaries and reviewers read.
import ./choices { Subject }
import ./questions { Question }

fn subject_text(subject: Subject) -> Text {
  match subject {
    :ratio(id) => "{id.year}'s ratio from {id.from} to {id.to} months"
    :average(span) => "growth from {span.from} to {span.to} months"
    :tail => "growth after the last age"
  }
}

pub fn prompt(question: Question) -> Text {
  subject = subject_text(question.subject)
  why = match question.reason {
    :payments_fell => "{subject} shows payments falling."
    :far_from_others => "{subject} is far from the other years' ratios."
    :figures_changed => "The figures behind the last decision on {subject} have changed."
    :averages_differ => "The averages of {subject} differ."
    :nothing_to_average => "There are no ratios to average for {subject}."
    :later_growth => "Claims may go on growing after the table's last age."
  }

  request = match question.subject {
    :ratio(_) => "Keep it, exclude it, or explain it."
    :average(_) if question.reason == :nothing_to_average => "Give a factor."
    :average(_) => "Choose an average, or give a factor."
    :tail => "Give a factor to allow for that."
  }

  "{why} {request}"
}
