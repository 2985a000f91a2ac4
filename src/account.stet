// An account of how an estimate moved, which always adds up.
import server/store
import ./choices { Choice, Subject }
import ./growth { Factor }

// A subject whose choice differs from last quarter's, or a tail that differs from what was left of
// it. A choice of none means that no decision stands.
pub data Judgment {
  subject: Subject,
  before: Choice?,
  after: Choice?,

  // What was left of last quarter's tail, if the table's new ages used some of it up.
  tail_left: Factor? = none,
}

pub type Cause =
  | corrections
  | dropped_years
  | payments
  | experience
  | new_ratios
  | premiums
  | new_years
  | judgment(Judgment)

pub fn Cause.label(self) -> Str {
  match self {
    :corrections => "corrections"
    :dropped_years => "dropped_years"
    :payments => "payments"
    :experience => "experience"
    :new_ratios => "new_ratios"
    :premiums => "premiums"
    :new_years => "new_years"
    :judgment(_) => "judgment"
  }
}

pub data Movement { cause: Cause, cents: Int }

pub type Account {
  pub readonly opening: Int,
  pub readonly movements: List<Movement>,
  pub readonly closing: Int,
}
  claim @movements.sum(movement => movement.cents) == @closing - @opening

pub Account is store.Row

pub fn Account.new(opening: Int) -> Account { Account { opening, movements: [], closing: opening } }

// All that the account lists under payments.
pub spec fn Account.payments(self) -> Int {
  @movements.sum(movement => if movement.cause is :payments { movement.cents } else { 0 })
}

pub spec fn Account.lists(self, change: Judgment) -> Bool {
  any movement in @movements {
    movement.cause is :judgment(it)
      and (it.subject, it.before, it.after) == (change.subject, change.before, change.after)
  }
}

pub spec fn Account.keeps_listing(self, earlier: Account) -> Bool {
  every change: Judgment {
    if earlier.lists(change) { @lists(change) }
  }
}

// A movement is the difference between two estimates in whole cents, so nothing is lost to
// rounding. One of zero is left out, unless it's a change of mind that a reviewer should see.
pub fn Account.move_to(edit self, estimate: Int, take cause: Cause) {
  claim @closing == estimate and @opening == old @opening
  claim @payments()
    == (old self).payments() + if old cause is :payments { estimate - old @closing } else { 0 }
  claim @keeps_listing(old self)
  claim if old cause is :judgment(change) and change.before != change.after { @lists(change) }

  is_changed_choice = cause is :judgment(judgment) and judgment.before != judgment.after
  if estimate == @closing and not is_changed_choice { return }

  @movements.push(Movement { cause, cents: estimate - @closing })
  @closing = estimate
}

// A step that's too large to work out has no estimate, and moves nothing. So its amount falls to
// the next step that has one.
pub fn Account.add_step(edit self, estimate: Int?, take cause: Cause) {
  @move_to(estimate else @closing, cause)
}
