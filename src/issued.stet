// The plans that the planner has issued, and what it knows of whether each one reached the
// satellite.
import ./messages { Plan, Status }
import ./mission { PassId }

pub type Fate = unknown | aboard | missed

// `receipt_count` is how many receipts the archive had when the plan was made.
pub data Issued { plan: Frozen<Plan>, receipt_count: Size, fate: Fate = :unknown }

// Takes in the status that a station heard during `pass`. Reports may come in any order.
pub fn Issued.learn(edit self, pass: PassId, status: Status?) {
  if pass < @plan.carrier { return }
  heard = status else {
    // Silence is only a sign that the plan missed, so the satellite's own word overrules it.
    if pass == @plan.carrier and @fate is :unknown { @fate = :missed }
    return
  }

  match heard.plan {
    some(number) if number == @plan.number => @fate = :aboard
    some(number) if number > @plan.number => {}
    else => @fate = :missed
  }
}

// The plan that the satellite should be following during a pass, as far as the planner can tell.
pub fn plan_expected_in(history: [Issued], pass: PassId) -> Frozen<Plan>? {
  claim (result is none)
    == every entry in history { entry.plan.carrier > pass or entry.fate == :missed }

  // The planner never counts on a plan that goes up after the pass, or that it has given up on.
  claim if result is some(plan) {
    any entry in history {
      entry.plan == plan and plan.carrier <= pass and entry.fate != :missed
    }
  }

  (try history.last_where(entry => entry.plan.carrier <= pass and entry.fate is not :missed)).plan
}

// How many of the archive's first receipts the satellite is known to have. Each command carries all
// the others, so one that's aboard leaves no gap.
pub fn receipts_delivered(history: [Issued]) -> Size {
  history.last_where(entry => entry.fate is :aboard)?.receipt_count else 0
}
