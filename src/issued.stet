// The plans that the planner has issued, and what it knows of whether each one reached the
// satellite.
import ./messages { Plan, Status }
import ./mission { PassId }

pub type Delivery = unknown | aboard | missed

// `receipt_count` is how many receipts the archive had when the plan was made.
pub data Issued { plan: Frozen<Plan>, receipt_count: Size, delivery: Delivery = :unknown }

// The plan should be up by now, but the satellite has never named it and follows an older one or
// none, or nothing was heard in its carrier and nothing else is known.
spec fn shows_miss(entry: Issued, pass: PassId, status: Status?) -> Bool {
  heard = status else return pass == entry.plan.carrier and entry.delivery == :unknown
  entry.delivery != :aboard
    and pass >= entry.plan.carrier
    and (heard.plan is not some(number) or number < entry.plan.number)
}

pub spec fn delivery_after(entry: Issued, pass: PassId, status: Status?) -> Delivery {
  if pass >= entry.plan.carrier and status?.plan == entry.plan.number { return :aboard }
  if shows_miss(entry, pass, status) { :missed } else { entry.delivery }
}

// Takes in the status that a station heard during `pass`. Reports may come in any order.
pub fn Issued.learn(edit self, pass: PassId, status: Status?) {
  claim identical(self, Issued { ..old self, delivery: delivery_after(old self, pass, status) })

  // Only the satellite's naming this very plan puts it aboard, and nothing takes that back.
  claim if @delivery == :aboard { old @delivery == :aboard or status?.plan == @plan.number }
  claim if old @delivery == :aboard { @delivery == :aboard }

  // If the plan got through late, a status that was settled before then may still come in.
  if pass < @plan.carrier or @delivery is :aboard { return }
  heard = status else {
    // Silence is only a sign that the plan missed, so the satellite's own word overrules it.
    if pass == @plan.carrier { @delivery = :missed }
    return
  }

  match heard.plan {
    some(number) if number == @plan.number => @delivery = :aboard
    some(number) if number > @plan.number => {}
    else => @delivery = :missed
  }
}

// The plan that the satellite should be following during a pass, as far as the planner can tell.
pub fn plan_expected_in(history: [Issued], pass: PassId) -> Frozen<Plan>? {
  claim (result is none)
    == every entry in history { entry.plan.carrier > pass or entry.delivery == :missed }

  // The planner never counts on a plan that goes up after the pass, or that it has given up on. Of
  // the others, it counts on the newest.
  claim if result is some(plan) {
    any at, entry in history {
      entry.plan == plan
        and plan.carrier <= pass
        and entry.delivery != :missed
        and every newer in history[at + 1..] {
          newer.plan.carrier > pass or newer.delivery == :missed
        }
    }
  }

  (try history.last_where(
    entry => entry.plan.carrier <= pass and entry.delivery is not :missed
  )).plan
}

// How many of the archive's first receipts the satellite is known to have. Each command carries all
// the others, so one that's aboard leaves no gap.
pub fn receipts_delivered(history: [Issued]) -> Size {
  claim result == 0
    or any entry in history { entry.delivery == :aboard and entry.receipt_count == result }

  history.last_where(entry => entry.delivery is :aboard)?.receipt_count else 0
}
