// Shares out spare laptops so as to prevent the most shortages. Taking the best single move first
// can use up laptops that would have helped two other floors more, so this solves it exactly, as a
// knapsack problem. It keeps at most one plan for each number of shortages prevented, so its work
// doesn't grow with the number of laptops.
part proofs/allocation

import ./shortfalls { Missing, Shortfalls, prevented }

// More laptops for one floor, and how many of its shortages they'd have prevented.
pub data Share { floor: Size, laptops: Missing, prevents: Size }

// `extras` has each floor's extra laptops.
pub spec fn prevented_in_all(floors: [Shortfalls], extras: [Int]) -> Int {
  if floors.size == 0 or extras.size != floors.size { return 0 }
  last = floors.size - 1
  prevented_in_all(floors[..last], extras[..last]) + prevented(floors[last], extras[last])
}

pub spec fn is_within(extras: [Int], most_floors: Int, spare: Int) -> Bool {
  extras.all(extra => extra >= 0)
    and extras.count(extra => extra > 0) <= most_floors
    and extras.sum() <= spare
}

// Whether no other way to share out the laptops prevents more than `count` shortages.
pub spec fn none_prevents_more(
  floors: [Shortfalls],
  most_floors: Int,
  spare: Int,
  count: Int,
) -> Bool {
  every extras: [Int] {
    if extras.size == floors.size and is_within(extras, most_floors, spare) {
      prevented_in_all(floors, extras) <= count
    }
  }
}

// Whether each share is for a floor of its own, and prevents what it says.
pub spec fn are_true(shares: [Share], floors: [Shortfalls]) -> Bool {
  (every share in shares {
    share.floor < floors.size and share.prevents == prevented(floors[share.floor], share.laptops)
  }) and every i in 1..shares.size { shares[i - 1].floor < shares[i].floor }
}

// Of the best ways, this takes one that moves the fewest laptops.
pub fn allocate(floors: [Shortfalls], most_floors: Size, spare: Size) -> List<Share> {
  claim result.size <= most_floors and result.sum(share => share.laptops) <= spare
  claim are_true(result, floors)
  claim none_prevents_more(floors, most_floors, spare, result.sum(share => share.prevents))

  var plans = List.filled(most_floors + 1, List.filled(1, Plan { shares: [], score: Score {} }))
  for floor in 0..floors.size {
    // The floors are taken in one at a time, and the plans are always the best for those so far.
    invariant plans.size == most_floors + 1
      and every count, row in plans { are_best(row, floors[..floor], count, spare) }

    plans = with_floor(plans, floors[..floor + 1], spare)
  }

  best = plans[most_floors].max_by(plan => plan.score.prevents) else panic("there's always a plan")
  best.shares
}

data Score { prevents: Int = 0, laptops: Int = 0 }

fn Score.plus(self, share: Share) -> Score {
  Score { prevents: @prevents + share.prevents, laptops: @laptops + share.laptops }
}

type Plan { shares: List<Share>, score: Score }
  claim @score.prevents == @shares.sum(share => share.prevents)
  claim @score.laptops == @shares.sum(share => share.laptops)

spec fn Plan.is_possible(self, floors: [Shortfalls], most_floors: Int, spare: Int) -> Bool {
  @shares.size <= most_floors and @score.laptops <= spare and are_true(@shares, floors)
}

// Whether one of the plans prevents at least that many, with no more laptops.
spec fn has_as_good(plans: [Plan], prevents: Int, laptops: Int) -> Bool {
  any plan in plans {
    plan.score.prevents >= prevents and plan.score.laptops <= laptops
  }
}

// Whether the plans help at most that many floors, and one is as good as any other way to do that.
spec fn are_best(plans: [Plan], floors: [Shortfalls], most_floors: Int, spare: Int) -> Bool {
  (every plan in plans { plan.is_possible(floors, most_floors, spare) }) and every extras: [Int] {
    if extras.size == floors.size and is_within(extras, most_floors, spare) {
      has_as_good(plans, prevented_in_all(floors, extras), extras.sum())
    }
  }
}

// plans[count] has the best plans that help at most `count` floors. This turns those for all but
// the last floor into those for all of them.
fn with_floor(plans: [List<Plan>], floors: [Shortfalls], spare: Size) -> List<List<Plan>> {
  proved require floors.size >= 1
    and every count, row in plans { are_best(row, floors[..floors.size - 1], count, spare) }
  claim result.size == plans.size
    and every count, row in result { are_best(row, floors, count, spare) }

  last = floors.size - 1
  choices = useful_shares(last, floors[last])
  List.filled_by(plans.size, count => {
    // The new floor gets nothing, or gets one of the choices and leaves the rest to the others.
    helping = if count == 0 { [] } else { with_a_share(plans[count - 1], choices, spare) }
    spec with_new_floor = helping
    row = worth_keeping(plans[count] + helping)
    proof step_is_best(plans, floors, choices, count, spare, with_new_floor, row)
    row
  })
}

// A share is only worth trying if it's exactly what some shortage was missing.
fn useful_shares(floor: Size, shortfalls: [Missing]) -> List<Share> {
  claim are_choices(result, floor, shortfalls)

  Set.of(shortfalls).keys().map(laptops => Share {
    floor,
    laptops,
    prevents: shortfalls.count(missing => missing <= laptops),
  })
}

spec fn are_choices(choices: [Share], floor: Int, shortfalls: [Missing]) -> Bool {
  (every share in choices {
    share.floor == floor and share.prevents == prevented(shortfalls, share.laptops)
  })
    and every missing in shortfalls {
      any share in choices { share.laptops == missing }
    }
}

// One of the plans, by its position, with one more share. `laptops` is what they move together.
data Step { plan: Size, share: Share, laptops: Int }

// Adds each choice to each plan, and returns the cheapest for each number of shortages prevented.
fn with_a_share(plans: [Plan], choices: [Share], spare: Size) -> List<Plan> {
  claim have_one_more(result, plans, choices, spare)

  most = (plans.map(plan => plan.score.prevents).max() else 0)
    + (choices.map(share => share.prevents).max() else 0)
  var cheapest = List<Step?>.filled(most + 1, none)
  for done, share in choices {
    invariant are_steps(cheapest, plans, choices, spare)
    invariant every tried in choices[..done] {
      every plan in plans { was_tried(cheapest, plan, tried, spare) }
    }

    try_share(edit cheapest, plans, share, proof_only(choices), spare)
  }

  var helping = List<Plan>()
  for done, found in cheapest {
    invariant every plan in helping { plan.is_one_more(plans, choices, spare) }
    invariant every prevents in 0..done {
      if cheapest[prevents] is some(step) { has_as_good(helping, prevents, step.laptops) }
    }

    step = found else continue
    plan = plans[step.plan]
    helping.push(Plan { shares: plan.shares + [step.share], score: plan.score.plus(step.share) })
  }

  helping
}

// Keeps each plan with that share, where it's cheaper than what's there.
fn try_share(
  edit cheapest: List<Step?>,
  plans: [Plan],
  share: Share,
  choices: ProofOnly<List<Share>>,
  spare: Size,
) {
  proved require choices.has(share) and are_steps(cheapest, plans, choices, spare)
  claim are_steps(cheapest, plans, choices, spare) and are_no_dearer(cheapest, old cheapest)
  claim every plan in plans { was_tried(cheapest, plan, share, spare) }

  for at, plan in plans {
    score = plan.score.plus(share)
    if score.laptops > spare { continue }
    if cheapest[score.prevents] is some(step) and step.laptops <= score.laptops { continue }
    cheapest[score.prevents] = Step { plan: at, share, laptops: score.laptops }
  }
}

// Drops each plan that prevents no more than one with as few laptops. A tie goes to the earlier.
fn worth_keeping(plans: [Plan]) -> List<Plan> {
  claim every plan in result { plans.has(plan) }
  claim every plan in plans { has_as_good(result, plan.score.prevents, plan.score.laptops) }

  in_order = plans.sorted_by(plan => (plan.score.laptops, -plan.score.prevents))
  var kept = List<Plan>()
  for done, plan in in_order {
    invariant every each in kept { in_order[..done].has(each) }
    invariant every each in in_order[..done] {
      has_as_good(kept, each.score.prevents, each.score.laptops)
    }

    if kept.last() is some(cheaper) and cheaper.score.prevents >= plan.score.prevents { continue }
    kept.push(plan)
  }

  kept
}
