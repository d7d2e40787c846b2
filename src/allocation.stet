// Shares out spare laptops so as to prevent the most shortages. Taking the best single move first
// can use up laptops that would have helped two other floors more, so this solves it exactly, as a
// knapsack problem.

// How many laptops were missing in each of one floor's shortages.
pub type Missing = Size where it >= 1
pub type Shortfalls = List<Missing>

// More laptops for one floor, and how many of its shortages they'd have prevented.
pub data Share { floor: Size, laptops: Missing, prevents: Size }

pub spec fn prevented(shortfalls: [Missing], extra: Int) -> Int {
  shortfalls.count(missing => missing <= extra)
}

// `extras` has each floor's extra laptops.
pub spec fn prevented_in_all(floors: [Shortfalls], extras: [Int]) -> Int {
  if floors.size == 0 or extras.size != floors.size { return 0 }
  last = floors.size - 1
  prevented_in_all(floors[..last], extras[..last]) + prevented(floors[last], extras[last])
}

pub spec fn is_within(extras: [Int], most_floors: Int, spare: Int) -> Bool {
  extras.all(extra => extra >= 0)
    and extras.count(extra => extra > 0) <= most_floors
    and extras.sum() <= spare
}

// Whether no other way to share out the laptops prevents more than `count` shortages.
pub spec fn none_prevents_more(
  floors: [Shortfalls],
  most_floors: Int,
  spare: Int,
  count: Int,
) -> Bool {
  every extras: [Int] {
    if extras.size == floors.size and is_within(extras, most_floors, spare) {
      prevented_in_all(floors, extras) <= count
    }
  }
}

// Whether each share is for a floor of its own, and prevents what it says.
pub spec fn are_true(shares: [Share], floors: [Shortfalls]) -> Bool {
  (every share in shares {
    share.floor < floors.size and share.prevents == prevented(floors[share.floor], share.laptops)
  }) and every i in 1..shares.size { shares[i - 1].floor < shares[i].floor }
}

// Of the best ways, this takes one that moves the fewest laptops.
pub fn allocate(floors: [Shortfalls], most_floors: Size, spare: Size) -> List<Share> {
  claim result.size <= most_floors and result.sum(share => share.laptops) <= spare
  claim are_true(result, floors)
  claim none_prevents_more(floors, most_floors, spare, result.sum(share => share.prevents))

  var plans =
    List.filled(most_floors + 1, List.filled(spare + 1, Plan { shares: [], score: Score {} }))
  for floor in 0..floors.size {
    // The floors are taken in one at a time, and the plans are always the best for those so far.
    invariant are_best(plans, floors[..floor], most_floors, spare)

    plans = with_floor(plans, floors[..floor + 1], most_floors, spare)
  }

  plans[most_floors][spare].shares
}

data Score { prevents: Int = 0, laptops: Int = 0 }

fn Score.plus(self, share: Share) -> Score {
  Score { prevents: @prevents + share.prevents, laptops: @laptops + share.laptops }
}

fn Score.beats(self, other: Score) -> Bool {
  @prevents > other.prevents or (@prevents == other.prevents and @laptops < other.laptops)
}

type Plan { shares: List<Share>, score: Score }
  claim @score.prevents == @shares.sum(share => share.prevents)
  claim @score.laptops == @shares.sum(share => share.laptops)

spec fn Plan.is_best(self, floors: [Shortfalls], most_floors: Int, spare: Int) -> Bool {
  @shares.size <= most_floors
    and @score.laptops <= spare
    and are_true(@shares, floors)
    and none_prevents_more(floors, most_floors, spare, @score.prevents)
}

// plans[count][laptops] is the best plan that helps at most `count` floors with that many laptops.
spec fn are_best(plans: [List<Plan>], floors: [Shortfalls], most_floors: Int, spare: Int) -> Bool {
  plans.size == most_floors + 1 and every count, row in plans {
    row.size == spare + 1 and every laptops, plan in row { plan.is_best(floors, count, laptops) }
  }
}

// Turns the best plans for all but the last floor into the best plans for all of them.
fn with_floor(
  plans: [List<Plan>],
  floors: [Shortfalls],
  most_floors: Size,
  spare: Size,
) -> List<List<Plan>> {
  proved require floors.size >= 1 and are_best(plans, floors[..floors.size - 1], most_floors, spare)
  claim are_best(result, floors, most_floors, spare)

  last = floors.size - 1
  choices = useful_shares(last, floors[last])
  List.filled_by(most_floors + 1, count => List.filled_by(spare + 1, laptops => {
    plan = best_plan(plans, choices, count, laptops)
    proof step_is_best(plans, floors, choices, most_floors, spare, count, laptops, plan)
    plan
  }))
}

// A share is only worth trying if it's exactly what some shortage was missing.
fn useful_shares(floor: Size, shortfalls: [Missing]) -> List<Share> {
  claim are_choices(result, floor, shortfalls)

  Set.of(shortfalls).keys().map(laptops => Share {
    floor,
    laptops,
    prevents: shortfalls.count(missing => missing <= laptops),
  })
}

spec fn are_choices(choices: [Share], floor: Int, shortfalls: [Missing]) -> Bool {
  (every share in choices {
    share.floor == floor and share.prevents == prevented(shortfalls, share.laptops)
  })
    and every missing in shortfalls {
      any share in choices { share.laptops == missing }
    }
}

// The new floor gets nothing, or gets one of the choices and leaves the rest to the others.
fn best_plan(plans: [List<Plan>], choices: [Share], count: Size, laptops: Size) -> Plan {
  proved require count < plans.size and every row in plans { laptops < row.size }
  claim is_best_step(result, plans, choices, count, laptops)

  var best: Share? = none, score = plans[count][laptops].score
  for done, share in choices {
    invariant score.prevents >= plans[count][laptops].score.prevents
    invariant every tried in choices[..done] {
      if count > 0 and tried.laptops <= laptops {
        score.prevents >= plans[count - 1][laptops - tried.laptops].score.prevents + tried.prevents
      }
    }

    invariant if best is some(chosen) {
      choices.has(chosen)
        and count > 0
        and chosen.laptops <= laptops
        and score.prevents
          == plans[count - 1][laptops - chosen.laptops].score.prevents + chosen.prevents
        and score.laptops
          == plans[count - 1][laptops - chosen.laptops].score.laptops + chosen.laptops
    } else {
      score == plans[count][laptops].score
    }

    if count == 0 or share.laptops > laptops { continue }
    with_share = plans[count - 1][laptops - share.laptops].score.plus(share)
    if with_share.beats(score) { (best, score) = (some(share), with_share) }
  }

  share = best else return plans[count][laptops]
  Plan { shares: plans[count - 1][laptops - share.laptops].shares + [share], score }
}

spec fn is_best_step(
  plan: Plan,
  plans: [List<Plan>],
  choices: [Share],
  count: Int,
  laptops: Int,
) -> Bool {
  if not (0 <= count < plans.size and every row in plans { 0 <= laptops < row.size }) {
    return false
  }

  plan.score.prevents >= plans[count][laptops].score.prevents
    and (every share in choices {
      if count > 0 and share.laptops <= laptops {
        plan.score.prevents
          >= plans[count - 1][laptops - share.laptops].score.prevents + share.prevents
      }
    })
    and (plan == plans[count][laptops] or any share in choices {
      count > 0
        and share.laptops <= laptops
        and plan.shares == plans[count - 1][laptops - share.laptops].shares + [share]
    })
}

proof fn step_is_best(
  plans: [List<Plan>],
  floors: [Shortfalls],
  choices: [Share],
  most_floors: Int,
  spare: Int,
  count: Int,
  laptops: Int,
  plan: Plan,
) {
  require floors.size >= 1 and are_best(plans, floors[..floors.size - 1], most_floors, spare)
  require are_choices(choices, floors.size - 1, floors[floors.size - 1])
  require is_best_step(plan, plans, choices, count, laptops)
  claim plan.is_best(floors, count, laptops)

  last = floors.size - 1
  prove every extras: [Int] {
    if extras.size == floors.size and is_within(extras, count, laptops) {
      prevented_in_all(floors, extras) <= plan.score.prevents
    }
  } by {
    (rest, extra) = (extras[..last], extras[last])
    prove extras == rest + [extra]
    prove rest.sum() >= 0
    if floors[last].filter(missing => missing <= extra).max() is some(enough) {
      prove prevented(floors[last], extra) == prevented(floors[last], enough)
      prove is_within(rest, count - 1, laptops - enough)
      prove plans[count - 1][laptops - enough].is_best(floors[..last], count - 1, laptops - enough)
    } else {
      prove prevented(floors[last], extra) == 0
      prove is_within(rest, count, laptops)
      prove plans[count][laptops].is_best(floors[..last], count, laptops)
    }
  }
}
