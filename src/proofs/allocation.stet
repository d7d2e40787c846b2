// The terms and the lemma behind the claims of `allocate`.
part of allocation

// Whether each step is in the place for the shortages that it prevents, and is within the spare.
spec fn are_steps(cheapest: [Step?], plans: [Plan], choices: [Share], spare: Int) -> Bool {
  every prevents, found in cheapest {
    if found is some(step) {
      step.plan < plans.size
        and choices.has(step.share)
        and prevents == plans[step.plan].score.prevents + step.share.prevents
        and step.laptops == plans[step.plan].score.laptops + step.share.laptops
        and step.laptops <= spare
    }
  }
}

spec fn has_step(cheapest: [Step?], prevents: Int, laptops: Int) -> Bool {
  0 <= prevents < cheapest.size and cheapest[prevents] is some(step) and step.laptops <= laptops
}

spec fn was_tried(cheapest: [Step?], plan: Plan, share: Share, spare: Int) -> Bool {
  plan.score.laptops + share.laptops > spare
    or has_step(cheapest, plan.score.prevents + share.prevents, plan.score.laptops + share.laptops)
}

spec fn are_no_dearer(now: [Step?], before: [Step?]) -> Bool {
  every prevents, found in before {
    if found is some(step) { has_step(now, prevents, step.laptops) }
  }
}

spec fn Plan.is_one_more(self, plans: [Plan], choices: [Share], spare: Int) -> Bool {
  @score.laptops <= spare and any plan in plans {
    any share in choices { @shares == plan.shares + [share] }
  }
}

// Whether each is one of the plans with one of the choices, and no other such pair does better.
spec fn have_one_more(helping: [Plan], plans: [Plan], choices: [Share], spare: Int) -> Bool {
  (every plan in helping { plan.is_one_more(plans, choices, spare) }) and every share in choices {
    every plan in plans {
      plan.score.laptops + share.laptops > spare
        or has_as_good(
          helping,
          plan.score.prevents + share.prevents,
          plan.score.laptops + share.laptops,
        )
    }
  }
}

proof fn step_is_best(
  plans: [List<Plan>],
  floors: [Shortfalls],
  choices: [Share],
  count: Int,
  spare: Int,
  helping: [Plan],
  row: [Plan],
) {
  require floors.size >= 1 and 0 <= count < plans.size
  require are_best(plans[count], floors[..floors.size - 1], count, spare)
  require are_choices(choices, floors.size - 1, floors[floors.size - 1])
  require if count == 0 {
    helping.is_empty()
  } else {
    are_best(plans[count - 1], floors[..floors.size - 1], count - 1, spare)
      and have_one_more(helping, plans[count - 1], choices, spare)
  }

  require every plan in row { plans[count].has(plan) or helping.has(plan) }
  require every plan in plans[count] { has_as_good(row, plan.score.prevents, plan.score.laptops) }
  require every plan in helping { has_as_good(row, plan.score.prevents, plan.score.laptops) }
  claim are_best(row, floors, count, spare)

  last = floors.size - 1
  prove every extras: [Int] {
    if extras.size == floors.size and is_within(extras, count, spare) {
      has_as_good(row, prevented_in_all(floors, extras), extras.sum())
    }
  } by {
    (rest, extra) = (extras[..last], extras[last])
    before = prevented_in_all(floors[..last], rest)
    if floors[last].filter(missing => missing <= extra).max() is some(enough) {
      prove prevented(floors[last], extra) == prevented(floors[last], enough)
      prove count >= 1 and is_within(rest, count - 1, spare)
      prove has_as_good(plans[count - 1], before, rest.sum())
      prove any share in choices {
        share.laptops == enough and share.prevents == prevented(floors[last], extra)
      }

      prove has_as_good(helping, before + prevented(floors[last], extra), rest.sum() + enough)
    } else {
      // The extra laptops prevent nothing, so a plan that gives this floor none does as well.
      prove has_as_good(plans[count], before, rest.sum())
    }
  }
}
