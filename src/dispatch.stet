// Chooses which carts to send in one period, and where, so as to prevent the most shortages.
//
// No cart comes from a floor that's short, so any of them can go to any floor that is. That makes a
// larger cart always as good as a smaller, and only the first few need to be tried. Trying each of
// those on each floor would take too long in a tall building, so the floors are taken in one at a
// time, keeping the best plan for each set of carts.
import ./allocation { Missing, Shortfalls }

const most_carts = 6

pub type Limit = Int where 1 <= it <= most_carts

// A cart and a floor, each by its position.
pub data Trip { cart: Size, to: Size }

pub data Dispatch { trips: List<Trip>, prevents: Int }

// `carts` has each cart's laptops, the most first. A tie goes to fewer carts, then to the earliest,
// and then to the lowest floor for each cart in turn.
pub fn choose(carts: [Size], floors: [Shortfalls], limit: Limit) -> Dispatch {
  largest = carts.first_items(limit)
  var plans = List.filled(1 << largest.size, Plan { to: [stays; most_carts], prevents: 0 })
  for floor, shortfalls in floors {
    if not shortfalls.is_empty() { plans = with_floor(plans, largest, floor, shortfalls) }
  }

  var best = plans[0]
  for count in 1..=largest.size {
    plan = plans[first_carts(count)]
    if plan.prevents > best.prevents { best = plan }
  }

  Dispatch { trips: best.trips(), prevents: best.prevents }
}

// A set of the largest carts, with a bit for each.
type CartSet = Int where 0 <= it < 1 << most_carts

fn first_carts(count: Int) -> CartSet { (1 << count) - 1 }
fn has(set: CartSet, cart: Int) -> Bool { ((set >> cart) & 1) == 1 }
fn is_part_of(some_carts: CartSet, set: CartSet) -> Bool { (some_carts & set) == some_carts }

fn laptops_of(set: CartSet, carts: [Size]) -> Int {
  var laptops = 0
  for cart, size in carts {
    if has(set, cart) { laptops += size }
  }

  laptops
}

const stays = -1

// `to` has the floor that each of the largest carts goes to, unless it stays.
data Plan { to: [Int; most_carts], prevents: Int }

fn Plan.plus(self, sent: CartSet, floor: Size, prevents: Int) -> Plan {
  var to = @to
  for cart in 0..most_carts {
    if has(sent, cart) { to[cart] = floor }
  }

  Plan { to, prevents: @prevents + prevents }
}

fn Plan.beats(self, other: Plan) -> Bool {
  @prevents > other.prevents or (@prevents == other.prevents and @to < other.to)
}

fn Plan.trips(self) -> List<Trip> {
  var trips = List<Trip>()
  for cart, floor in @to {
    if floor != stays { trips.push(Trip { cart, to: floor }) }
  }

  trips
}

// plans[set] is the best plan that sends only carts of that set. This lets each of them help one
// more floor.
fn with_floor(plans: [Plan], carts: [Size], floor: Size, shortfalls: [Missing]) -> List<Plan> {
  gains = List.filled_by(plans.size, set => {
    laptops = laptops_of(set, carts)
    shortfalls.count(missing => missing <= laptops)
  })

  List.filled_by(plans.size, set => best_plan(plans, gains, set, floor))
}

// The new floor gets some of the set, or none, and leaves the rest to the others. gains[sent] is
// how many of its shortages those carts would prevent.
fn best_plan(plans: [Plan], gains: [Int], set: CartSet, floor: Size) -> Plan {
  var best = plans[set]
  for sent in 0..set + 1 {
    if not is_part_of(sent, set) or gains[sent] == 0 { continue }
    plan = plans[set - sent].plus(sent, floor, gains[sent])
    if plan.beats(best) { best = plan }
  }

  best
}
