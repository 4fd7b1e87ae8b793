// Why the knapsack finds the cheapest rooms.
part of planner

// ## The table's cells

spec fn cell_of(most_children: Int, adults: Int, children: Int) -> Int {
  opaque
  adults * (most_children + 1) + children
}

proof fn cells_are_apart(adults: Int, children: Int) {
  require adults >= 0, children >= 0
  claim cell_of(children, 0, 0) == 0
  claim every a in 0..adults + 1 {
    every c in 0..children + 1 { 0 <= cell_of(children, a, c) < (adults + 1) * (children + 1) }
  }

  claim every a in 0..adults + 1 {
    every c in 0..children + 1 {
      every a2 in 0..adults + 1 {
        every c2 in 0..children + 1 {
          if cell_of(children, a, c) == cell_of(children, a2, c2) { a == a2 and c == c2 }
        }
      }
    }
  }
}

spec fn Table.at(self, adults: Int, children: Int) -> Cost? {
  @costs.get(cell_of(@children, adults, children)) else none
}

spec fn is_at_most(cost: Cost?, price: Int, rooms: Int) -> Bool {
  cost is some(found) and (found.price < price or (found.price == price and found.rooms <= rooms))
}

spec fn has_no_rooms(costs: Table) -> Bool {
  every a in 0..costs.adults + 1 {
    every c in 0..costs.children + 1 {
      costs.at(a, c) == if a == 0 and c == 0 { some(Cost { price: 0, rooms: 0 }) } else { none }
    }
  }
}

// ## Adding a room

// The cost of the others, if `here` adults and as many children as fit are in the new room.
spec fn Table.rest(self, sleeps: Int, adults: Int, children: Int, here: Int) -> Cost? {
  @at(adults - here, max(children - (sleeps - here), 0))
}

// A cell has the best of what it had before, and of the new room with 1 to `tried` adults in it.
// `taken` says which that is.
spec fn is_best(
  before: Table,
  cost: Cost?,
  taken: Int,
  sleeps: Int,
  prices: [Int],
  a: Int,
  c: Int,
  tried: Int,
) -> Bool {
  0 <= taken <= tried <= prices.size
    and (if before.at(a, c) is some(was) { is_at_most(cost, was.price, was.rooms) })
    and (every here in 1..tried + 1 {
      if before.rest(sleeps, a, c, here) is some(rest) {
        is_at_most(cost, rest.price + prices[here - 1], rest.rooms + 1)
      }
    })
    and if taken == 0 {
      cost == before.at(a, c)
    } else {
      before.rest(sleeps, a, c, taken) is some(rest)
        and cost is some(now)
        and now.price == rest.price + prices[taken - 1]
        and now.rooms == rest.rooms + 1
    }
}

// What `add_room` has done by the time that its loops reach `adults`, `here` and `children`.
spec fn has_tried(
  before: Table,
  costs: [Cost?],
  taken: [u8],
  sleeps: Int,
  prices: [Int],
  adults: Int,
  here: Int,
  children: Int,
) -> Bool {
  costs.size == before.costs.size
    and taken.size == costs.size
    and (every i, each in taken {
      if each == 0 { costs[i] == before.costs[i] }
    })
    and every a in 0..before.adults + 1 {
      every c in 0..before.children + 1 {
        is_best(
          before,
          costs.get(cell_of(before.children, a, c)) else none,
          taken.get(cell_of(before.children, a, c)) else 0,
          sleeps,
          prices,
          a,
          c,
          if a > adults {
            min(prices.size, a)
          } else if a < adults {
            0
          } else if c < children {
            here
          } else {
            here - 1
          },
        )
      }
    }
}

spec fn are_prices_of(tariff: Tariff, index: Int, adults: Int, prices: [Int]) -> Bool {
  tariff.vacancies.get(index) is some(vacancy)
    and prices.size == min(min(vacancy.room.max_adults, vacancy.room.sleeps), adults)
    and every here in 1..prices.size + 1 { prices[here - 1] == room_cost(tariff, index, here) }
}

spec fn sleeps_of(tariff: Tariff, index: Int) -> Int {
  tariff.vacancies.get(index)?.room.sleeps else 0
}

// `after` is `before` with one more room of this type.
spec fn has_added(
  tariff: Tariff,
  before: Table,
  after: Table,
  taken: [u8],
  prices: [Int],
  index: Int,
) -> Bool {
  after.adults == before.adults
    and after.children == before.children
    and are_prices_of(tariff, index, before.adults, prices)
    and has_tried(before, after.costs, taken, sleeps_of(tariff, index), prices, 0, 1, 0)
}

// ## No plan costs less than its cell

// The plan has only rooms of the types before `index`, and up to `used` of that one.
spec fn is_within(tariff: Tariff, plan: [PlannedRoom], index: Int, used: Int) -> Bool {
  can_be_had(tariff, plan)
    and (every room in plan { room.vacancy <= index })
    and plan.count(room => room.vacancy == index) <= used
}

// Whether the cell for the plan's adults, and for `children` if it has room for them, is as good.
spec fn beats(tariff: Tariff, costs: Table, plan: [PlannedRoom], children: Int) -> Bool {
  if plan.sum(room => room.adults) <= costs.adults
      and 0 <= children <= costs.children
      and children <= plan.sum(room => room.children) {
    is_at_most(costs.at(plan.sum(room => room.adults), children), cost_of(tariff, plan), plan.size)
  }
}

spec fn beats_all(tariff: Tariff, costs: Table, index: Int, used: Int) -> Bool {
  opaque
  every plan: List<PlannedRoom> {
    every children in 0..costs.children + 1 {
      if is_within(tariff, plan, index, used) { beats(tariff, costs, plan, children) }
    }
  }
}

proof fn one_more_room(
  tariff: Tariff,
  before: Table,
  after: Table,
  taken: [u8],
  prices: [Int],
  index: Int,
  used: Int,
) {
  require has_added(tariff, before, after, taken, prices, index)
  require used >= 0, beats_all(tariff, before, index, used)
  claim beats_all(tariff, after, index, used + 1)

  prove every plan: List<PlannedRoom> {
    every children in 0..after.children + 1 {
      if is_within(tariff, plan, index, used + 1) { beats(tariff, after, plan, children) }
    }
  } by {
    spec adults = plan.sum(room => room.adults)
    if adults <= after.adults and children <= plan.sum(room => room.children) {
      prove is_best(
        before,
        after.at(adults, children),
        taken.get(cell_of(before.children, adults, children)) else 0,
        sleeps_of(tariff, index),
        prices,
        adults,
        children,
        min(prices.size, adults),
      )
      if plan.find_where(room => room.vacancy == index) is some(at) {
        // Without one room of this type, it's a plan that the table already beat.
        spec rest = plan.without(at)
        spec others = max(children - (sleeps_of(tariff, index) - plan[at].adults), 0)
        without_a_room(tariff, plan, at, used)
        prove fits(tariff, plan[at])
        prove beats(tariff, before, rest, others)
        prove is_at_most(
          before.rest(sleeps_of(tariff, index), adults, children, plan[at].adults),
          cost_of(tariff, rest),
          rest.size,
        )
        prove beats(tariff, after, plan, children)
      }
    }
  }
}

proof fn without_a_room(tariff: Tariff, plan: [PlannedRoom], at: Int, used: Int) {
  require 0 <= at < plan.size, is_within(tariff, plan, plan[at].vacancy, used + 1)

  spec rest = plan.without(at)
  claim is_within(tariff, rest, plan[at].vacancy, used)
  claim rest.sum(room => room.adults) == plan.sum(room => room.adults) - plan[at].adults
  claim rest.sum(room => room.children) == plan.sum(room => room.children) - plan[at].children
  claim cost_of(tariff, rest)
    == cost_of(tariff, plan) - room_cost(tariff, plan[at].vacancy, plan[at].adults)
}

// A room that changed no cell can be added any number of times.
proof fn more_rooms_wouldnt_help(
  tariff: Tariff,
  costs: Table,
  taken: [u8],
  prices: [Int],
  index: Int,
  used: Int,
  most: Int,
) {
  require has_added(tariff, costs, costs, taken, prices, index)
  require 0 <= used <= most, beats_all(tariff, costs, index, used)
  claim beats_all(tariff, costs, index, most)
  decreases most - used

  if used < most {
    one_more_room(tariff, costs, costs, taken, prices, index, used)
    more_rooms_wouldnt_help(tariff, costs, taken, prices, index, used + 1, most)
  }
}

// No plan has more rooms of a type than are left, or than there are adults.
proof fn on_to_the_next_type(tariff: Tariff, costs: Table, index: Int) {
  require 0 <= index < tariff.vacancies.size

  spec most = min(tariff.vacancies[index].available, costs.adults)

  require beats_all(tariff, costs, index, most)

  claim beats_all(tariff, costs, index + 1, 0)

  prove every plan: List<PlannedRoom> {
    if is_within(tariff, plan, index + 1, 0) and plan.sum(room => room.adults) <= costs.adults {
      is_within(tariff, plan, index, most)
    }
  } by {
    prove every room in plan { room.adults >= 1 }
  }
}

proof fn the_last_cell_is_best(tariff: Tariff, costs: Table) {
  require beats_all(tariff, costs, tariff.vacancies.size, 0)
  require costs.adults == tariff.stay.adult_count(),
    costs.adults + costs.children == tariff.beds_needed()
  claim every rival: List<PlannedRoom> {
    if suits(tariff, rival) {
      is_at_most(costs.at(costs.adults, costs.children), cost_of(tariff, rival), rival.size)
    }
  }
}

// ## Each cell's cost is that of the rooms that its steps lead to

spec fn leads_to(
  tariff: Tariff,
  most_children: Int,
  steps: [Step],
  adults: Int,
  children: Int,
  price: Int,
  rooms: Int,
) -> Bool {
  step = steps.last() else return adults == 0 and children == 0 and price == 0 and rooms == 0
  earlier = steps[..steps.size - 1]
  here = step.adults_by_cell.get(cell_of(most_children, adults, children)) else 0
  if here == 0 {
    return leads_to(tariff, most_children, earlier, adults, children, price, rooms)
  }

  tariff.vacancies.get(step.vacancy) is some(vacancy)
    and here <= min(vacancy.room.max_adults, vacancy.room.sleeps)
    and leads_to(
      tariff,
      most_children,
      earlier,
      adults - here,
      max(children - (sleeps_of(tariff, step.vacancy) - here), 0),
      price - room_cost(tariff, step.vacancy, here),
      rooms - 1,
    )
}

spec fn are_left(tariff: Tariff, steps: [Step]) -> Bool {
  every at, vacancy in tariff.vacancies {
    steps.count(step => step.vacancy == at) <= vacancy.available
  }
}

spec fn is_traceable(tariff: Tariff, costs: Table, steps: [Step]) -> Bool {
  opaque
  every a in 0..costs.adults + 1 {
    every c in 0..costs.children + 1 {
      if costs.at(a, c) is some(cost) {
        leads_to(tariff, costs.children, steps, a, c, cost.price, cost.rooms)
      }
    }
  }
}

proof fn one_more_step(
  tariff: Tariff,
  before: Table,
  after: Table,
  prices: [Int],
  steps: [Step],
  step: Step,
) {
  require has_added(tariff, before, after, step.adults_by_cell, prices, step.vacancy)
  require is_traceable(tariff, before, steps)
  claim is_traceable(tariff, after, steps + [step])
}
