// Finds the cheapest rooms for a party. A child pays the same in any room, so only the numbers of
// adults and children matter here. Any room takes cots, so the children in them are left out.
//
// It's a knapsack. The rooms are considered one at a time, and a table keeps the least that those
// so far would cost for each number of adults and of children.
part proofs/planner

import ./tariff { Tariff, extra_adult_charge }

// `vacancy` is a position in the tariff's vacancies.
pub data PlannedRoom { vacancy: Size, adults: Size, children: Size }

// Of two plans at one price, the one with fewer rooms is better, since it keeps the party together.
data Cost is Ordered { price: Int, rooms: Size }

// Which cells of the table one room improved. For each, it has the number of adults that it took,
// and for the others it has 0.
data Step { vacancy: Size, adults_by_cell: List<u8> }

type Table { adults: Size, children: Size, costs: List<Cost?> }
  claim @costs.size == (@adults + 1) * (@children + 1)

fn Table.new(adults: Size, children: Size) -> Table {
  claim result.adults == adults and result.children == children and has_no_rooms(result)

  var costs = List<Cost?>.filled((adults + 1) * (children + 1), none)
  costs[0] = Cost { price: 0, rooms: 0 }
  Table { adults, children, costs }
}

fn Table.cell(self, adults: Size, children: Size) -> Size {
  claim result == cell_of(@children, adults, children)

  adults * (@children + 1) + children
}

// Considers one more room, whose price with n adults is `prices[n - 1]`. Returns the number of
// adults that it takes in each cell.
fn Table.add_room(edit self, sleeps: Size, prices: [Int]) -> List<u8> {
  proved require prices.size <= sleeps
  claim @adults == old @adults and @children == old @children
  claim has_tried(old self, @costs, result, sleeps, prices, 0, 1, 0)
  claim if result.all(taken => taken == 0) { @costs == old @costs }

  var taken = List.filled(@costs.size, u8(0))
  spec before = self
  proof cells_are_apart(@adults, @children)

  // Going down, a cell only reads those that don't have this room yet, so it's used at most once.
  for adults in reverse 1..=@adults {
    invariant has_tried(before, @costs, taken, sleeps, prices, adults, 1, 0)

    for here in 1..=min(prices.size, adults) {
      invariant has_tried(before, @costs, taken, sleeps, prices, adults, here, 0)

      for children in 0..=@children {
        invariant has_tried(before, @costs, taken, sleeps, prices, adults, here, children)

        rest = @costs[@cell(adults - here, max(children - (sleeps - here), 0))] else continue
        cost = Cost { price: rest.price + prices[here - 1], rooms: rest.rooms + 1 }
        cell = @cell(adults, children)
        if @costs[cell] is some(best) and best <= cost { continue }
        @costs[cell] = cost
        taken[cell] = u8(here)
      }
    }
  }

  taken
}

// The plan has a place for just the party's adults and children, in rooms that can be had.
pub spec fn suits(tariff: Tariff, plan: [PlannedRoom]) -> Bool {
  can_be_had(tariff, plan)
    and plan.sum(room => room.adults) == tariff.stay.adult_count()
    and plan.sum(room => room.children) == tariff.beds_needed() - tariff.stay.adult_count()
}

pub spec fn can_be_had(tariff: Tariff, plan: [PlannedRoom]) -> Bool {
  (every room in plan { fits(tariff, room) }) and every at, vacancy in tariff.vacancies {
    plan.count(room => room.vacancy == at) <= vacancy.available
  }
}

pub spec fn fits(tariff: Tariff, room: PlannedRoom) -> Bool {
  tariff.vacancies.get(room.vacancy) is some(vacancy)
    and 1 <= room.adults <= vacancy.room.max_adults
    and room.adults + room.children <= vacancy.room.sleeps
}

// The part of a price that depends on the plan.
pub spec fn cost_of(tariff: Tariff, plan: [PlannedRoom]) -> Int {
  plan.sum(room => room_cost(tariff, room.vacancy, room.adults))
}

pub spec fn room_cost(tariff: Tariff, at: Int, adults: Int) -> Int {
  opaque
  vacancy = tariff.vacancies.get(at) else return 0
  extra = max(adults - vacancy.room.included_adults, 0) * vacancy.room.extra_adult
  tariff.exact_base(vacancy, vacancy.prices.size)
    + (tariff.exact_fees(1) - tariff.exact_fees(0))
    + tariff.paid_nights() * extra
}

pub spec fn is_as_good(tariff: Tariff, plan: [PlannedRoom], rival: [PlannedRoom]) -> Bool {
  cost_of(tariff, plan) < cost_of(tariff, rival)
    or (cost_of(tariff, plan) == cost_of(tariff, rival) and plan.size <= rival.size)
}

// Returns none if the hotel can't take the party.
pub fn cheapest_rooms(tariff: Tariff) -> List<PlannedRoom>? {
  claim if result is some(plan) { suits(tariff, plan) }
  claim every rival: List<PlannedRoom> {
    if suits(tariff, rival) { result is some(plan) and is_as_good(tariff, plan, rival) }
  }

  adults = tariff.stay.adult_count()
  children = tariff.beds_needed() - adults
  paid_nights = tariff.paid_nights()
  fees_per_room = tariff.fee_total(1) - tariff.fee_total(0)

  var costs = Table(adults, children), steps = List<Step>()
  for index, vacancy in tariff.vacancies {
    // No plan of the types so far is cheaper than its cell, and the steps lead to each cell's cost.
    invariant beats_all(tariff, costs, index, 0) and is_traceable(tariff, costs, steps)
    invariant are_left(tariff, steps) and every each in steps { each.vacancy < index }

    room = vacancy.room
    base = tariff.base_price(vacancy) + fees_per_room
    prices = List.filled_by(
      min(min(room.max_adults, room.sleeps), adults),
      i => base + paid_nights * extra_adult_charge(room, i + 1),
    )

    prove are_prices_of(tariff, index, adults, prices)

    most = min(vacancy.available, adults)
    for used in 0..most {
      invariant beats_all(tariff, costs, index, used) and is_traceable(tariff, costs, steps)
      invariant steps.count(each => each.vacancy == index) == used

      spec before = costs
      adults_by_cell = costs.add_room(room.sleeps, prices)
      if adults_by_cell.all(taken => taken == 0) {
        proof more_rooms_wouldnt_help(tariff, costs, adults_by_cell, prices, index, used, most)
        break  // Nor would another like it help.
      }

      proof one_more_room(tariff, before, costs, adults_by_cell, prices, index, used)
      step = Step { vacancy: index, adults_by_cell }
      proof one_more_step(tariff, before, costs, prices, steps, step)
      steps.push(step)
    }

    proof on_to_the_next_type(tariff, costs, index)
  }

  proof the_last_cell_is_best(tariff, costs)
  if costs.costs[costs.cell(adults, children)] is none { return none }
  trace_back(tariff, costs, steps)
}

// Undoes the steps from the whole party's cell, to list the rooms that make up its cost.
fn trace_back(tariff: Tariff, costs: Table, steps: [Step]) -> List<PlannedRoom> {
  proved require is_traceable(tariff, costs, steps) and are_left(tariff, steps)
  proved require costs.at(costs.adults, costs.children) is not none

  spec price = costs.at(costs.adults, costs.children)?.price else 0
  spec count = costs.at(costs.adults, costs.children)?.rooms else 0

  claim cost_of(tariff, result) == price and result.size == count and can_be_had(tariff, result)
  claim result.sum(room => room.adults) == costs.adults
  claim result.sum(room => room.children) == costs.children

  var rooms = List<PlannedRoom>(), adults_left = costs.adults, children_left = costs.children
  for at, step in reverse steps {
    spec price_left = price - cost_of(tariff, rooms)
    spec rooms_left = count - rooms.size

    invariant leads_to(
      tariff,
      costs.children,
      steps[..at],
      adults_left,
      children_left,
      price_left,
      rooms_left,
    )
    invariant rooms.sum(room => room.adults) + adults_left == costs.adults
    invariant rooms.sum(room => room.children) + children_left == costs.children
    invariant every room in rooms { fits(tariff, room) }
    invariant every kind in 0..tariff.vacancies.size {
      rooms.count(room => room.vacancy == kind) <= steps[at..].count(each => each.vacancy == kind)
    }

    adults = Size(step.adults_by_cell[costs.cell(adults_left, children_left)])
    if adults == 0 { continue }
    children = min(children_left, tariff.vacancies[step.vacancy].room.sleeps - adults)
    rooms.push(PlannedRoom { vacancy: step.vacancy, adults, children })
    adults_left -= adults
    children_left -= children
  }

  rooms.reverse()
  rooms
}
