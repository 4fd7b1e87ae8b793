// Finds the cheapest rooms for a party. A child pays the same in any room, so only the numbers of
// adults and children matter here.
//
// It's a knapsack. The rooms are considered one at a time, and a table keeps the least that those
// so far would cost for each number of adults and of children.
import ./tariff { Tariff, extra_adult_charge }

// `vacancy` is a position in the tariff's vacancies.
pub data PlannedRoom { vacancy: Size, adults: Size, children: Size }

// Of two plans at one price, the one with fewer rooms is better, since it keeps the party together.
data Cost is Ordered { price: Int, rooms: Size }

// Which cells of the table one room improved. For each, it has the number of adults that it took,
// and for the others it has 0.
data Step { vacancy: Size, adults_by_cell: List<u8> }

type Table { adults: Size, children: Size, costs: List<Cost?> }

fn Table.new(adults: Size, children: Size) -> Table {
  var costs = List<Cost?>.filled((adults + 1) * (children + 1), none)
  costs[0] = Cost { price: 0, rooms: 0 }
  Table { adults, children, costs }
}

fn Table.cell(self, adults: Size, children: Size) -> Size { adults * (@children + 1) + children }

// Considers one more room, whose price with n adults is `prices[n - 1]`. Returns the number of
// adults that it takes in each cell.
fn Table.add_room(edit self, sleeps: Size, prices: [Int]) -> List<u8> {
  var taken = List.filled(@costs.size, u8(0))

  // Going down, a cell only reads those that don't have this room yet, so it's used at most once.
  for adults in reverse 1..=@adults {
    for here in 1..=min(prices.size, adults) {
      for children in 0..=@children {
        rest = @costs[@cell(adults - here, max(children - (sleeps - here), 0))] else continue
        cost = Cost { price: rest.price + prices[here - 1], rooms: rest.rooms + 1 }
        cell = @cell(adults, children)
        if @costs[cell] is some(best) and best <= cost { continue }
        @costs[cell] = cost
        taken[cell] = u8(here)
      }
    }
  }

  taken
}

// Returns none if the hotel can't take the party.
pub fn cheapest_rooms(tariff: Tariff) -> List<PlannedRoom>? {
  adults = tariff.stay.adult_count()
  children = tariff.stay.ages.size - adults
  paid_nights = tariff.paid_nights()
  fees_per_room = tariff.fee_total(1) - tariff.fee_total(0)

  var costs = Table(adults, children), steps = List<Step>()
  for index, vacancy in tariff.vacancies {
    room = vacancy.room
    base = tariff.base_price(vacancy) + fees_per_room
    prices = List.filled_by(
      min(min(room.max_adults, room.sleeps), adults),
      i => base + paid_nights * extra_adult_charge(room, i + 1),
    )

    for _ in 0..min(vacancy.available, adults) {
      adults_by_cell = costs.add_room(room.sleeps, prices)
      if adults_by_cell.all(taken => taken == 0) { break }  // Nor would another like it help.
      steps.push(Step { vacancy: index, adults_by_cell })
    }
  }

  if costs.costs[costs.cell(adults, children)] is none { return none }
  trace_back(tariff, costs, steps)
}

// Undoes the steps from the whole party's cell, to list the rooms that make up its cost.
fn trace_back(tariff: Tariff, costs: Table, steps: [Step]) -> List<PlannedRoom> {
  var rooms = List<PlannedRoom>(), adults_left = costs.adults, children_left = costs.children
  for step in reverse steps {
    adults = Size(step.adults_by_cell[costs.cell(adults_left, children_left)])
    if adults == 0 { continue }
    children = min(children_left, tariff.vacancies[step.vacancy].room.sleeps - adults)
    rooms.push(PlannedRoom { vacancy: step.vacancy, adults, children })
    adults_left -= adults
    children_left -= children
  }

  rooms.reverse()
  rooms
}
