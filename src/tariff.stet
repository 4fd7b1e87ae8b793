// What one hotel charges for one stay, piece by piece, before the party is divided among rooms.
import ./hotel { Cents, Fee, Hotel, RoomType }
import ./stay { Age, Stay, is_adult }
import ./terms
import ./vacancy { Vacancy }

pub type Tariff {
  pub readonly hotel: read Hotel,
  pub readonly stay: read Stay,
  pub readonly vacancies: List<Vacancy>,
  pub readonly is_free: List<Bool>,  // one for each night
}
  claim @is_free.size == @stay.nights.size
  claim every night, is_free in @is_free { is_free == terms.is_free(@hotel, @stay, night) }
  claim every each in @vacancies { each.prices.size == @stay.nights.size }
  claim vacancy.are_all_of(@vacancies, @hotel, @stay)

pub fn Tariff.new(hotel: Hotel, stay: Stay) -> Tariff {
  claim identical(result.hotel, hotel) and identical(result.stay, stay)

  is_free = List.filled_by(stay.nights.size, night => is_free_night(hotel, stay, night))
  Tariff { hotel, stay, vacancies: vacancy.find_all(hotel, stay), is_free }
}

// The first night is night 0.
fn is_free_night(hotel: Hotel, stay: Stay, night: Size) -> Bool {
  claim result == terms.is_free(hotel, stay, night)

  date = stay.nights[night]
  hotel.free_nights.any(offer => offer.first <= date <= offer.last and (night + 1) % offer.nth == 0)
}

pub fn Tariff.paid_nights(self) -> Size { @is_free.count(is_free => not is_free) }

pub fn Tariff.is_in_cot(self, age: Age) -> Bool { age < @hotel.cots_under }

// How many of the party count toward their rooms' `sleeps`.
pub fn Tariff.beds_needed(self) -> Size {
  claim result == @stay.ages.count(age => age >= @hotel.cots_under)

  @stay.ages.count(age => not @is_in_cot(age))
}

// The price of a room for the whole stay, before extra adults, children and fees.
pub fn Tariff.base_price(self, vacancy: Vacancy) -> Int {
  claim result == @exact_base(vacancy, vacancy.prices.size)

  var total = 0
  for night, price in vacancy.prices {
    if not @is_free[night] { total += price }
  }

  total
}

// What a room's extra adults pay for a night.
pub fn extra_adult_charge(room: RoomType, adults: Size) -> Int {
  claim result >= 0

  max(adults - room.included_adults, 0) * room.extra_adult
}

// What a guest pays for a night as a child, in any room. One who is too young for every charge
// stays free.
pub fn Tariff.child_charge(self, age: Age) -> Cents {
  claim every guest, each in @stay.ages {
    if each == age { result == terms.child_charge(@hotel, @stay, guest) }
  }

  if is_adult(age) { return 0 }
  @hotel.child_charges.last_where(charge => charge.from_age <= age)?.price else 0
}

// Fees are due on free nights too.
pub fn Tariff.fee_amount(self, fee: Fee, room_count: Size) -> Int {
  claim result == terms.fee_amount(fee, @stay, room_count)

  fee.amount * match fee.per {
    :stay => 1
    :room => room_count
    :room_night => room_count * @stay.nights.size
    :adult_night => @stay.adult_count() * @stay.nights.size
  }
}

pub fn Tariff.fee_total(self, room_count: Size) -> Int {
  claim result == @exact_fees(room_count)

  var total = 0
  for fee in @hotel.fees { total += @fee_amount(fee, room_count) }

  total
}

// ## The same amounts for proofs, whose numbers can't overflow

// The base price of a room's first `count` nights.
pub spec fn Tariff.exact_base(self, vacancy: Vacancy, count: Int) -> Int {
  claim result >= 0

  if count <= 0 { return 0 }
  price = if @is_free.get(count - 1) == false { vacancy.prices.get(count - 1) else 0 } else { 0 }
  @exact_base(vacancy, count - 1) + price
}

pub spec fn Tariff.exact_fees(self, room_count: Int) -> Int {
  @hotel.fees.sum(fee => terms.fee_amount(fee, @stay, room_count))
}
