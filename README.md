# Hotel stay quotes
A TCP server that prices a stay at every hotel in a city. It divides the party among rooms, applies each hotel's restrictions and streams the full prices, starting with the hotels that could be cheapest. A notice says when the top results are settled, so that the caller can cancel the rest. One connection carries many searches at once.

    stet build
    tmp/main --listen 127.0.0.1:7000 --hotels sample/hotels.json

Then, in bash in another terminal:

    exec 3<>/dev/tcp/127.0.0.1/7000
    echo '{"type":"search","id":"s1","city":"Lisbon","check_in":"2027-03-01","nights":3,"guests":[40,38,7]}' >&3
    head -n 4 <&3

That prints these four lines, shortened here:

    {"type":"offer","id":"s1","offer":{"hotel":"alfama-inn","price":28400,"rooms":[{"room":"family","guests":[0,1,2],"nights":[{"date":"2027-03-01","amount":13000,"free":false},…]}],"fees":[{"name":"city tax","amount":2400}]}}
    {"type":"settled","id":"s1","top":[{"hotel":"alfama-inn","price":28400}],"unfinished":1}
    {"type":"offer","id":"s1","offer":{"hotel":"baixa-rooms","price":39000,…}}
    {"type":"done","id":"s1"}

There's no sign-in or encryption, so listen only on a private network.

## The protocol
Each message is one line of JSON, with a `type`, and ends in a newline. Amounts are whole numbers of the currency's smallest unit.

| Request | Fields |
|-|-|
| `search` | `id` is your name for it. `city` may be in any case. `check_in` is a date, and `nights` is 1 to 365. `guests` lists 1 to 50 ages, and at least one has to be an adult's, 18 or over. `top` is how many of the cheapest results to settle, and is 1 if it's left out. |
| `cancel` | `id`. It's ignored if that search isn't open. |

| Reply | Meaning |
|-|-|
| `offer` | One hotel's cheapest way to house the party. Each room lists its `guests`, by their positions in the request, and an amount for each night. |
| `settled` | `top` lists the cheapest offers, all of which have been sent. None of the `unfinished` hotels can beat them, though one may tie. It comes once, before `done`, even if there are no offers. |
| `done`, `canceled` | The search's last message. Its `id` can then be used again. Offers that were already on their way still arrive before `canceled`. |
| `refused` | The request wasn't taken, and no open search is affected. `reason` is `invalid`, `duplicate_id`, `busy` (10,000 searches are open on this connection) or `shutting_down`, and `message` says more. |
| `closing` | The connection is ending, with any open searches. `reason` is `bad_request` (a line that isn't JSON with an `id` of 1 to 200 bytes), `line_too_long` (over 16 KiB), `idle` (60 s), `full` or `shutting_down`. |

Replies to different searches are interleaved, and each has its search's `id`.

## The file of hotels
sample/hotels.json shows every field but `included_adults`. The server won't start if the file has an unknown field, a repeated id or a value out of range. All hotels use one currency, and each range of dates includes both `first` and `last`.

- **`rooms`** are the types of room. One holds up to `sleeps` guests, of whom up to `max_adults` are adults. Its rate covers `included_adults` (2 by default), and each further adult pays `extra_adult` a night.
- **`rates`** give a room's `price` for each night in a range, and how many rooms are `available`. They're in order and don't overlap. A night with no rate isn't sold. `min_stay` holds for any stay that includes one of those nights, and `no_arrival` and `no_departure` close those days to checking in and out.
- **`child_charges`** are in order of age. A child pays the last one whose `from_age` they've reached, each night, and otherwise stays free.
- **`free_nights`** make every `nth` night of a stay free, with its extra adults and children, if that night is in the range. They're in order and don't overlap.
- **`fees`** are charged `per` `stay`, `room`, `room_night` or `adult_night`, on free nights too. A hotel has at most 20.

## How it works
A search first finds each hotel's *floor*, a price that it can't go below, without dividing the party (src/floor.stet). It then prices the hotels from the lowest floor up, and is settled once the next floor is no less than the last of the top prices (src/search.stet). A knapsack finds each hotel's cheapest rooms (src/planner.stet).

With 500 hotels of six room types, a typical search was settled in 2 to 6 ms and done in 6 to 12 ms, depending on whether rates change weekly or nightly. Fifty guests for a year took under half a second. A connection is served by one core, so open several to use more.

## What's proved
src/terms.stet says which bookings a hotel would take and what each costs, following "The file of hotels" above. It calls none of the pricing code, and the claims about offers are measured against it, for any hotels and any party.

**An offer**
- Each guest is in exactly one room. Each room has an adult, and lists each night of the stay exactly once.
- The hotel that it names would sell the rooms that it names. None is overfull, no more are used than are left on any night, and the minimum stay, arrival and departure rules allow the stay.
- Each nightly amount and each fee is exactly what the hotel's terms give, and they add up to the price.
- No booking that the hotel would take is cheaper, or is the same price in fewer rooms.

**A search**
- It covers all of the file's hotels in its city, and no others. No hotel is priced twice, and by `done` every hotel that can take the party has made its offer.
- No booking is below its hotel's floor.
- The notice lists the cheapest offers so far, in order. No hotel that it leaves out has a booking that's cheaper than any of those, and no offer after it is. If it lists fewer than were asked for, no other hotel can take the party.
- A search gives at most one notice, and isn't done without one.

**The searches on a connection**
- A valid search is taken unless its id is open, 10,000 are, or the server is shutting down. At most 128 run at a time. They start in the order that they came, with the city, stay and `top` that were asked for.
- No running search is passed over: at most 127 others have a turn before its next one, whatever else is sent.
- A request, a start or a turn changes only the search that it's about. In its turn, a search says what it would say alone, under its own id.
- After `done` or `canceled`, an id gets no offer, notice or last message until it's used for a new search.

**Where the proofs stop.** They begin with the hotels and the request once those are decoded, and end with a reply before it's encoded. They're about calls that return, so they don't rule out a panic, such as an overflow, which would drop the connection. They don't say how long a turn takes, or that a floor is high enough for an early notice.

**Checked on every offer** as well, though it's proved to pass: each guest is in exactly one room, each room has an adult, none is overfull, and no more are used than are left.

**Only tested**
- Which spellings of a city count as the same.
- Reading the file and requests, refusing those with a missing field or a value out of range, and writing replies. test/run.py compares the built server's offers with the file that it read.
- All that touches the socket (src/talk.stet): passing requests and replies on in order, slow clients, a full server, closing and shutting down.
- That the notice comes early, and that a short search ends before a long one that's running beside it.
- That pricing doesn't panic. Offers are compared with a model that tries every division, for up to five guests, and with a second model for up to fifty.
