# Hotel stay quotes
A TCP server that prices a stay at every hotel in a city. It divides the party among rooms, applies each hotel's restrictions and streams the full prices, starting with the hotels that could be cheapest. A notice says when the top results are settled, so that the caller can cancel the rest. One connection carries many searches at once.

    stet build
    tmp/main --listen 127.0.0.1:7000 --hotels sample/hotels.json

Then, in bash in another terminal:

    exec 3<>/dev/tcp/127.0.0.1/7000
    echo '{"type":"search","id":"s1","city":"Lisbon","check_in":"2027-03-01","nights":3,"guests":[40,38,7]}' >&3
    head -n 4 <&3

That prints these four lines, shortened here:

    {"type":"offer","id":"s1","offer":{"hotel":"alfama-inn","price":28400,"rooms":[{"room":"family","guests":[0,1,2],"nights":[{"date":"2027-03-01","amount":13000,"free":false},…]}],"fees":[{"name":"city tax","amount":2400}]}}
    {"type":"settled","id":"s1","top":[{"hotel":"alfama-inn","price":28400}],"unfinished":1}
    {"type":"offer","id":"s1","offer":{"hotel":"baixa-rooms","price":39000,…}}
    {"type":"done","id":"s1"}

There's no sign-in or encryption, so listen only on a private network.

## The protocol
Each message is one line of JSON, with a `type`. Amounts are whole numbers of the currency's smallest unit.

| Request | Fields |
|-|-|
| `search` | `id` is your name for it. `city` may be in any case. `check_in` is a date, and `nights` is 1 to 365. `guests` lists 1 to 50 ages, and at least one has to be an adult's, 18 or over. `top` is how many of the cheapest results to settle, and is 1 if it's left out. |
| `cancel` | `id`. It's ignored if that search isn't open. |

| Reply | Meaning |
|-|-|
| `offer` | One hotel's cheapest way to house the party. Each room lists its `guests`, by their positions in the request, and an amount for each night. |
| `settled` | `top` lists the cheapest offers, all of which have been sent. None of the `unfinished` hotels can beat them, though one may tie. It comes once, before `done`, even if there are no offers. |
| `done`, `canceled` | The search's last message. Its `id` can then be used again. Offers that were already on their way still arrive before `canceled`. |
| `refused` | The request wasn't taken, and no open search is affected. `reason` is `invalid`, `duplicate_id`, `busy` (10,000 searches are open on this connection) or `shutting_down`, and `message` says more. |
| `closing` | The connection is ending, with any open searches. `reason` is `bad_request` (a line that isn't JSON with an `id` of 1 to 200 bytes), `line_too_long` (over 16 KiB), `idle` (60 s), `full` or `shutting_down`. |

Replies to different searches are interleaved, and each has its search's `id`.

## The file of hotels
sample/hotels.json shows every field but `included_adults`. The server won't start if the file has an unknown field, a repeated id or a value out of range. All hotels use one currency, and each range of dates includes both `first` and `last`.

- **`rooms`** are the types of room. One holds up to `sleeps` guests, of whom up to `max_adults` are adults. Its rate covers `included_adults` (2 by default), and each further adult pays `extra_adult` a night.
- **`rates`** give a room's `price` for each night in a range, and how many rooms are `available`. They're in order and don't overlap. A night with no rate isn't sold. `min_stay` holds for any stay that includes one of those nights, and `no_arrival` and `no_departure` close those days to checking in and out.
- **`child_charges`** are in order of age. A child pays the last one whose `from_age` they've reached, each night, and otherwise stays free.
- **`free_nights`** make every `nth` night of a stay free, with its extra adults and children, if that night is in the range. They're in order and don't overlap.
- **`fees`** are charged `per` `stay`, `room`, `room_night` or `adult_night`, on free nights too. A hotel has at most 20.

## How it works
A search first finds each hotel's *floor*, a price that it can't go below, without dividing the party (src/floor.stet). It then prices the hotels from the lowest floor up, and is settled once the next floor is no less than the last of the top prices (src/search.stet). A knapsack finds each hotel's cheapest rooms (src/planner.stet).

With 500 hotels of six room types, a typical search was settled in 2 to 6 ms and done in 6 to 12 ms, depending on whether rates change weekly or nightly. Fifty guests for a year took under half a second. A connection is served by one core, so open several to use more.

## What's proved
These are about the offers and notices that a search produces.
- An offer's nightly amounts and fees add up to its price.
- Each of its rooms lists each night of the stay exactly once.
- No offer is below its hotel's floor. This relies on the check below.
- The notice lists the cheapest offers so far, in order, and no offer after it is cheaper than any of those. If it lists fewer than were asked for, no offer follows. A search gives at most one notice, and isn't done without one.
- A type of room is found to be free only if each night has a rate with rooms left, and its minimum stay, arrival and departure rules allow the stay.

**Checked on every offer,** before it's made: each guest is in exactly one room, each room has an adult, none is overfull, and no more are used than were found to be left. It's proved that no offer skips this check. If it ever failed, the connection would be dropped.

**Only tested:** that the nightly amounts and fees are the right ones, that the division is the cheapest, and that every hotel that can take the party makes an offer. Those are compared with a model that tries every division, for up to five guests. Also only tested are the reading of requests and of the file, and all that happens on a connection: sending each reply under the right id, taking turns, canceling and shutting down.
