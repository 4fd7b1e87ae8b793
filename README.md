# Hotel stay quotes
This is a TCP server that tells a booking website what a stay would cost at every hotel in a city. It divides the party among rooms, applies each hotel's restrictions and streams the full prices, starting with the hotels that could be cheapest. A notice says when the top results are settled, so that the caller can cancel the rest. One connection carries many searches at once, and rates can be changed while they go on.

It's proved that each offer is its hotel's cheapest, at the right price, and that nothing cheaper follows the notice. Reading requests, the network and recovering from a crash are only tested. The last two sections have the details.

## Running a search
Build the server with `stet build`, and then start it with the sample hotels:

    tmp/main --listen 127.0.0.1:7000 --hotels sample/hotels.json

It prints this line, and runs until you press Ctrl-C:

    listening on 127.0.0.1:7000

In bash in another terminal, ask for three nights in Lisbon for two adults and a child of 7:

    exec 3<>/dev/tcp/127.0.0.1/7000
    echo '{"type":"search","id":"s1","city":"Lisbon","check_in":"2027-03-01","nights":3,"guests":[40,38,7]}' >&3
    head -n 4 <&3

That prints these four lines:

    {"type":"offer","id":"s1","version":0,"offer":{"hotel":"alfama-inn","price":28400,"rooms":[{"room":"family","guests":[0,1,2],"cots":0,"nights":[{"date":"2027-03-01","amount":13000,"free":false},{"date":"2027-03-02","amount":13000,"free":false},{"date":"2027-03-03","amount":0,"free":true}]}],"fees":[{"name":"city tax","amount":2400}]}}
    {"type":"settled","id":"s1","version":0,"top":[{"hotel":"alfama-inn","price":28400}],"unfinished":1}
    {"type":"offer","id":"s1","version":0,"offer":{"hotel":"baixa-rooms","price":39000,"rooms":[{"room":"twin","guests":[0],"cots":0,"nights":[{"date":"2027-03-01","amount":6000,"free":false},{"date":"2027-03-02","amount":6000,"free":false},{"date":"2027-03-03","amount":6000,"free":false}]},{"room":"twin","guests":[1,2],"cots":0,"nights":[{"date":"2027-03-01","amount":6000,"free":false},{"date":"2027-03-02","amount":6000,"free":false},{"date":"2027-03-03","amount":6000,"free":false}]}],"fees":[{"name":"cleaning","amount":3000}]}}
    {"type":"done","id":"s1"}

The second line is the notice. It says that alfama-inn is the cheapest, though one hotel hasn't been priced yet.

**Anyone who can reach the port can change rates.** There's no sign-in or encryption, so listen only on a private network.

## The protocol
Each message is one line of JSON, with a `type`, and ends in a newline. Amounts are whole numbers of the currency's smallest unit.

| Request | Fields |
|-|-|
| `search` | `id` is your name for it. `city` may be spelled in any of the ways below. `check_in` is a date, and `nights` is 1 to 365. `guests` lists 1 to 50 ages, and at least one has to be an adult's, 18 or over. `top` is how many of the cheapest results to settle, and is 1 if it's left out. |
| `cancel` | `id` names the search to end. The request is ignored if that search isn't open. |
| `update` | `id` is only repeated in the reply, and `changes` lists one or more changes. See "Changing rates" below. |

| Reply | Meaning |
|-|-|
| `offer` | This is a hotel's one offer, with its cheapest way to house the party. Each room lists its `guests`, by their positions in the request, the number of `cots` to set up for them, and an amount for each night. `version` says which rates it came from. |
| `settled` | `top` lists the cheapest offers, all of which have been sent. None of the `unfinished` hotels can beat them, though one may tie. It comes once, before `done`, even if there are no offers, and has the same `version` as they do. |
| `done`, `canceled` | This is the search's last message. Its `id` can then be used again. Offers that were already on their way still arrive before `canceled`. |
| `updated` | The update would now survive a crash, and its rates are `version`. |
| `refused` | The request wasn't taken, and no open search or rate is affected. `reason` is `invalid`, `duplicate_id`, `busy` (10,000 searches are open on this connection), `shutting_down`, `read_only` (an update without `--updates`) or `not_saved` (an update that couldn't be saved, as when the disk or memory is full), and `message` says more. |
| `closing` | The connection is ending, with any open searches. `reason` is `bad_request` (a line that isn't JSON with an `id` of 1 to 200 bytes), `line_too_long` (over 128 KiB, which is 131,072 bytes without the newline), `idle` (60 s), `full` or `shutting_down`. |

Replies to different searches are interleaved, and each has its search's `id`.

A client that closes its sending side still gets all of its replies, and any bytes after its last newline are treated as if a newline had followed. An unfinished line is never acted on otherwise.

Two spellings are the same city, in a search and in the file alike, if they differ only in:
- case, along with the dot on an i and the accents on Greek letters, which change with the case
- whether an accented letter is typed as one character or two
- ’ (U+2019) or ‘ (U+2018) for the plain apostrophe
- Unicode white space around the name, or the kind and amount of it between words

**Any other spelling finds no hotels,** and its search is settled with no results. So `Sao Paulo` isn't `São Paulo`, and `LAquila`, `L Aquila` and `NewYork` aren't `L'Aquila` or `New York`.

## The file of hotels
sample/hotels.json shows every field but `included_adults` and `cots_under`. The server won't start if the file has an unknown field, a repeated id or a value out of range. All hotels use one currency, and each range of dates includes both `first` and `last`.

- **`rooms`** are the types of room. One has beds for `sleeps` guests, of whom up to `max_adults` are adults. Its rate covers `included_adults` (2 by default), and each further adult pays `extra_adult` a night.
- **`rates`** give a room's `price` for each night in a range, and how many rooms are `available`. They're in order and don't overlap. A night with no rate isn't sold. `min_stay` holds for any stay that includes one of those nights, and `no_arrival` and `no_departure` close those days to checking in and out.
- **`cots_under`** is an age from 0 to 5, and is 0 if it's left out. Each child who is younger sleeps in a cot, and doesn't count toward `sleeps`. Any room takes any number of cots, and an offer spreads them so that no room has two more than another. A cot is free, but the child still pays any child charge. An update can't set it.
- **`child_charges`** are in order of age. A child pays the last one whose `from_age` they've reached, each night, and otherwise stays free.
- **`free_nights`** make every `nth` night of a stay free, with its extra adults and children, if that night is in the range. They're in order and don't overlap.
- **`fees`** are charged `per` `stay`, `room`, `room_night` or `adult_night`, on free nights too. A hotel has at most 20.

## Changing rates
A server takes updates if it's started with a folder to keep them in, as with `--updates data`. This update cuts the price of a room for two nights:

    {"type":"update","id":"u1","changes":[{"hotel":"baixa-rooms","room":"twin","first":"2027-03-01","last":"2027-03-02","price":3000}]}

If it's the folder's first, it gets this reply:

    {"type":"updated","id":"u1","version":1}

A change names a hotel, one of its rooms and a range of nights. It sets at least one of `price`, `available`, `min_stay`, `no_arrival` and `no_departure` on each of those nights, with the file's meanings and limits, and leaves the rest as it was. A night with no rate needs both `price` and `available`. An update's changes are made in order, and all are taken or none is. A refusal names the one at fault, as `changes[1]`.

The file's rates are version 0, and each update that's taken adds one. A search is priced from one version from start to end. That includes every update that had been answered when the search was sent, and every one taken before it on its own connection.

## Operating the server
### The folder of updates
`--updates FOLDER` says where updates are kept, and the folder is made if it's missing. After a restart the rates and the version go on from where they were, and an update that got no reply is there whole or not at all. Only one server can use a folder.

The file of hotels is never written, and changing anything but rates takes a new one. **Start a new file with an empty folder.** Once a folder holds an update, the server won't start if any byte of the file has changed, even a space, so that old updates can't overwrite fresher rates. The file's name and date don't count.

- **A missing or mistyped folder serves the file's old rates,** as version 0, with only a warning in the log. Set DATA_THERE=1 to prevent that.
- **Don't move or replace the folder under a running server.** That can lose updates that were answered.
- With `--updates`, the file of hotels can't be a pipe. The server says that the file is empty, and exits with 2.
- A slow disk holds up whatever follows an update on its connection, even a search or a cancel. Searches that are already open go on, as do those of other connections, so give updates a connection of their own.

### Environment variables
| Variable | What it does |
|-|-|
| STET_MEMORY | It sets the memory limit, as in `STET_MEMORY=2G`. Without it, the limit is the container's, or else all of the machine's memory. |
| DATA_THERE | With `DATA_THERE=1`, the server exits with 2 if the folder of updates is missing or empty. Leave it unset for a new folder's first start, and set it from then on. |
| BACKUP_SENT | The server makes no backup of its folder, and logs that it knows of none. `stet deploy backup` writes out/backup, which copies a folder that's in use. Set this variable to the folder where `out/backup send` writes its receipt, or to `none` if the updates need no backup. |
| STET_UNKNOWN_KEYS | With `STET_UNKNOWN_KEYS=warn`, an unknown field in the file of hotels is only logged, so a misspelled restriction isn't applied. |

### Memory
Allow for about twice what the file's hotels take at the start, once all of their rooms have been changed, and keep that well under the limit. For example, 500 hotels with six room types and 400 nightly rates grew from 100 MB to 200 MB. A running search also keeps its version's rates in memory, so clients that read very slowly can hold many old copies of the hotels that have changed since.

An update that would take the server past about 76% of its limit is refused as `not_saved`, and its connection stays open. Searches aren't held back there, and can go on to about 84%, where connections are reset with no `closing`. **If searches use up the rest of memory, a connection that only sends updates may be reset too.**

### Stopping, and exit codes
After SIGTERM, open searches have about 3 s to finish. A connection that still has one is then reset.

| Code | What happened |
|-|-|
| 0 | The server was told to stop, and shut down. |
| 1 | It failed for a reason that isn't below, such as a port that's in use. |
| 2 | An option, a variable or the file of hotels is bad, the file has changed since the folder's updates were made, or DATA_THERE=1 found no data. |
| 3 | Another server is using the folder, or the folder is older than its last backup. |
| 4 | The folder is damaged. |
| 101 | A bug caused a panic outside any connection. |
| 102 | The process itself ran out of memory. |
| 143 | A shutdown cut a save short, as it may on a stalled disk. |

## How it works
A search first finds each hotel's *floor*, a price that it can't go below, without dividing the party (src/floor.stet). It then prices the hotels from the lowest floor up, and is settled once the next floor is no less than the last of the top prices (src/search.stet). A knapsack finds each hotel's cheapest rooms (src/planner.stet).

With 500 hotels of six room types, a typical search was settled in 2 to 6 ms and done in 6 to 12 ms, depending on whether rates change weekly or nightly. Fifty guests for a year took under half a second. A connection is served by one core, so open several to use more.

Each connection has a loop that reads its requests (src/talk.stet). An update waits, with whatever is behind it, until it's saved (src/backlog.stet). Meanwhile the open searches run and send their replies in short batches (src/responder.stet).

An update copies the hotels that it changes, and shares the rest with the version before (src/catalog.stet). A search keeps the hotels that it started with. The folder holds the latest rates of each room that has had a change (src/saved.stet). Memory for those copies is set aside first, and an update that would leave too little is refused (src/memory.stet).

With 400 nightly rates for each of those rooms, a small update was answered in about 1.5 ms, and a search took 7 ms alone or 8 ms beside 100 updates a second. Each change writes about 13 KB to disk, and a full line of 1,600 took 0.15 s. **Send updates without waiting for each reply,** since those that arrive together are saved together. With every core saturated by searches, a client that waited got only 50 a second through, and one that didn't kept up with 100.

## What's proved
src/terms.stet says which bookings a hotel would take and what each costs, following "The file of hotels" above. It calls none of the pricing code, and the claims about offers are measured against it, for any hotels and any party.

**An offer**
- Each guest is in exactly one room. Each room has an adult, and lists each night of the stay exactly once.
- The hotel that it names would sell the rooms that it names. None is overfull, no more are used than are left on any night, and the minimum stay, arrival and departure rules allow the stay.
- Each room's `cots` is the number of its guests who are under the hotel's `cots_under`, and no room has two more than another. Everyone else has one of the room's beds.
- Each nightly amount and each fee is exactly what the hotel's terms give, and they add up to the price.
- No booking that the hotel would take is cheaper, or is the same price in fewer rooms.
- A child in a cot never needs more rooms or larger ones: any rooms that would do without the child will do with them. That the party is then offered the very same rooms is only tested.

**A search**
- It covers all of the file's hotels in its city, and no others. No hotel is priced twice, and by `done` every hotel that can take the party has made its offer.
- No booking is below its hotel's floor.
- The `settled` notice lists the cheapest offers so far, in order. None of them is beaten by a later offer, or by any booking at a hotel that it leaves out. If it lists fewer than were asked for, no other hotel can take the party.
- A search gives at most one notice, and isn't done without one.

**The searches on a connection**
- A valid search is taken unless its id is open, 10,000 are, or the server is shutting down. At most 128 run at a time. They start in the order that they came, with the city, stay and `top` that were asked for.
- No running search is passed over: at most 127 others have a turn before its next one, whatever else is sent.
- A request, a start or a turn changes only the search that it's about. In its turn, a search says what it would say alone, under its own id.
- After `done` or `canceled`, an id gets no offer, notice or last message until it's used for a new search.
- A search keeps the hotels of the version that it started with, and its offers and its notice name that version.

**An update**
- A change sets just the fields that it gives, on just the nights in its range, of just the room that it names. A night that had no rate needs both `price` and `available`, and gets the defaults for the rest.
- An update that's taken adds one to the version. It loses no hotel, and those that it doesn't name are as they were.
- An update that's refused for one of its changes leaves the rates, the version and what's saved as they were.
- `updated` is only the answer once a save has finished. The library that writes to disk is trusted.

These proofs cover working out the new rates. **It's only tested that a valid update is taken, that all of its changes are made in order, and that the new rates are what's saved and then searched.**

**Where the proofs stop.** They begin with the hotels and the request once those are decoded, and end with a reply before it's encoded. They're about calls that return, so they don't rule out a panic, such as an overflow, which would drop the connection. They don't say how long a turn takes, or that a floor is high enough for an early notice.

**Every offer is also checked as it's made,** though it's proved to pass: each guest is in exactly one room, each room has an adult, none is overfull, and no more are used than are left.

## What's only tested
`stet prove` checks the proofs, and `stet test --scripts` runs the tests. No proof covers the following.

- Tests check which spellings of a city count as the same (src/spelling.stet).
- They check reading the file and requests, refusing those with a missing field or a value out of range, and writing replies. test/run.py compares the built server's offers with the file that it read.
- They check which `reason` a refusal gives, and which change it names.
- They cover all that touches the socket (src/talk.stet, src/lines.stet, src/backlog.stet and src/responder.stet): passing requests and replies on promptly and in order, the longest line, a last line with no newline, slow clients, a full server, closing and shutting down. test/lines.py tries half-closes and resets on real sockets.
- They check that an update is refused when memory is full, and that its connection goes on. test/memory.py fills the built server's memory in several ways.
- They check that a change to an unknown hotel is refused, that `not_saved` means that nothing was saved, and that a connection's updates are answered in order.
- They check that a search starts with the newest version, and that a restart brings back the same rates and notices a changed file. Those tests include kills, power failures, a full or failing disk, and clients that act at once. test/updates.py tries the built server at full size, and watches its memory.
- They check that the notice comes early, and that a short search ends before a long one that's running beside it.
- They check that pricing doesn't panic. Offers are compared with a model that tries every division, for up to five guests, and with a second model for up to fifty.
