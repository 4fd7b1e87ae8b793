# Reviews

## 2027-01-07, of c992de6
One bug, which wastes time and delays updates. I found no wrong price, room or notice.

### Bug: once a client closes its sending side, its cancels and updates wait for its searches to finish
**Input.** A file of 500 hotels, `h0` to `h499`, each like this one, and an empty `--updates` folder:

    {"id":"h0","city":"Lisbon","rooms":[{"id":"r","sleeps":2,"rates":[{"first":"2027-01-01","last":"2028-12-31","price":10000,"available":50}]}]}

On one connection, send 1,000 searches, `s0` to `s999`, and then an update, all in one write of 98 KB. Then close the sending side with `shutdown(SHUT_WR)`, which NOTES.md allows, and read the replies.

    {"type":"search","id":"s0","city":"Lisbon","check_in":"2027-03-01","nights":7,"guests":[40,38]}
    {"type":"update","id":"u","changes":[{"hotel":"h0","room":"r","first":"2027-03-01","last":"2027-03-02","price":5}]}

For cancels, send one for each search in place of the update.

**The right answer** is what the same bytes get with the sending side left open. NOTES.md says that an update never waits for a search to finish, and a cancel is there to stop the rest of a search.

**What it did.** It ran about 700 searches to `done` before it took the update or any cancel. Cancels were prompt with a write of 51 KB, and late with one of 77 KB. It depends on timing: the update was late in all 7 runs behind 1,000 searches, and in neither of 2 runs behind 2,000.

| Sent | Sending side open | Sending side closed |
|-|-|-|
| 1,000 searches and the update | `updated` in 6 ms, before any `done` | `updated` in 0.4 s, after 711 `done` |
| 1,000 searches of 365 nights, and their cancels | 1,000 `canceled` and 2 offers, in 0.03 s | 696 `done` and 348,000 offers, in 6.7 s |
| 10,000 of those for one guest, at hotels with six rooms and nightly rates | 10,000 `canceled`, in 1.1 s | 1,391 `done`, in 33 s |

### For the owner to decide
I saw each of these. They're stated in README.md or NOTES.md, or take an operator's slip, so I don't count them as bugs.
- **A stranger can set any price.** With no sign-in, one line made a room free on every date, and it's saved like any update.
- **Clients that don't read can use up memory.** Twenty connections each sent one search and read nothing, and all 500 hotels were updated between one and the next. The server grew by 100 MB for each, to 2.1 GB, though it admits a connection as if it took 16 MB.
- **Replacing the folder under a running server can lose updates that were answered.** After `mv data moved; cp -a moved data`, the server soon refuses updates as `not_saved`, and logs why. But in 3 of 10 tries it first answered `updated` to 6 to 15 more, within 3 ms. Those were only in `moved`, so a restart on `data` went back, as from version 27 to 12.
- **A last line with no newline is dropped in silence,** even if it's a whole update.
- **With STET_UNKNOWN_KEYS=warn, a misspelled restriction is only logged.** With `minstay` for `min_stay`, the sample's double was offered for one night where it needs two.
- **A room takes any number of cots,** as the ticket asks. With `cots_under` 5, an adult and eight four-year-olds were offered one double.
- **The file of hotels can't be a pipe if there's `--updates`.** `--hotels /dev/stdin` works without that option. With it, the server exits with 2 and says that the file is empty.

### What else I tried, on the built server
- **Prices.** 4,500 random searches (21,000 offers) among 2,700 updates and 230 restarts, against a model of my own that tries every set of rooms. It has cots, ties, free nights, restrictions and a leap day, and compares parties with and without their babies.
- **Odd input.** The limits of fields, the years 0000 and 9999, `null`, repeated names, bad Unicode, deep nesting, lines of 16 KiB and a byte more, bad values of `cots_under`, and the server's replies sent back to it.
- **Callers at once.** Three clients updating and three searching, through 8 kills and 8 SIGTERMs. The 282,000 answered updates each had their own version, no restart went back on one, and no search saw half of one.
- **Stored data.** Each of the folder's files removed, emptied, cut short or with a bit flipped: the server had every update, or exited with 4. Also a folder from before cots, links, a second server, a deleted folder, and a file of hotels that was cut short or changed while in use.
- **Size and time.** Fifty guests for a year, 10,050 searches on a connection, 30,000 updates in one write, a file of 780 MB, and idle and slow clients.

I didn't try a full disk, a power failure or running out of memory.

### What's called proved
README.md said more about updates than the claims do, and is corrected. In a scratch copy, `stet prove` still proved all 159 claims with these five slips made together:
- Every change to a known hotel is refused.
- An update's rates aren't saved, except for a room that sleeps 49.
- After an update, searches get a catalog with the right version and no hotels.
- An update that may have been saved is refused as `not_saved`.
- A repeated id is refused as `busy`.

The proof that cots need no other rooms is about what a hotel would take. No claim compares a party's offers with and without its babies, whether or not divisions tie, and README.md now says so.

## 2027-01-07, second review, of f2f6b7e
The code is as it was for the review above, so that one's bug is still open. I looked where it didn't, and found one more, which only shows when memory is full. I saw no lost update and no wrong price.

### Bug: when memory is full, a large update resets the connection instead of being refused
**Input.** Start with `STET_MEMORY=200M`, an empty `--updates` folder and a file of the size that README.md measures. It has 500 hotels in Lisbon, `h0` to `h499`, each with six rooms that sleep 2, `r0` to `r5`. Each room has 400 nightly rates from 2027-01-01, like this one:

    {"first":"2027-01-01","last":"2027-01-01","price":10000,"available":50}

Send this for each room in turn, hotel by hotel, and wait for each reply. The 1,724th is refused as `not_saved`, since memory is full.

    {"type":"update","id":"u","changes":[{"hotel":"h0","room":"r0","first":"2027-03-01","last":"2027-03-01","price":5}]}

Then, on a new connection, send one update of 8 KB that makes the same change to `r0` of each of `h400` to `h499`.

**The right answer** is `refused` as `not_saved`, with the connection left open. NOTES.md says so for when "nothing was saved, as when the disk or memory is full", and keeps dropping the connection for when the server can't tell. Its line on resets when memory runs out is about connections with thousands of open searches, and this one had none.

**What it did.** It reset the connection with no reply and no `closing`, in 15 of 15 tries, and again after a restart. Nothing was saved, and the version stayed at 1723. But the caller can't know that, and a retry is reset too. The log says `task stopped: Memory`.
- The same changes as 100 small updates in one write, as README.md advises, got 34 refusals and then a reset.
- An update to 50 hotels was rightly refused. So was the one to 100, when a search came just before it in the same write.
- Limits of 128M, 160M and 240M did the same. At the first two, 50 hotels were enough.

### For the owner to decide
I saw each of these. They follow from README.md or NOTES.md, or take an operator's slip, so I don't count them as bugs.
- **A missing or mistyped `--updates` folder brings back the file's old rates.** The server logs a warning, and serves version 0. With `DATA_THERE=1` it exits with 2 instead, but README.md doesn't mention that setting.
- **A year of nightly prices for one room doesn't fit in an update.** Its 365 changes take 29 KB, so the connection closes as `line_too_long`, along with its open searches. A blank line closes it too.
- **A short search waits behind 128 long ones.** One that's done in 8 ms alone had no reply for 1.5 s behind 128 searches of a year.
- **A slow disk holds up whatever follows an update on its connection.** With a sync that took 5 s, the next search waited that long, and a search that was canceled meanwhile sent all 500 offers and `done`. Another connection's search took 7 ms.
- **Some spellings of a city find no hotels.** `L’Aquila` isn't `L'Aquila`, and `New York` with a no-break space or two spaces isn't `New York`. Nor is `ԵՐԵՎԱՆ`, the usual capitals of `Երևան`, that city, though Unicode's `ԵՐԵՒԱՆ` is.

### What else I tried, on the built server
- **A full or failing disk,** by making the server's writes and syncs fail, or limiting its files' size. In 95 runs, three clients updated and one searched until a kill. All 353,000 answered updates were there after the restart, none of the 14,000 that got `not_saved` was, and no search's version went back. A server that was restarted on a full disk served searches, and took updates once there was room.
- **Memory.** Limits from 128M to 512M, with restarts under the same limit. Searches went on, and the version was kept.
- **Size.** Up to 300,000 hotels, hotels with 300 rooms and three years of nightly rates, and 120,000 updates followed by a kill. Updates slow down as the file gains hotels: 500 took 0.01 s with 500 hotels, and 3 to 8 s with 100,000.
- **Connections.** SIGTERM and SIGINT amid 30,000 updates, a bad line amid 2,000, a search that was read over 86 s with half of the next line sent, and a second server on the same port.
- **Text and numbers.** 2,900 letters that have a case, each in a city's name in several cases and forms. Ids that differ only by a NUL, a space, case or how an accent is typed, through a restart. Prices with a point or an exponent, a `top` and an `available` up to 2^53, other forms of dates, CRLF and a byte order mark.
- **A shared folder.** The file of hotels kept inside the `--updates` folder, under names like the server's own. None was removed.

I didn't try a power failure, and I didn't check again what README.md calls proved.
