# Reviews

## 2027-01-07, of c992de6
One bug, which wastes time and delays updates. I found no wrong price, room or notice.

### Bug: once a client closes its sending side, its cancels and updates wait for its searches to finish
**Input.** A file of 500 hotels, `h0` to `h499`, each like this one, and an empty `--updates` folder:

    {"id":"h0","city":"Lisbon","rooms":[{"id":"r","sleeps":2,"rates":[{"first":"2027-01-01","last":"2028-12-31","price":10000,"available":50}]}]}

On one connection, send 1,000 searches, `s0` to `s999`, and then an update, all in one write of 98 KB. Then close the sending side with `shutdown(SHUT_WR)`, which NOTES.md allows, and read the replies.

    {"type":"search","id":"s0","city":"Lisbon","check_in":"2027-03-01","nights":7,"guests":[40,38]}
    {"type":"update","id":"u","changes":[{"hotel":"h0","room":"r","first":"2027-03-01","last":"2027-03-02","price":5}]}

For cancels, send one for each search in place of the update.

**The right answer** is what the same bytes get with the sending side left open. NOTES.md says that an update never waits for a search to finish, and a cancel is there to stop the rest of a search.

**What it did.** It ran about 700 searches to `done` before it took the update or any cancel. Cancels were prompt with a write of 51 KB, and late with one of 77 KB. It depends on timing: the update was late in all 7 runs behind 1,000 searches, and in neither of 2 runs behind 2,000.

| Sent | Sending side open | Sending side closed |
|-|-|-|
| 1,000 searches and the update | `updated` in 6 ms, before any `done` | `updated` in 0.4 s, after 711 `done` |
| 1,000 searches of 365 nights, and their cancels | 1,000 `canceled` and 2 offers, in 0.03 s | 696 `done` and 348,000 offers, in 6.7 s |
| 10,000 of those for one guest, at hotels with six rooms and nightly rates | 10,000 `canceled`, in 1.1 s | 1,391 `done`, in 33 s |

### For the owner to decide
I saw each of these. They're stated in README.md or NOTES.md, or take an operator's slip, so I don't count them as bugs.
- **A stranger can set any price.** With no sign-in, one line made a room free on every date, and it's saved like any update.
- **Clients that don't read can use up memory.** Twenty connections each sent one search and read nothing, and all 500 hotels were updated between one and the next. The server grew by 100 MB for each, to 2.1 GB, though it admits a connection as if it took 16 MB.
- **Replacing the folder under a running server can lose updates that were answered.** After `mv data moved; cp -a moved data`, the server soon refuses updates as `not_saved`, and logs why. But in 3 of 10 tries it first answered `updated` to 6 to 15 more, within 3 ms. Those were only in `moved`, so a restart on `data` went back, as from version 27 to 12.
- **A last line with no newline is dropped in silence,** even if it's a whole update.
- **With STET_UNKNOWN_KEYS=warn, a misspelled restriction is only logged.** With `minstay` for `min_stay`, the sample's double was offered for one night where it needs two.
- **A room takes any number of cots,** as the ticket asks. With `cots_under` 5, an adult and eight four-year-olds were offered one double.
- **The file of hotels can't be a pipe if there's `--updates`.** `--hotels /dev/stdin` works without that option. With it, the server exits with 2 and says that the file is empty.

### What else I tried, on the built server
- **Prices.** 4,500 random searches (21,000 offers) among 2,700 updates and 230 restarts, against a model of my own that tries every set of rooms. It has cots, ties, free nights, restrictions and a leap day, and compares parties with and without their babies.
- **Odd input.** The limits of fields, the years 0000 and 9999, `null`, repeated names, bad Unicode, deep nesting, lines of 16 KiB and a byte more, bad values of `cots_under`, and the server's replies sent back to it.
- **Callers at once.** Three clients updating and three searching, through 8 kills and 8 SIGTERMs. The 282,000 answered updates each had their own version, no restart went back on one, and no search saw half of one.
- **Stored data.** Each of the folder's files removed, emptied, cut short or with a bit flipped: the server had every update, or exited with 4. Also a folder from before cots, links, a second server, a deleted folder, and a file of hotels that was cut short or changed while in use.
- **Size and time.** Fifty guests for a year, 10,050 searches on a connection, 30,000 updates in one write, a file of 780 MB, and idle and slow clients.

I didn't try a full disk, a power failure or running out of memory.

### What's called proved
README.md said more about updates than the claims do, and is corrected. In a scratch copy, `stet prove` still proved all 159 claims with these five slips made together:
- Every change to a known hotel is refused.
- An update's rates aren't saved, except for a room that sleeps 49.
- After an update, searches get a catalog with the right version and no hotels.
- An update that may have been saved is refused as `not_saved`.
- A repeated id is refused as `busy`.

The proof that cots need no other rooms is about what a hotel would take. No claim compares a party's offers with and without its babies, whether or not divisions tie, and README.md now says so.
