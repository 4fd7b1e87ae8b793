# Notes

## Open questions about the spec
- **Where do the rates come from?** The spec doesn't say. They're read from a JSON file at startup, so new rates take a restart.
- **Which night is free?** Every Nth night of the stay, such as the 4th and the 8th. Some hotels give the cheapest night instead.
- **Which night's minimum stay counts?** That of every night in the stay, and not only the first. This is the stricter reading, so no offer is one that a hotel would turn down.
- **How many offers does a hotel make?** One, with its cheapest division of the party. So the top results are all different hotels.
- **Who may search?** Anyone who can reach the port. The spec has no sign-in, so the server belongs on a private network.
- **Should a settled search give way to one that's waiting?** It keeps its place among the 128 until it's done or canceled. Behind 128 that weren't canceled, a short search waited 0.25 s, or 21 s if each was for fifty guests and a month. Otherwise, settled searches could run only when no other can.
- **Should searches share a connection by turns or by time?** By turns, though starting a search costs as much as about a hundred turns. Beside 100 others that kept being replaced, a search that takes 5 ms alone was settled in under 0.2 s, but done only after 5 to 30 s.
- **Is "Sao Paulo" the same city as "São Paulo"?** No, so it's settled with no results, like any unknown city. Ignoring accents would find it, but would also merge Münster with Munster. Refusing an unknown city would at least tell the caller.
- **How much memory may a connection use?** The server admits connections as if each took 16 MB, but 10,000 open searches of a year take about 120 MB. When memory runs out, such connections are reset with no `closing`. Allowing for that much would admit an eighth as many.

## Rules that must always hold
1. An offer has a bed for each of my guests on each of my nights, exactly once.
2. No child is in a room without an adult.
3. The nightly amounts and the fees add up to the price that I'm shown.
4. Once I'm told that the top results are settled, they're the cheapest, and nothing cheaper follows.
5. I'm never offered what the hotel won't sell: an overfull room, more rooms than it has left, or a stay that its restrictions forbid.
6. Every hotel that can take my party makes an offer, with its cheapest division of the party, unless I cancel.
7. Searches that share a connection don't disturb each other, and nothing follows a search's last message.

## Other rules that a user would notice
- Of two divisions at one price, the one with fewer rooms is offered. Otherwise the cheapest wins, even if it puts a couple in two singles.
- A party keeps the same rooms for the whole stay. Adults and children fill them in the order that they were listed.
- A child of any age takes a bed.
- Of two offers at one price, the one that was sent first ranks higher. Hotels with equal floors are priced in the file's order.
- Spaces around a city's name don't count. Nor does the dot on an i or an accent on a Greek letter, since those change with the case. Other accents do.
- An unknown city isn't an error. Its search is settled with no results.
- The server doesn't look at today's date, so it prices a stay in the past if the file has rates for it.
- A quote holds no room, so two searches can be offered the same last one.
- An age is 0 to 130, an amount in the file is at most 10,000,000,000, and a name is 1 to 200 bytes.
- On a connection, 128 searches run at a time, and the rest start in the order that they came. They take turns, a hotel at a time, and one that starts joins at the back.
- A client that closes its sending side still gets the replies to its open searches. A last line with no newline is dropped, with no reply.
- A client that reads none of its replies for 60 s is reset, with no `closing`.
- With STET_UNKNOWN_KEYS=warn, an unknown field in the file is only logged, so a misspelled restriction isn't applied.
- After SIGTERM, open searches have about 3 s to finish. A connection that still has one is then reset.
