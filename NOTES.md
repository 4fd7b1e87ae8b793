# Notes

## Open questions about the spec
- **Where do the rates come from?** The spec doesn't say. They're read from a JSON file at startup, so new rates take a restart.
- **Which night is free?** Every Nth night of the stay, such as the 4th and the 8th. Some hotels give the cheapest night instead.
- **Which night's minimum stay counts?** That of every night in the stay, and not only the first. This is the stricter reading, so no offer is one that a hotel would turn down.
- **How many offers does a hotel make?** One, with its cheapest division of the party. So the top results are all different hotels.
- **Who may search?** Anyone who can reach the port. The spec has no sign-in, so the server belongs on a private network.

## Rules that must always hold
1. An offer has a bed for each of my guests on each of my nights, exactly once.
2. No child is in a room without an adult.
3. The nightly amounts and the fees add up to the price that I'm shown.
4. Once I'm told that the top results are settled, they're the cheapest, and nothing cheaper follows.
5. I'm never offered what the hotel won't sell: an overfull room, more rooms than it has left, or a stay that its restrictions forbid.
6. Every hotel that can take my party makes an offer, with its cheapest division of the party, unless I cancel.
7. Searches that share a connection don't disturb each other, and nothing follows a search's last message.
