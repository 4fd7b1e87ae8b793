# Notes

## Rules that must always hold
1. An offer has a bed for each of my guests on each of my nights, exactly once. A cot is the bed of the child in it.
2. No child is in a room without an adult.
3. The nightly amounts and the fees add up to the price that I'm shown.
4. Once I'm told that the top results are settled, they're the cheapest, and nothing cheaper follows.
5. I'm never offered what the hotel won't sell: an overfull room, more rooms than it has left, or a stay that its restrictions forbid.
6. Every hotel that can take my party makes an offer, with its cheapest division of the party, unless I cancel.
7. Searches that share a connection don't disturb each other, and nothing follows a search's last message.
8. All that a search tells me comes from the one version that it names, and never from half of an update.
9. Once I'm told `updated`, every search that I send includes that update, even after a crash.
10. A refused update changes nothing.
11. A child in a cot never makes my party need more rooms or larger ones.
12. A curly apostrophe, or the kind or number of spaces between words, never changes which hotels I'm offered.
13. An update that the server has no memory for is refused as `not_saved`, changes nothing, and leaves my connection open.
14. Closing my sending side never delays a request, or drops one in silence.

## Other rules that a user would notice
### Offers
- A party keeps the same rooms for the whole stay. Adults, children in beds and children in cots each fill them in the order that they were listed, and a room lists its guests in those three groups. If the cots don't divide evenly, the first rooms have one more.
- Of two offers at one price, the one that was sent first ranks higher. Hotels with equal floors are priced in the file's order.
- The server doesn't look at today's date, so it prices a stay in the past if the file has rates for it.
- A quote holds no room, so two searches can be offered the same last one.
- An age is 0 to 130, an amount in the file is at most 10,000,000,000, and a name is 1 to 200 bytes as it's typed, with all of its spaces.

### Connections
- The searches that are running on a connection take turns, a hotel at a time, and one that starts joins at the back. Turns are equal in number and not in time, though starting a search costs as much as about a hundred turns. A settled search keeps its place among the 128 until it's done or canceled.
- The server admits connections as if each took 16 MB, though 10,000 open searches of a year take about 120 MB. So those that it has admitted can still run it out of memory.
- A client that reads none of its replies for 60 s is reset, with no `closing`. Until then the server takes in 4 MiB more from it, or at most a thousandth of the memory limit once it has sent an update.

### Updates
- `not_saved` means that nothing was saved. If the server can't tell, it drops the connection with no reply, since a refusal might be untrue. It's also the answer if saving takes over a connection's 256 MB, so a small update may be taken where a large one isn't. After a restart on a full disk, it's the answer until there's room, and searches are served meanwhile.
- An update that changes no value is a new version too.
- A connection's updates are applied in the order sent. An update never cancels a search or waits for one to finish.
- A search takes the newest version when it starts to run. So one that waits in line may include updates that were sent after it.
- An update that breaks a rule by itself, such as with a negative price, is `invalid` even during a shutdown or without `--updates`. Only a server that could take it looks for its hotels, rooms and nights.
- A field of a change can't be `null`, just as in the file.
