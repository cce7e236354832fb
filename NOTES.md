# Notes

## Rules that must always hold
1. I'm never sent along stairs, or along a segment that breaks one of my limits in the direction that I travel it.
2. I'm never sent to an elevator that's marked as closed.
3. The first direction starts where I am, and each of the others starts where the previous one ended.
4. My directions fit in one packet. They end at my destination, or at a level resting place from which asking again gets me there.
5. I'm told that there's no route exactly when there is none. No limit of mine is relaxed, rounded or filled in for me.
6. An elevator that an operator closed is opened only by an `open` that was signed after that closure and after the server's latest start, despite crashes and forged, repeated, early or late packets. A damaged file, a lost data folder, or a new map that lacks it or reassigns its segments, never opens it even in part without an operator's say-so, which is `--first-start` or `--gone`. README.md gives the limits: a whole older copy of the folder, and a segment whose own id changes.
7. Nobody can use the server to flood me: a reply is never larger than its request.
8. I'm never given a route, or told there's none, from a map file that doesn't match its sum.
9. If I take the first segment of a `GUIDE` line and keep to its heading, there's only one way on at each place until its TO. That way is just the line's pieces, and has no stairs, no closed elevator and nothing beyond my limits.
10. `GUIDE` never sends me further than I need to go for its directions to fit, and unless it says `RETRY`, it gives directions wherever `ROUTE` would.
11. An elevator that I'm told of is marked as closed, and lies on a way to my destination that's within all of my limits.
12. If `NO-ROUTE` comes alone, waiting for an elevator won't help me.
13. Only `--first-start` begins a new store, and a crash or a power cut alone never gets a start refused.
14. No row of the map is silently left out.
15. Within the load that README.md gives, other people's long trips don't deny me a short one.

## Other rules
- A route that's too long for one packet needs resting places that are close enough together. The server takes the shortest such route, even if that's a detour. If there's none, it says `NO-REST`, and not that there's no route.
- `GUIDE` puts a segment on the line before it exactly when they have the same name and the same heading, that isn't `-`, neither is an elevator, the place between them isn't a rest, and no other segment on the map leaves that place with that heading.
- Each verb goes by the true size of its own lines. A `GUIDE` line names only its first segment and its last place, so a route may fit though a part of it wouldn't. If nothing shorter fits, `GUIDE` may even go back a segment, to begin a line with a shorter id.
- `NO-ROUTE` is followed by a `CLOSED` line for each closed elevator on the shortest way that I could use with every elevator open, wherever its resting places are. They come in the order that I'd meet them, once each, with the name of the first segment that I'd ride.
- Rule 7 outranks a line for each closed elevator, so the list ends before the first line that doesn't fit. The reply doesn't say that it was cut.
- `CLOSED` lines go by the same closures as their `NO-ROUTE`, so one may name an elevator that reopened during the search. They may use all of the packet that the tag and `NO-ROUTE` leave.
- A `GUIDE` that runs out of time says `RETRY`, and doesn't fall back on `ROUTE`'s way.
- The map says which places are level resting places. The server doesn't guess that from the slopes nearby.
- A limit on cobblestones is the roughest kind that the traveler accepts, and isn't a distance.
- Only an operator who holds the server's key marks an elevator. It counts as open until it's first marked.
- A phone needn't prove its address, so one packet is enough. Someone who can forge 1,024 addresses can keep everyone's searches at `RETRY`.
- Of each packet, 48 bytes are kept for the first line, and the directions have to fit in the rest. Directions that don't fit end at the last resting place that does.
- A resting place leads on to the destination for the same limits, packet size and closures. If an elevator closes meanwhile, the next reply may be a detour or `NO-ROUTE`.
- A trip from a place to itself is `ARRIVE 0`, with no directions.
- Limits apply to elevators too, such as to the width of their doors. Closing an elevator closes all of its segments.
- A slope with more than two decimals is refused and not rounded, in a request or in the map. So is a limit that's unknown or given twice.
- A segment joins two different places, is over 0 and at most 100,000 meters long, and has slopes of at most 1,000%. Other columns in the map's files are ignored, and so is a row whose cells are all empty. A lone carriage return in a cell counts as spanning lines.
- SHA256SUMS has just two lines, each of 64 lowercase hex digits, two spaces, the file's name and a line feed. A bad map is reported before any fault of the data folder or of `--gone`.
- The map is read only at startup. A mark is kept even while the map lacks its elevator. A segment that a later map adds to a closed elevator is closed too, but the closure only stands for it from the next new mark.
- An id that begins with a dash is given as `--gone=ID`.
- Repeating an elevator's latest mark confirms it again. Until its first, that's `open 0`. To be sure that an `open` which got no reply can't take effect later, send `closed` with the same number.
- A closure that carries a stamp is `BAD arguments`. One that's signed ahead of its turn can still take effect when that turn comes.
- OPERATOR_KEY needs at least 16 bytes. One that begins with `hex:` or `base64:` is decoded first, which the demo client doesn't do. If the data folder is lost, make a first start and mark the closed elevators again. Change the key too, since old closures could then be replayed.
- `--first-start` is refused while `DATA_THERE=1` is set. It's accepted in a folder whose journals are gone, even if its receipt is left. If a first start is interrupted before it has made its store, it has to be given again.
- A store that has lost any confirmed mark is refused, even if that was an `open`.
- A mark whose receipt can't be saved gets `RETRY`, though it has taken effect. A start needs room on the disk only if it's a store's first with this build, if an older closure takes its segments, or if the receipt is behind.
- A datagram gets no reply if it's over 2,048 bytes, lacks a tag and a known verb, or is smaller than its `PAD` reply would be.
- `ROUTE` and `GUIDE` share one allowance of searches. A search gets `RETRY` if it isn't done in 5 seconds, if its address (for IPv6, its /64) already has 128 under way, or if the server is full. The server shares 1,024 searches among all addresses, and beyond those it has one each for 1,024 addresses.
- A trip is short if its search looks at no more than 60,000 ways into places, and its `CLOSED` lines take no more than that again. Every search is first tried as a short one. A longer one then waits for one of two turns per core, and is stopped with `RETRY` if a short try has had to wait for half a second.
- At SIGTERM the server stops at once, and a request in progress may get no reply.
