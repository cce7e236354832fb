# Notes

## Rules that must always hold
1. I'm never sent along stairs, to an elevator that's marked as closed, or along a segment that breaks one of my limits in the direction that I travel it. No limit of mine is relaxed, rounded or filled in for me.
2. The first direction starts where I am, and each of the others starts where the previous one ended.
3. My directions fit in one packet. They end at my destination, or at a level resting place from which asking again gets me there.
4. I'm told that there's no route exactly when there is none. Each elevator that I'm then told of is marked as closed, and lies on a way to my destination that's within all of my limits. If I'm told of none, waiting for an elevator won't help me.
5. If I take the first segment of a `GUIDE` line and keep to its heading, there's only one way on at each place until its TO, and that way is just the line's pieces.
6. `GUIDE` never sends me further than I need to go for its directions to fit, and unless it says `RETRY`, it gives directions wherever `ROUTE` would.
7. I'm never given a route, or told there's none, from a map file that doesn't match its sum, or that had a row silently left out.
8. An elevator that an operator closed is opened only by an `open` that was signed after that closure and after the server's latest start, despite crashes and forged, repeated, early or late packets. A damaged file, a lost data folder, or a new map that lacks it or reassigns its segments, never opens it even in part without an operator's say-so. That's `--gone` or `--first-start`, and nothing else begins a new store. README.md gives the limits: a whole older copy of the folder, and a segment whose own id changes.
9. A crash or a power cut alone never gets a start refused.
10. Nobody can use the server to flood me: a reply is never larger than its request.
11. Within the load that README.md gives, other people's long trips don't deny me a short one.

## Other rules
These are the ones that neither SPEC.md nor README.md gives.

### Requests and routes
- A datagram gets no reply if it's over 2,048 bytes, lacks a tag and a known verb, or is smaller than its `PAD` reply would be.
- A slope with more than two decimals is refused, in a request or in the map. So is a limit that's unknown or given twice.
- Limits apply to elevators too, such as to the width of their doors.
- A trip from a place to itself is `ARRIVE 0`, with no directions.
- Each verb goes by the true size of its own lines. A `GUIDE` line names only its first segment and its last place, so a route may fit though a part of it wouldn't. If nothing shorter fits, `GUIDE` may even go back a segment, to begin a line with a shorter id.
- If an elevator closes while I'm on my way to a resting place, the next reply may be a detour or `NO-ROUTE`.
- `CLOSED` lines may use all of the packet that the tag and `NO-ROUTE` leave.

### Load
- `ROUTE` and `GUIDE` share one allowance of searches. A search gets `RETRY` if its address (for IPv6, its /64) already has 128 under way, or if the server is full. The server shares 1,024 searches among all addresses, and beyond those it has one each for 1,024 addresses.
- A phone needn't prove its address, so someone who can forge 1,024 addresses can keep everyone's searches at `RETRY`.
- A trip is short if its search looks at no more than 60,000 ways into places, and its `CLOSED` lines take no more than that again. A longer one waits for one of two turns per core, and is stopped with `RETRY` if a short try has had to wait for half a second.

### Marks
- Until an elevator's first mark, the latest one that can be repeated is `open 0`.
- To be sure that an `open` which got no reply can't take effect later, send `closed` with the same number.
- A closure that carries a stamp is `BAD arguments`.
- A mark whose receipt can't be saved gets `RETRY`, though it has taken effect.
- OPERATOR_KEY needs at least 16 bytes. One that begins with `hex:` or `base64:` is decoded first, which the demo client doesn't do.

### Maps
- A segment joins two different places, is over 0 and at most 100,000 meters long, and has slopes of at most 1,000%.
- Other columns in the map's files are ignored, and so is a row whose cells are all empty. A lone carriage return in a cell counts as spanning lines.
- SHA256SUMS has just two lines, each of 64 lowercase hex digits, two spaces, the file's name and a line feed.
- Closing an elevator closes all of its segments, even one that a later map adds. The closure only stands for that one from the next new mark.
- A mark, whether `open` or `closed`, is kept even while the map lacks its elevator.

### Starting and stopping
- A bad map is reported before any fault of the data folder or of `--gone`.
- An id that begins with a dash is given as `--gone=ID`.
- `--first-start` is refused while `DATA_THERE=1` is set. It's accepted in a folder whose journals are gone, even if its receipt is left. If a first start is interrupted before it has made its store, it has to be given again.
- A start needs room on the disk only if its store has had no receipt yet, if an older closure takes its segments, or if the receipt is behind.
- At SIGTERM the server stops at once, and a request in progress may get no reply.
