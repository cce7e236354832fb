# Reviews

## 2027-01-08, of 0e9ea6e

Three bugs: two lose a closure when the data folder is harmed, and one is under a flood. None was found in the routes, their lines or the `CLOSED` lines.

LIMITS are `slope_up=5 slope_down=8 curb_up=20 curb_down=50 width=800 cobbles=flat`. "The trip" is `ROUTE rossio chiado LIMITS` on the demo map. Marks are rightly signed, and requests are padded to 1,200 bytes unless a case says otherwise.

### What was tried, on the built server
- 36,000 `ROUTE` and `GUIDE` requests on 600 random maps, with changing closures, figures at and just past each limit, the longest ids and names, names that look like replies, and packets of 256 to 2,048 bytes. Each reply matched a separately written model byte for byte. 4,582 had `CLOSED` lines, and 47 of those lists were cut.
- 30,000 garbled requests, odd and huge figures, and 20 maps with a bad or odd row. Nothing panicked, and no limit was rounded.
- 300 races of opposite and repeated marks, 40 kills during marks, two servers on one folder, a folder reached by a link, and each store file removed, cut or corrupted.
- Maps of 250,000 places: 120 lone trips took at most 2.6 s, and a `NO-ROUTE` with a closure 0.23 s. Marks took under 10 ms during floods.

### Bugs

**1. A store that's cut short can reopen a closed elevator.** Make a first start on the demo map, get `MARKED santa-justa closed 1`, and kill the server with SIGKILL. Then do either of these, as an unfinished copy of the folder might, and start without `--first-start`:
- Cut `state.1` just before the mark's record. That was `truncate -s 1457`, and in general is at `b.rfind(b"\n\n", 0, b.rfind(b"marks")) + 1` of its bytes. The log says nothing of the loss, and `DATA_THERE=1` makes no difference. A cut inside the record does the same, but logs that it removed an incomplete line.
- Cut `state.1` to one byte, and remove or empty `state.0`. The log says that a new, empty store was created. `DATA_THERE=1`, which README.md says isn't needed, did stop this one when `state.0` was missing.

*Right answer:* a refused start, or else `NO-ROUTE` for the trip. By rule 6, only an operator's say-so undoes a closure, and only `--first-start` should begin a new store.

*What it did:* it listened, `STATUS santa-justa` said `open 0`, and the trip was `ARRIVE 594`, by that elevator. Cuts from byte 1,322 up to the record did that too. Earlier ones were refused, apart from the cut to one byte, and so was a cut that lost a mark after the server that took it was stopped by SIGTERM.

**2. A flood from far fewer than 1,024 addresses denies others even the shortest trip.** Serve the map of `write_map()` in test/city.py, on four cores. Send `ROUTE 0 249999 LIMITS` steadily for 27 s, from loopback addresses in rotation. After 3 s, ask `ROUTE 0 tower LIMITS` once a second, each time from an address that has sent nothing else.

*Right answer:* `ARRIVE 9`. It's one segment, and takes under 10 ms. README.md says that such a flood leaves other senders a turn, and that it's their long trips that may get `RETRY`.

*What it did:* many waited the whole 5 s, and got `RETRY`.

| Flooding addresses | Their packets a second, in all | `RETRY`, of 20 trips |
|-|-|-|
| 32 | 200 | 0 |
| 100 | 100 | 4 |
| 500 | 100 | 10 |
| 1,000 | 200 | 12 |

At 100 a second only about 500 searches are under way, so the server isn't full. In a shorter run, 50 addresses at 20 a second did it to 1 trip of 10.

**3. A confirmed closure is lost if the data folder has just been replaced.** With the server running, get `MARKED castelo closed 1`, run `mv data old && cp -a old data`, and send `MARK santa-justa closed 1`, all with no pause. Stop the server with SIGTERM 3 s later, and start it on `data` again.

*Right answer:* `RETRY` for the mark, or else `NO-ROUTE` for the trip after the restart, since `MARKED` means that it's saved.

*What it did:* it said `MARKED santa-justa closed 1`, logged nothing of it, and after the restart the trip was `ARRIVE 594`. The chance of this is slight: with a pause of 50 ms or more, the mark rightly got `RETRY`.

### Gaps for the owner to decide
Each was seen, follows from a rule in README.md or NOTES.md, and could hurt a traveler.
- **`NO-REST` hides a closure.** Take a street of 300 segments with no rests, and an elevator that joins its ends. Once that's closed, `ARRIVE 50` becomes `NO-REST` alone, so the traveler can't tell that waiting would help. Should it have `CLOSED` lines too?
- **A cut list looks whole.** With seven closed elevators in a row, `elevador-0` to `elevador-6`, each named `Elevador de Santa Justa`, 256 bytes name five. When those reopen, it's still `NO-ROUTE`. This is the open question in NOTES.md.
- **`GUIDE` can pass a narrow fork without a word.** Take a street from a (38.7, -9.1) by b (38.701, -9.0995) to c (38.702, -9.099), and stairs from b to (38.702, -9.09895). They part by only 2°, but one is N and the other NE, so a to c is the one line `s1 c N s50,s50 Rua`. Should a fork go by the angle?
- **A refused closure can be replayed later.** `MARK castelo closed 3` got `CONFLICT`. After marks 1 and 2, a copy of it closed the working elevator, so anyone who saw that packet can do so once.

## 2027-01-08, a second review, of d206c3c

No new bug was found. The code is the same as above, so those three bugs and four gaps stand. LIMITS and "the trip" are as above.

### What was tried, on the built server
- Six maps of 250,000 places in other shapes: one bridge over a river, diagonal streets, and rests only in one half, on the rim, in parks, or outside a belt. All 48 `ROUTE`s ended within 2.1 s. Three of 48 `GUIDE`s got `RETRY`, as README.md allows.
- Every trip on the demo map, by both verbs at three small sizes, asking again from each rest until it arrived.
- A write that fails and then works again, 97,000 marks through two changes of journal and then a kill, 300 kills around a first start, a handover by `STET_TAKE_OVER`, and odd folders, options and keys. No confirmed mark was lost.
- Marks during hard searches with `STET_MEMORY=512M`, and during 230,000 replays of a signed mark. All were confirmed. Requests from 200,000 addresses left the memory as it was.
- Empty and oversized datagrams, IPv6, cut signatures and huge mark numbers. About 50 odd maps, such as with a byte-order mark, CRLF, decimal commas, a repeated column or header, invisible characters, or a street across longitude 180.

A disk that's really full and the backup tool weren't tried.

### Gaps for the owner to decide
Each was seen, and follows from something that README.md or NOTES.md says. The first two still go against the words of rule 6.
- **A new map can reopen part of a closed elevator.** Let s1 (p0 to p1) and s2 (p1 to p2) both be of `lift`, and close it. Restart with a map in which only s2 spells it `Lift`. The start says nothing, and `STATUS lift` says `closed 1`, but p1 to p2 is `ARRIVE`, by s2. Swapping the demo map's two elevator ids likewise sends the trip through a closed santa-justa. Should a start be refused if a closed elevator's segment has changed hands?
- **After a restore, a stranger can reopen an elevator.** Mark santa-justa `closed 1`, stop, and copy the folder. Start again, mark it `open 2` and `closed 3`, and then start on the copy. `STATUS` says `closed 1`, so an operator who checks it, as README.md advises, finds it closed. But a replay of the old `open 2` is `MARKED`, and the trip is `ARRIVE 594`. Should a restore call for a new key, as a lost folder does?
- **Two stray quotes in an ignored column drop map rows without a word.** Add a `note` column to the demo's segments.csv, with a ditto mark (`"`) for segments 7 and 8, and make the sums. That's valid CSV for one long note, so segment 8 vanishes. The trip is `NO-ROUTE` alone, and santa-justa is `UNKNOWN`. Should a cell that spans lines be refused?
- **A detour that's only there to fit the packet has no bound, and isn't announced.** Should the reply say that there's a shorter way, so that the phone can try a larger packet or `GUIDE`?
  - On the demo map at 256 bytes, `ROUTE comercio madalena` is `REST 1232`, up Rua Augusta to rossio and back down it. The `ARRIVE 570` reply is 228 bytes, so it would fit under any tag but for the 48 that are kept.
  - On the map with the belt, at 1,200 bytes, `ROUTE` said `REST 23747.8` where `GUIDE` said `ARRIVE 2167.9`.
  - Take 42 level segments of 10 meters in a line, with 32-byte ids, and one of 1,000 meters behind the start with the id `b`, all named `Rua`. `GUIDE` along the 42 is `ARRIVE 420` at 260 bytes. At 256 it's `ARRIVE 2420`, out along `b` and back, just to begin a line with its shorter id.
- **A closure anywhere can turn a long search into `RETRY`.** On 250,000 places with 1 rest in 500, a lone `GUIDE` from corner to corner at 1,000 bytes took 2.2 to 3.1 s. When an elevator that wasn't on its way was closed 1 s in, it got `RETRY` in three runs of four. Should a way that the closure doesn't touch be sent as it is?

README.md's words on a refused start are also a little too wide. A damaged store exits with 4, a folder in use with 3, and a `--listen` address that isn't the machine's with 1. On a first start, the last of those has already made its store.
