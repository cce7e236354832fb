# Step-Free Way Across Town

This is a server that finds wheelchair routes across a hilly city. A phone sends two places and its owner's limits on slopes, curbs, widths and cobblestones. The server looks for the shortest route that stays within those limits and avoids stairs and closed elevators. If there's no such route, it says so, and never relaxes a limit.

Each request and each reply is one UDP packet. If the directions don't fit, they end at a level resting place, and the phone asks again from there. The city's operators tell the server when an elevator closes or reopens.

## Try it

You need `stet`, Python 3 and `openssl`. Build the server, make a key for its operators, and start it on the demo map of Lisbon. That map has real street names but **invented figures**, so don't travel by it.

    $ stet build
    $ export OPERATOR_KEY=$(openssl rand -hex 16)
    $ tmp/main --listen 127.0.0.1:7070 --map demo/lisbon --data data --first-start &

Wait until it prints `listening on 127.0.0.1:7070`. Then, in the same shell, ask for a route from Rossio to Chiado. This chair can climb a slope of 5% and descend one of 8%. The limits on curbs and width are in millimeters.

    $ chair="slope_up=5 slope_down=8 curb_up=20 curb_down=50 width=800 cobbles=flat"
    $ demo/client.py ROUTE rossio chiado $chair
    ARRIVE 594
    5 justa sidewalk SE 160 -1 Rua Augusta
    7 justa-foot sidewalk SW 80 0 Rua de Santa Justa
    8 justa-top elevator - 30 0 Elevador de Santa Justa
    9 carmo ramp W 114 -3 Passadiço do Carmo
    10 chiado sidewalk SW 210 +2/-4 Rua Serpa Pinto

The trip is 594 meters long. Its first direction says to take segment 5 to the place called justa. That's a sidewalk along Rua Augusta, which runs southeast for 160 meters and descends by at most 1%.

In a smaller packet, the same directions stop at a resting place, and you ask again from there.

    $ demo/client.py --size 256 ROUTE rossio chiado $chair
    REST 594
    5 justa sidewalk SE 160 -1 Rua Augusta
    7 justa-foot sidewalk SW 80 0 Rua de Santa Justa
    8 justa-top elevator - 30 0 Elevador de Santa Justa
    9 carmo ramp W 114 -3 Passadiço do Carmo
    $ demo/client.py --size 256 ROUTE carmo chiado $chair
    ARRIVE 210
    10 chiado sidewalk SW 210 +2/-4 Rua Serpa Pinto

`GUIDE` is like `ROUTE`, but it gives a whole stretch of street in one line, so more of the way fits.

    $ demo/client.py GUIDE comercio chiado $chair
    ARRIVE 982
    1 arco N c77 Praça do Comércio
    2 justa N s142+1,s158+1,s171+1 Rua Augusta
    7 justa-foot SW s80 Rua de Santa Justa
    8 justa-top - e30 Elevador de Santa Justa
    9 carmo W r114-3 Passadiço do Carmo
    10 chiado SW s210+2/-4 Rua Serpa Pinto

Now act as an operator, and mark the elevator as closed. The client signs the mark with your key. This chair has no other way up the hill, so the reply names the elevator that's in its way.

    $ demo/client.py MARK santa-justa closed 1
    MARKED santa-justa closed 1
    $ demo/client.py ROUTE rossio chiado $chair
    NO-ROUTE
    CLOSED santa-justa Elevador de Santa Justa

To reopen the elevator, you have to quote its current stamp, which is the last word that `STATUS` gives. The last command here stops the server.

    $ stamp=$(demo/client.py STATUS santa-justa | cut -d ' ' -f 5)
    $ demo/client.py MARK santa-justa open 2 $stamp
    MARKED santa-justa open 2
    $ kill $!

The marks are saved in the folder `data`, so leave out `--first-start` when you start the server again.

## What you can rely on

It's proved, for every map and all limits, that the directions have no stairs, break none of your limits, and use no elevator that was closed when the server last looked. It's also proved that each direction starts where the last one ended, that `NO-ROUTE` is said only when there's no route, and that the server changes its saved closures only for a mark that an operator has signed.

Reading the map's rows, keeping marks through crashes, and answering in time are only tested. [The last section](#whats-proved-and-whats-tested) has the full lists.

These limits are worth knowing before you build on it:
- `NO-REST` doesn't say when a closure is its cause, so waiting for an elevator may or may not help.
- A route may take a detour just to reach resting places, or otherwise to fit the packet. Such a detour has no bound, and isn't announced. A larger packet or `GUIDE` may give a shorter way.
- Closing any elevator makes the searches that are under way run again, so it can turn a search of several seconds into `RETRY`.
- A closure that was refused as early can be replayed when its turn comes, by anyone who saw the packet.
- Nothing is encrypted, and replies aren't signed.

## The protocol

A request is one datagram of text, `TAG VERB ARGUMENTS`. The tag is 1 to 16 printable ASCII characters of your choice, and the reply begins with it. Use a random one, so that a reply is hard to forge. If no reply comes, send the request again.

**Pad each request with spaces to the size of the reply that you want,** from 256 to 1,200 bytes. A reply is never larger than its request, so forging a sender's address gains an attacker nothing. The demo client adds the tag and the padding for you.

Any request may get one of these replies.

| Reply | Meaning |
|-|-|
| `UNKNOWN ID` | The map has no such place or elevator. |
| `BAD PART` | That part of the request is missing or malformed. |
| `PAD 256` | The request is too short. |
| `RETRY` | The server is too busy, the search took over 5 seconds, or the mark may not have been saved. |

### Asking for a route

Send `ROUTE FROM TO LIMITS` or `GUIDE FROM TO LIMITS`. All six limits are required, in any order. A segment that exactly meets one is within it.

| Limit | Value |
|-|-|
| `slope_up=`, `slope_down=` | The steepest slope, in percent, with up to two decimals |
| `curb_up=`, `curb_down=` | The tallest curb, in millimeters |
| `width=` | The narrowest passage, in millimeters |
| `cobbles=` | The roughest cobblestones: `none`, `flat` or `rough` |

Both verbs have the same replies.

| Reply | Meaning |
|-|-|
| `ARRIVE METERS`, then directions | The directions end at TO. |
| `REST METERS`, then directions | They end at a resting place, so ask again from there. METERS is the whole way to TO. |
| `NO-ROUTE`, then `CLOSED` lines | There's no route within these limits now, but there would be one with every elevator open. |
| `NO-ROUTE` alone | There's no route within these limits, even with every elevator open. |
| `NO-REST` | There are routes, but their resting places are too far apart for this size of packet. |

Each of `ROUTE`'s directions is a line, `SEGMENT TO KIND HEADING METERS SLOPE NAME`, and starts at the previous line's TO. HEADING is a compass point, or `-` for straight up or down. SLOPE is the steepest climb and descent.

Each of `GUIDE`'s lines is `SEGMENT TO HEADING PIECES NAME`, which means to take SEGMENT and keep straight on until TO. PIECES has one piece for each segment, joined by commas. A piece has the segment's kind (`s` sidewalk, `c` crossing, `r` ramp or `e` elevator), its meters, and its SLOPE unless that's 0. So `s80.5+2/-4,c12` is a sidewalk and then a level crossing.

A `GUIDE` line ends where the name or the heading changes, at a resting place, and at a fork. A fork is where any other segment leaves with the same heading, even one that you can't use. An elevator, or a segment whose heading is `-`, has a line to itself. Since more of the way fits, fewer trips need a detour to a resting place.

**If `GUIDE` says `RETRY`, a phone can ask `ROUTE`,** whose search is shorter. A `GUIDE` that runs out of time doesn't fall back on `ROUTE`'s way by itself.

After `NO-ROUTE`, there's a line `CLOSED ID NAME` for each closed elevator on the shortest way that you could use with every elevator open, in the order that you'd meet them. ID is what `STATUS` takes. NAME is that of the first of its segments that you'd ride, and is left out if it's empty.

    NO-ROUTE
    CLOSED santa-justa Elevador de Santa Justa
    CLOSED castelo Elevador Castelo

**Not all of those elevators have to reopen before there's a route.** That reply is for carmo to madalena, where a longer way needs only castelo. The way takes no account of resting places, so the reply may be `NO-REST` once they're open. If the lines don't all fit in the packet, they end before the first that doesn't, and nothing marks the cut. At least one always fits, and at least eight in 1,200 bytes.

### Closing and reopening an elevator

An elevator counts as open until it's first marked. `STATUS ID` gets the reply `ELEVATOR ID open|closed N STAMP`. N counts the elevator's marks so far. STAMP is 16 lowercase hex digits, drawn at random at each mark and each start.

An operator sends `MARK ID closed N SIGNATURE` or `MARK ID open N STAMP SIGNATURE`. N is one more than the number that `STATUS` gives, with no leading zeros. SIGNATURE is the HMAC-SHA-256, in hex, of the words before it from `MARK` on, under OPERATOR_KEY.

| Reply | Meaning |
|-|-|
| `MARKED ID open\|closed N` | The mark is on disk. |
| `CONFLICT ID open\|closed N` | Your N wasn't one more than that of the latest mark, which is shown, or your STAMP isn't the current one. |
| `DENIED` | The signature is wrong. |

Nobody can know a closure's stamp beforehand, so an `open` that was signed earlier can't undo it. Every start draws new stamps, so an `open` from before a restart or a restore changes nothing, and has to be signed again. A rightly signed repeat of the latest mark is confirmed again, whatever its stamp, and changes nothing.

## The map

A map is a folder with two CSV files and their sums, like those in demo/lisbon. Ids are 1 to 32 printable ASCII characters, with no spaces.

- **places.csv** has `id`, `latitude`, `longitude` and `rest`, which is `yes` for a level resting place and otherwise `no`. `rest` may also be `true` or `false`. The server goes by that column, and doesn't guess from the slopes nearby.
- **segments.csv** has `id`, `from`, `to`, `kind` (sidewalk, crossing, ramp, stairs or elevator), `elevator` (its id, for that kind only), `length` (in meters), a column for each of the six limits, and `name` (up to 100 bytes, or empty). Up and down are as met going from `from` to `to`, and are swapped on the way back.
- **SHA256SUMS** is made in the map's folder, by `sha256sum places.csv segments.csv > SHA256SUMS`. Make it where the map is written, and copy it along with the map. **It can't reveal a cut that was made before the sums were,** so don't make new sums just to get past a refusal.

The server won't start if any row is bad, or if the sums are missing, malformed or don't match. A cell can't span lines, in any column, since two stray quotes would then hide the rows between them. The refusal names the file, and the line where that row begins.

**A crossing only joins a street whose name it bears,** byte for byte. So give it the name of the street that it continues, and not of the road that it crosses, or `GUIDE` has to spend a line on it and another on the street after it.

## Running a server

`--map` is the map's folder, and `--data` is the folder of the store, where the marks are saved. `--first-start` begins a new store, in which every elevator is open, and is refused if the folder already has one. Without that option, a folder that has no store is refused, since it may be mistyped, unmounted or lost. So every later start looks like this, with the same OPERATOR_KEY:

    tmp/main --listen 127.0.0.1:7070 --map demo/lisbon --data data &

A first start's log suggests setting `DATA_THERE=1`, which isn't needed.

A refused start answers no request and changes no mark. It says why on standard error, and exits with one of these codes.

| Code | For |
|-|-|
| 1 | A bad map, a `--listen` address that can't be used, or a file that can't be read or saved |
| 2 | A wrong option or key, a folder that has no store or can't be listed, a second `--first-start`, or a map that would undo a closure |
| 3 | A data folder that another server is using |
| 4 | A damaged store |

A first start that's refused for its map, its key or its options creates no store. One that can't listen has already made its store, so the next try leaves `--first-start` out.

### Changing the map

The map is read only at the start, so restart the server to change it.

**A new map has to keep each elevator's id,** since one with a new id counts as open. A closure stands for the segments, by id, that the elevator had when its latest mark was taken. The server refuses a map that lacks a closed elevator, or that has one of those segments but no longer as that elevator's, and names each such elevator and segment.

**A segment whose own id changes can't be recognized,** so don't renumber an elevator's segments in the same map that reassigns them. A closure that an earlier build saved takes its segments from the next map that's served with that elevator.

If a refused change is real, `--gone ID` excuses that elevator for that start, and may be repeated. That changes no mark, so the elevator is still closed if a later map brings it back. A new mark, whether `open` or `closed`, takes the segments that it has now. `--gone` is refused for an elevator that the map has, unless it excuses a reassigned segment, and is ignored for any other id that isn't closed.

### Backing up and restoring

**To make a backup, stop the server and copy the whole folder.** Beside its journals, the folder has a file called `receipt`, which shows how far they should go. The backup tool that the log suggests doesn't suit this server, since it leaves that file out. A backup without its receipt is refused, and there's no option to vouch for one.

**If a file in the data folder is cut, emptied or removed,** the start keeps every confirmed mark or is refused. After a refusal, restore the whole folder. Stop the server before you replace it, and restore into an empty folder, so that no newer `receipt` is left. **A whole older copy can't be told from the real folder,** so mark again what was closed since the copy was made.

If there's no copy, move the folder away, make a first start, and mark the closed elevators again. Change the key too, since old closures could otherwise be replayed.

The stores of earlier builds still open, with their marks. A build from before there were receipts can't open them afterward, so going back to one takes a backup. Such a build's store has no receipt until this build has served it, so a cut before then goes unnoticed.

### Time, memory and load

A map of 250,000 places and 499,000 segments loads in about a second and takes about 225 MB, or 355 MB while it loads, and more if its names are long. A `ROUTE` from corner to corner takes about a second, or up to three where resting places are scarce. While any elevator is closed, a `NO-ROUTE` takes a second search, and about 0.3 s in all.

This table is for a lone `GUIDE` from corner to corner, on hilly grids of that size with 10-digit ids. The ranges cover two chairs, packets of 256 to 1,200 bytes, and maps with named streets or with a jumble of names. A `NO-REST` took about 0.2 s.

| Places that are rests | Time to get directions | The server's peak memory |
|-|-|-|
| 1 in 50 | 0.3 to 1.6 s | 355 MB |
| 1 in 200 | 0.7 to 3.1 s | 400 MB |
| 1 in 500 | 2.2 to 4.6 s | 545 MB |
| 1 in 2,000 | `RETRY` after 5 s | 550 MB |

At 1 in 500 and beyond, `ROUTE` said `NO-REST` for these trips. The times were up to twice as long while the machine was busy. Each core can run a search, and on four cores eight of the hardest at once took 1.8 GB.

**On four cores, a short trip gets its answer while up to 1,000 addresses send 200 requests a second in all,** however long their trips are. A short trip is one that takes up to about 7 ms alone, and under that load the slowest took 1.2 s. Long trips may get `RETRY` then. Every search begins with a try of at most some 10 ms, which goes ahead of longer searches, so a long trip takes that much longer.

## What's proved, and what's tested

A proof covers every input, and a test covers only the ones that it tries. `stet prove --thorough` checks the proofs, and `stet test --thorough --scripts` runs the tests.

### Proved

These hold for `ROUTE` and `GUIDE`, on every map and for all limits:
- The reply is for the verb, the two places and the six limits that you sent, unless it's `RETRY` or refuses the request itself.
- The lines after `ARRIVE` or `REST` are the directions, in order. Each begins with the segment to take and the place that the line leads to.
- The directions have no stairs, no segment that breaks a limit in the direction of travel, and no elevator that was closed when the server last looked, which it does after the search.
- The first direction starts at the traveler's place, and each other one where the previous one ended.
- The directions follow the shortest route that can be split, at resting places, into parts that fit. A part fits if its lines leave 48 bytes of the packet for the first line, however short that is.
- They reach the destination if the whole route fits, and otherwise end at the last resting place that does.
- Asking again from there, with the same limits, packet size and closures, gives directions again, and the way that's left is shorter by just what was traveled. So the traveler arrives.
- `NO-ROUTE` is said exactly when there's no route, and `NO-REST` exactly when there are routes but none can be split. Both go by the closures as they stood at one moment during the request.
- The lines after `NO-ROUTE` go by those same closures. They name the closed elevators on a shortest way that you could use with every elevator open, once each and in order, as far as they fit in the packet. Each has the elevator's id, and the name of the first of its segments on that way.
- `NO-ROUTE` comes alone exactly when there would be no route whichever elevators were open.

These also hold for `GUIDE`:
- A line ends just where "The protocol" says that it does. It has its segments' heading, a piece for each in order, and their name.
- If you take a line's first segment and keep to its heading, the map has just one way on at each place until its TO, and that's the line's next piece. A heading is one of eight compass points, so a way that's only a few degrees off may count as another heading, and not as a fork.
- For the same places, limits, packet size and closures, it finds directions wherever `ROUTE` does, by a way that's no longer, and finds no route exactly when `ROUTE` does. Its search is longer, though, so it can run out of time where `ROUTE`'s doesn't.

These hold for marks:
- The saved closures are changed only by a mark whose signature, over its elevator, condition, number and any stamp as they were sent, has been checked against OPERATOR_KEY. It changes no other elevator.
- A closed elevator is opened only by a mark that quotes its current stamp. Each new mark comes with a newly drawn stamp, and a mark that's refused or repeated changes none.
- No mark is ever removed, or replaced by any but the next in number. The store also checks this on every write.
- Each new mark is saved with the segments that the map gives its elevator, and nothing else replaces those.
- `MARKED` is only said once the store has taken the mark, and the receipt has then been updated. Each change to the marks raises the store's revision, which the store also checks on every write.

These hold for every start:
- The map that's served is made from the very bytes whose SHA-256 sums were found in a file. That this file is the map's SHA256SUMS is only tested.
- No request is served from a store whose revision is behind the receipt that was read, or that has a revision and no whole receipt.
- No request is served unless each closed elevator was given with `--gone`, or else is on the map and still has each of its closure's segments that the map has.

These hold for packets:
- A datagram that has been read as a request, and is padded to 256 bytes, gets one reply, to its sender and under its tag.
- Nothing that the server sends is larger than its request, or than 1,200 bytes.

### Where the proofs stop

- The proofs take the libraries' word for storage, signatures, sums and reading numbers.
- They cover what the server does to marks, and not what happens to its files. Reading and writing the receipt are only tested.
- They don't show that a request's work ends without a panic, and they allow `RETRY` for any search or mark.
- A closure that's confirmed after the server's last look, such as while the reply is on its way, isn't in that reply. An elevator that reopens during the search may still be avoided, or get its `CLOSED` line.

### Only tested

- Valid requests are accepted, and junk in a request doesn't stop its reply.
- A search ends within its 5 seconds, on maps of 250,000 places. slow/few_rests.py tries the hardest ones for `ROUTE`, and checks that `GUIDE` answers wherever `ROUTE` gives directions. On a much larger map, or for `GUIDE` with very few rests, a long trip could get `RETRY` every time.
- A whole map is accepted, its rows are read correctly with none left out, and a refusal blames the right file.
- The server correctly receives a datagram, splits it into words, and reads a signature's hex and the words of `STATUS`.
- Each segment gets the right compass point. METERS, a `GUIDE` piece and a `ROUTE` line's words after TO are written as described.
- The words after `MARKED` are right, and so are the replies to `STATUS` and to a mark that's refused.
- A confirmed mark survives crashes and power cuts, and those alone get no start refused. A cut or lost file loses no confirmed mark unnoticed. A start on a lost data folder is refused, and so is a second `--first-start`.
- Stamps differ from mark to mark and from start to start, so an earlier `open` never fits. That they can't be guessed rests on the system's random numbers.
- An earlier build's store keeps its marks, and its closures get their segments.
- A refused start gives its reason and the exit code above, and creates a store only where this page says so.
- A flood of searches doesn't hold up marks, and short trips are answered under the load above. slow/floods.py tries that load on the built server. That a heavier flood from fewer than 1,024 addresses leaves other senders a turn is only tested with stand-in searches that do no work.

Tests also compare both verbs with slow models, on random towns and limits, follow `GUIDE`'s lines by their headings, and close an elevator while the built server is searching through it.
