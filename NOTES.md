# Notes

## Open questions
- **What if a route is too long for one packet, and has no resting place to end at?** The server takes the shortest route whose resting places are close enough together, even if that's a detour. If there's none, it says `NO-REST`. It doesn't say that there's no route, and it doesn't leave anyone on a slope.
- **Who marks an elevator as closed?** An operator who holds the server's key. An elevator counts as open until it's first marked.
- **What makes a place a level resting place?** The map says so. The server doesn't guess it from the slopes nearby, since a landing between two ramps is level, and a level traffic island is no place to rest.
- **What's a limit on cobblestones?** The roughest kind that the traveler accepts: none, flat or rough. It isn't a distance.

## Rules that must always hold
1. I'm never sent along stairs, or along a segment that breaks one of my limits in the direction that I travel it.
2. I'm never sent to an elevator that's marked as closed.
3. The first direction starts where I am, and each of the others starts where the previous one ended.
4. My directions fit in one packet. They end at my destination, or at a level resting place from which asking again gets me there.
5. I'm told that there's no route exactly when there is none. No limit of mine is relaxed, rounded or filled in for me.
6. An elevator that an operator closed stays closed until an operator opens it, despite crashes and forged, repeated or late packets.
7. Nobody can use the server to flood me: a reply is never larger than its request.
