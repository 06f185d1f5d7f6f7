# Notes

## Open questions
- **May a street reopen between two passes?** Today it does, if the margins leave a gap between them, even one of seconds. It could instead stay closed throughout, or unless the gap is worth reopening for.
- **Do planners, traffic staff and volunteer leads have different rights?** Today they're all organizers, who may change anything. Marshals only read.
- **What if a reroute bypasses the junction where the turnaround branches off?** Today it's refused until someone moves or removes the turnaround.
- **Will a crowd share one token?** Today each person may have 32 connections, so that one can't fill the server. A shared token would need a higher limit.

## Rules that must always hold
1. The course is one continuous route, and a reroute changes only the stretch that it names.
2. The course is 42,195 m whenever the turnaround can make it so. Otherwise it's as near as it can be, and the shortfall or excess is shown to the meter.
3. Kilometer marker N stands where a runner has run N km, and a pinned station stays where it was pinned.
4. No runner meets traffic: a street or a junction is closed for every pass, from before the fastest runner until after the slowest.
5. Everyone's mirror is the saved course, and a marshal gets every changed closing time of their own junctions, and of no others.
6. A confirmed change is never lost, to a crash or to a colleague who rerouted without having seen it.

## Other rules
- A course that's short or over is accepted and shown as such, so that it can be mended in several steps.
- There's one turnaround. If a reroute replaces the stretch that it leaves from, it stays at the same junction: at the new stretch's second visit if it was at the old one's second, and at the last if there are now fewer.
- All runners start together and keep a steady pace. The fastest's times are rounded down to a second, and the slowest's up.
- A street closes as a whole block, even if runners turn at a cone partway along it.
- Stations, posts and the schedule take no revision, so the later of two changes to the same one wins.
- On a new map, a pin at a junction stays there. Any other keeps its meters from the end that it was measured from, and its street has to stay longer than that.
- A new map that changes a length or a name on the route or the spur makes earlier revisions stale. One that only changes other streets doesn't.
- The map and the tokens are read only at startup.
- Blank lines are ignored after `HELLO`.
- A client is dropped, with no `BYE`, if a line stays unfinished for 30 s in which it's sent nothing, or if it reads none of a waiting update for 60 s.
