# Notes

## Rules that must always hold
1. The course is one continuous route, and a reroute changes only the stretch that it names.
2. The course is 42,195 m whenever the turnaround can make it so without a barred street of its spur. Otherwise it's as near as it can be, and the shortfall or excess is shown to the meter.
3. Kilometer marker N stands where a runner has run N km, and a pinned station stays where it was pinned.
4. No runner meets traffic: a street or a junction is closed for every pass, from before the fastest runner until after the slowest.
5. Everyone's mirror is the saved course, and a marshal gets every changed closing time of their own junctions, and of no others.
6. A confirmed change is never lost to a crash, and nobody overwrites or undoes an edit to the route or the turnaround without having seen it.
7. No command adds a barred street to the route, and runners never take one on the spur.
8. A need shows `clear` exactly when none of its place's closings clashes with it. It never refuses a change, steers a route or shortens a closing.
9. A minute is in `starts` exactly when starting then would leave every need clear.
10. An accepted `UNDO` brings back exactly the route and turnaround from before the latest edit that changed either, and changes nothing else that organizers have set.
11. An entry of name and token that's accepted is refused when it's written the other way round. So a token may have a colon, unless its entry would also pass the other way round, split at its last colon.
12. Organizers see a post as vacant exactly when its marshal isn't in `MARSHALS`.

## Other rules
- A course that's short or over is accepted and shown as such, so that it can be mended in several steps.
- There's one turnaround, and a reroute leaves it at its junction. A reroute that bypasses that junction is refused, even if a bar is what sent it around.
- A turnaround at the very end of a rerouted stretch stays at its end. One at the very beginning stays at the beginning, even if the stretch ends at that same visit.
- A turnaround partway along a rerouted stretch is at the new stretch's second visit if it was at the old one's second, and so on, or at the last if there are now fewer.
- A bar that's only on the spur that would come back doesn't stop an `UNDO`.
- All runners start together and keep a steady pace. The fastest's times are rounded down to a second, and the slowest's up.
- A street closes as a whole block, even if runners turn at a cone partway along it. It reopens between two passes if the margins leave a gap, even one of seconds.
- Stations, posts, bars, needs and the schedule take no revision, so the later of two changes to the same one wins.
- Barring a street again makes a new revision, in which no row changes. Neither that nor replacing a need counts toward a limit.
- Until a route is drawn, every bar is `off-course`, every need is `clear`, and `starts` is the whole day.
- On a new map, a pin partway along a street is still measured from the end that `PIN` named first, and the street has to stay longer than that.
- A new map that changes a length or a name on the route or the spur makes earlier revisions stale. One that only changes other streets doesn't, even those that `UNDO` would bring back.
- Older data may have no step back, or one that's the same as its route and turnaround. Either way, `UNDO` is `ERR missing` until an edit changes one of them.
- The lists of tokens are read only at startup. Each may also be a JSON object that maps each token to its name, with the same rule on lengths.
- Blank lines are ignored after `HELLO`.
- A client is dropped, with no `BYE`, if a line stays unfinished for 30 s in which it's sent nothing, or if it reads none of a waiting update for 60 s.
