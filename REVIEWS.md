# Reviews

## 2027-01-08, at 35efeb6
**No bug found.**

### What was tried
All of it was on the built server, over real sockets.
- 189,000 random commands in 800 random towns, with 11,000 accepted undos, and 10,000 kills that were mostly followed by a changed map. Every reply's word, and every row of two organizers and two marshals, agreed with a model that was written for this review. Commands with a tie for the shortest way were left out.
- 300 races of eight undos and reroutes, which each had one winner. 80 kills and shutdowns during a stream of edits, which lost nothing that was confirmed. An undo while writes fail, and 2,000 commands sent at once.
- 600 silent strangers on a full server, half a command and then silence or a hang-up, huge and malformed numbers, and a line at and over 128 KB. Maps with CRLF, a byte order mark, no streets and odd names.
- Data from the build before `UNDO`, through a link, opened twice, cut short, corrupted, and removed or replaced while in use. Damage that lost a change was always refused or logged, but see 4 below.
- A route and a spur of 2,000 streets each with the longest names, a map of 500,000 streets, and 200 pins and 200 needs on 1,000 laps. No command that was timed took over 0.2 s.

### For the owner to decide
None of these is counted as a bug, but each was seen and could hurt a user. All but 5 go on from README.md's `ROUTE 0 …` and `TURNAROUND 1 harbor lighthouse`, on the Seaford map.
1. **A bar blocks the undo of the very slip that the ticket describes.** After `BAR mill bridge`, a planner types `ROUTE 3 mill school bridge` for `REROUTE`. `UNDO 4` is `ERR map`, and marshals keep a 4,950 m course until someone lifts the bar and undoes. They then have to remember to bar it again. This is the open question in NOTES.md.
2. **A marshal isn't told of a need on the street between their junctions.** After `ASSIGN mia mill bridge` and `NEED ambulance 9:30 10:00 mill bridge`, organizers see the clash, and mia has no row for it.
3. **A command with no revision overwrites without warning.** If two organizers give `ASSIGN mia mill` and `ASSIGN mia bridge`, both get `OK`, and mill has no marshal. `UNDO` doesn't cover that. NOTES.md gives the same rule for stations, bars, needs and the schedule.
4. **Swapping the data folder under a running server goes unnoticed.** With `data` moved aside and a copy put in its place, `START 8:00` got `OK 3`. A restart on the copy was at revision 2. Deleting the folder is noticed, with `ERR unsure`. README.md doesn't say to stop the server before restoring a backup.
5. **Clients that stop reading can hold a lot of memory for 60 s.** With 200 pins and 200 needs on 1,000 laps, one marshal's 32 connections, each stalled at another revision, took the server from 54 MB to 900 MB. That course is far larger than a real one.
6. **A turnaround at the very end of a rerouted stretch stays at the end,** and doesn't keep its visit's number. `REROUTE 2 quarry harbor pier harbor` moves it to `harbor#2`. `REROUTE 2 quarry harbor pier harbor depot` draws the same route, and leaves it at `harbor#1`. NOTES.md only describes the second.

### What's called proved
Eight slips were made together in a scratch copy, and all 174 claims were still proved. The committed code has none of them, and README.md now names these jobs as only tested.
- The `route` row lost its start, the `turnaround` row had the wrong visit, `margins` was swapped, and the shortfall was capped at 1,000 m.
- Each edit's revision was replaced with the latest on its way to the plan, so that nothing was ever stale.
- The plan wasn't fitted to the map at startup, and a new map that changed only a pin wasn't saved.
- A turnaround after a rerouted stretch jumped to the route's first visit to its junction.
