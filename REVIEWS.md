# Reviews

## 2027-01-08, at 35efeb6
**No bug found.**

### What was tried
All of it was on the built server, over real sockets.
- 189,000 random commands in 800 random towns, with 11,000 accepted undos, and 10,000 kills that were mostly followed by a changed map. Every reply's word, and every row of two organizers and two marshals, agreed with a model that was written for this review. Commands with a tie for the shortest way were left out.
- 300 races of eight undos and reroutes, which each had one winner. 80 kills and shutdowns during a stream of edits, which lost nothing that was confirmed. An undo while writes fail, and 2,000 commands sent at once.
- 600 silent strangers on a full server, half a command and then silence or a hang-up, huge and malformed numbers, and a line at and over 128 KB. Maps with CRLF, a byte order mark, no streets and odd names.
- Data from the build before `UNDO`, through a link, opened twice, cut short, corrupted, and removed or replaced while in use. Damage that lost a change was always refused or logged, but see 4 below.
- A route and a spur of 2,000 streets each with the longest names, a map of 500,000 streets, and 200 pins and 200 needs on 1,000 laps. No command that was timed took over 0.2 s.

### For the owner to decide
None of these is counted as a bug, but each was seen and could hurt a user. All but 5 go on from README.md's `ROUTE 0 …` and `TURNAROUND 1 harbor lighthouse`, on the Seaford map.
1. **A bar blocks the undo of the very slip that the ticket describes.** After `BAR mill bridge`, a planner types `ROUTE 3 mill school bridge` for `REROUTE`. `UNDO 4` is `ERR map`, and marshals keep a 4,950 m course until someone lifts the bar and undoes. They then have to remember to bar it again. This is the open question in NOTES.md.
2. **A marshal isn't told of a need on the street between their junctions.** After `ASSIGN mia mill bridge` and `NEED ambulance 9:30 10:00 mill bridge`, organizers see the clash, and mia has no row for it.
3. **A command with no revision overwrites without warning.** If two organizers give `ASSIGN mia mill` and `ASSIGN mia bridge`, both get `OK`, and mill has no marshal. `UNDO` doesn't cover that. NOTES.md gives the same rule for stations, bars, needs and the schedule.
4. **Swapping the data folder under a running server goes unnoticed.** With `data` moved aside and a copy put in its place, `START 8:00` got `OK 3`. A restart on the copy was at revision 2. Deleting the folder is noticed, with `ERR unsure`. README.md doesn't say to stop the server before restoring a backup.
5. **Clients that stop reading can hold a lot of memory for 60 s.** With 200 pins and 200 needs on 1,000 laps, one marshal's 32 connections, each stalled at another revision, took the server from 54 MB to 900 MB. That course is far larger than a real one.
6. **A turnaround at the very end of a rerouted stretch stays at the end,** and doesn't keep its visit's number. `REROUTE 2 quarry harbor pier harbor` moves it to `harbor#2`. `REROUTE 2 quarry harbor pier harbor depot` draws the same route, and leaves it at `harbor#1`. NOTES.md only describes the second.

### What's called proved
Eight slips were made together in a scratch copy, and all 174 claims were still proved. The committed code has none of them, and README.md now names these jobs as only tested.
- The `route` row lost its start, the `turnaround` row had the wrong visit, `margins` was swapped, and the shortfall was capped at 1,000 m.
- Each edit's revision was replaced with the latest on its way to the plan, so that nothing was ever stale.
- The plan wasn't fitted to the map at startup, and a new map that changed only a pin wasn't saved.
- A turnaround after a rerouted stretch jumped to the route's first visit to its junction.

## 2027-01-08, a second review, at 9521566
**No bug found.**

### What was tried
This review looked where the first didn't. All of it was on the built server, over real sockets.
- **Ties.** 30,000 edits in 150 grid towns with bars, of which 14,500 were accepted with a tie for the shortest way. Each walk was as short as a separate search's, and undoing and repeating an edit gave the same rows. A pin and a floating station that were put on a marker agreed with it.
- **Lagging mirrors.** Six organizers' connections made 27,800 changes at once, while nine clients read at uneven speeds. All 60,000 of their updates, 23,000 of which skipped revisions, matched a replay of the commands one at a time.
- **Crowds.** A change reached 4,000 connected marshals in 0.14 s, and 600 with 200 junctions each in 0.1 s. A course with 1.2 million passes by its pins reached 600 in 4.5 s.
- **A long life.** 200,000 changes and 20,000 connections, half of them reset, left the server at 6 MB and its data under 6 MB. `UNDO` still worked after that and a kill, as it did after 3,000 changes and five kills on the largest route.
- **Odd clients.** Ones that close their sending side after 6,000 commands, sign in twice, speak HTTP, or get an update in the middle of a line. On a 7 MB update, one that read 5 KB a second got it all, and the server library dropped one that read 1 KB a second.
- **Floods.** A marshal's 32 connections sent blank lines or refused commands without a pause. An organizer waited under 0.2 s, but for one wait of 5 s while other trials loaded the machine. Eleven more runs didn't repeat that.
- **Running it.** Data from the first saved layout opened with the same rows, and that build refused today's data and left it whole. A handover by `STET_TAKE_OVER` to a new map kept the edits that were made while it waited. Also tried were a port in use, SIGINT, SIGHUP, 16 lists of tokens, and 17 maps with odd lengths, encodings and control characters.

### For the owner to decide
None of these is counted as a bug, but each was seen and could hurt a user. The first review's six still stand. Cases 8 to 11 go on from README.md's `ROUTE 0 …` and `TURNAROUND 1 harbor lighthouse`, on the Seaford map.

7. **A token that's written before its name lets anyone in by that name.** A token from `openssl rand -hex 16`, as README.md advises, is also a valid name. So with `ORGANIZERS=<token>:ann` the server starts, and `HELLO ann` signs in an organizer who can redraw the route. The log does warn of a short token, and says to check the order. The test that this slip stops the server only uses a token with capitals.
8. **Retyping a mistaken edit loses the course for good.** After `ROUTE 2 mill school bridge`, the planner sends what they meant, `REROUTE 3 mill school bridge`, which gets `OK 4` and changes no row. `UNDO 4` brings back only `mill school bridge`, and `UNDO 5` is `ERR missing`. The ticket asks for that, but it's a likely next move after the slip that it describes.
9. **A space in a map's length shortens the street with no warning.** After a restart with `mill bridge 4 100 River Road`, that's a street of 4 m called `100 River Road`. It reopens at 09:55:03 in place of 10:31:54, and the course is `short 2091`. `1,800` is refused.
10. **Restoring a backup uses revision numbers again.** ann's `REROUTE 2 mill school bridge` gets `OK 3`. The server is stopped and restored to revision 2, and bob's `REROUTE 2 abbey farm quarry` also gets `OK 3`. If ann reconnects and sends `UNDO 3` without reading her new rows, it takes back bob's edit.
11. **A marshal who has left still seems to hold their post.** After `ASSIGN mia mill` and a restart without mia in `MARSHALS`, organizers still have `post/mia mill`. No marshal gets mill's times, and no row or log line says so.
12. **The order of the map's lines breaks a tie, even against the turnaround.** Take `a c`, `a b`, `b d` and `c d`, in that order and 100 m each, with the route `a b d` and a turnaround at b. `REROUTE 2 a d` is `ERR route` for bypassing b, though the way through b is as short. With the lines in the order `a b`, `b d`, `a c`, `c d`, it's accepted. No page says how a tie is broken.
