# Marathon Course Table
This is a TCP server where several people plan one marathon's course through a town's streets. When someone replaces a stretch, the server adjusts the course to restore the 42,195 m, moves the kilometer markers, and works out when runners pass and when each street has to be closed. Everyone who is connected is sent the changes at once.

## The words it uses
- An **organizer** may change anything. Course planners, traffic staff and volunteer leads are all organizers, with equal rights.
- A **marshal** looks after some junctions on race day, and those junctions are their **post**. A marshal is sent the course and the post's closing times, and can't change anything.
- The **route** is the way from the start to the finish, as organizers draw it. Each time that it comes to a junction is a **visit**, so `market#2` is its second visit to the market.
- The **turnaround** makes up the distance. Runners leave the route at a junction called the **base**, go out along a side branch called the **spur**, turn at a **cone**, and come back the same way. The server slides the cone along the spur.
- The **course** is what runners take, which is the route together with the run to the cone and back.
- A water **station** is either pinned to a place on a street, or floats at a distance from the start.
- A **bar** marks a street that runners shouldn't take. A **need** is a time when a street or a junction should be open to traffic.
- The **plan** is all that organizers have set. Each accepted command makes a new **revision** of it, which has the next number.
- An **edit** is a command that sets the route or the turnaround. The **step back** is what those two were before the latest edit that changed either, and `UNDO` brings it back.

## Running it
Build the server, and start it on the sample town with one organizer and one marshal:

    stet build
    export ORGANIZERS=ann:secret-token-of-ann MARSHALS=mia:secret-token-of-mia
    tmp/main --listen 127.0.0.1:9000 --map maps/seaford.map --data data

In another terminal, connect with `nc 127.0.0.1 9000`, and type what follows each `>`. Ann draws a route, adds a turnaround, pins a station, gives Mia a post, and then sends the runners past the school. The number in each edit is the latest revision that she has seen, so the example needs a new `data` folder. It shows only a few of the lines that come back.

    > HELLO secret-token-of-ann
    OK ann organizer
    > ROUTE 0 plaza market mill bridge abbey quarry harbor depot stadium market plaza
    SET length 38200 short 3995
    OK 1
    > TURNAROUND 1 harbor lighthouse
    SET cone pier lighthouse 797.5
    SET length 42195 exact
    SET street/market/plaza 08:45:00..09:26:12,10:39:27..15:29:46 High Street
    OK 2
    > PIN water abbey bridge 600
    SET station/water pinned abbey bridge 600 at 12100
    OK 3
    > ASSIGN mia school
    SET junction/school open
    OK 4
    > REROUTE 4 mill school bridge
    SET cone pier lighthouse 372.5
    SET marker/6 mill school 1000
    SET station/water pinned abbey bridge 600 at 12950
    SET junction/school 09:05:41..10:15:42
    REV 5
    OK 5

The detour added 850 m, so the cone moved in by 425 m. The station stayed where it was pinned, and the junction at the school now has closing times, which Mia gets too.

### Tokens and connections
`ORGANIZERS` and `MARSHALS` are lists of `name:token` with commas between. Each token must have at least 16 bytes, and be longer than its name, or the server exits with status 2 before it listens. Make each real token from 16 random bytes, as `openssl rand -hex 16` does, or from more if its name has 32 characters or more. A token may have a colon, unless its entry would also pass the other way round, as `token:name`.

The connection isn't encrypted, so keep it to a trusted network or a tunnel. A limit of 1,024 open files has room for about 700 connections, so raise `ulimit -n` for more.

### Restoring a backup
The plan is saved in the folder that `--data` names. Stop the server before restoring a backup of it. Revision numbers are then used again, so everyone should read their new rows before they edit.

## The map
Each line of the map file is a street: two junctions, its length in whole meters (up to 100,000), and its name (up to 200 bytes). Runners can take it either way. Blank lines are skipped, and so are comments, which are lines that begin with `#`. A bad line stops the server with status 1, and the message gives its number.

A street joins two different junctions, and no other street may join the same two. So a loop or a parallel street needs a junction partway. The names of junctions, stations, needs and people have up to 40 of `a-z`, `0-9` and `-`.

Write each length without a space. One of 100 or less that's followed by a word of exactly three digits, as in `mill bridge 4 100 River Road`, stops the server like any other bad line. So a short street called `124 Street` can be written `124th Street`.

To change the map, edit it and restart. The course takes on the new lengths. If a street that the route, the turnaround or a pin uses has gone, or is now too short for its pin, or if a marshal's junction, a barred street or a need's place has gone, the server doesn't start. It names the place and what uses it, as in `for the station water, no street joins abbey and farm`. So move that first, on the old map.

A new map isn't an edit, and what `UNDO` brings back takes on its lengths and names. If one of those streets has gone, the server still starts, and `UNDO` is `ERR map`. If that route or its spur is now over 1,000 km, it's `ERR limit`.

## The protocol
Both sides send lines of words. A client begins with `HELLO token`. Each command then gets `OK revision` once it's on disk, or `ERR word explanation`. Only organizers may give commands.

| Command | What it does |
|-|-|
| `ROUTE revision start [via...] finish` | Draws a whole new route, with no turnaround |
| `REROUTE revision from [via...] to` | Replaces the stretch between two junctions of the route |
| `TURNAROUND revision base [via...] end` | Sets the spur that the turnaround's cone slides along, from a junction of the route |
| `TURNAROUND revision OFF` | Removes it |
| `UNDO revision` | Takes back the latest `ROUTE`, `REROUTE` or `TURNAROUND` that changed anything, whoever gave it |
| `PIN station from to meters` | Pins a water station on a street, that far from `from` |
| `FLOAT station distance` | Keeps a water station at a distance along the course |
| `REMOVE station` | Removes a station |
| `ASSIGN marshal [junction...]` | Replaces a marshal's junctions |
| `BAR a b` | Bars the street between two junctions to runners, both ways |
| `UNBAR a b` | Lifts a bar |
| `NEED name from until a [b]` | Says that junction `a`, or the street from `a` to `b`, must be open between two times (`hh:mm`) on the start's day. It replaces any need with that name |
| `DROP name` | Removes a need |
| `START hh:mm` | Sets the start time (9:00 at first) |
| `PACES fastest slowest` | Sets the paces per kilometer (2:50 and 9:00) |
| `MARGINS before after` | Sets the minutes of closing before the first runner and after the last (15 and 10) |

- `BAR`, `UNBAR` and `NEED` take a street's two junctions in either order.
- The junctions that an edit names are its waypoints. Two waypoints are joined by the street between them, or if there's none, by the shortest way. The order of the map's lines breaks a tie for the shortest way, so add a waypoint to choose. A barred street counts as not being on the map, and with no way it's `ERR map`.
- A bar redraws nothing. A route that already uses the street keeps it, closed as usual, until someone reroutes that stretch. The cone stops at the junction before a barred street of its spur, and slides out again when the bar is lifted.
- `UNDO` brings back just the route and the turnaround. There's one step back, which survives a restart, and no redo. It's `ERR missing` with no route, after the very first route, and after another `UNDO`, until an edit changes the route or the turnaround.
- An edit that leaves both exactly as they were, visit included, neither replaces the step back nor makes one. It still gets the next revision, and makes earlier ones stale.
- An `UNDO` that would add a barred street to the route, or another pass along one, is `ERR map`, however old the bar is. Lift the bar, and the step back is still there.
- If the `route` row has a junction more than once, say which you mean by `from`, `to` or `base`, as in `market#2`.
- `revision` is the latest that you've seen. If the route or the turnaround has been edited or remeasured since, you get `ERR stale`. So it's also safe to send such a command again when no reply came.
- A refused command changes nothing, except that after `ERR unsure` it may have been saved. The other words are `usage`, `value`, `denied`, `map`, `route`, `missing`, `limit`, `unsaved` and `unknown`.
- The server hangs up after a refused `HELLO`, after `ERR unknown`, and after `BYE reason`.
- A route and a spur may each have 2,000 streets and 1,000 km. There may be 200 stations, 2,000 bars, 200 needs, 200 junctions for each marshal, 32 connections for each person, and 128 KB in a command.

### The mirror
The server shows the course as a table of rows, and each client keeps a copy, called its mirror. An update is some `SET key value` and `DEL key` lines, and then `REV revision`, at which point the client has that whole revision. The first update has every row, and later ones only what changed. They come unasked, and before the `OK` of the command that caused them. A slow client skips revisions.

| Key | Value | Who gets it |
|-|-|-|
| `start`, `paces`, `margins` | As they were set | Everyone |
| `route` | Its junctions, without the spur | Everyone |
| `turnaround` | The whole spur's junctions, from its base, which has its visit's number, as in `harbor#1` | Everyone |
| `cone` | The position where runners turn, which may be on a half meter | Everyone |
| `length` | Meters, and then `exact`, `short meters` or `over meters` | Everyone |
| `corner/N` | The Nth junction that runners pass, its distance, and when the fastest and slowest pass | Everyone |
| `marker/KM` | A position | Everyone |
| `station/NAME` | `pinned position at distance...` or `floating distance at position`, with `off-course` in place of `at …` if no runner passes it | Everyone |
| `street/A/B` | Closing times, and the street's name | Organizers |
| `junction/NAME` | Closing times, or `open` for a marshal's junction that's off the course | Organizers, and its marshals |
| `post/MARSHAL` | That marshal's junctions | Organizers, and that marshal |
| `vacant/MARSHAL` | The same as `post/MARSHAL`, while that marshal isn't in `MARSHALS`. It goes when the post is cleared, or after a restart with them back | Organizers |
| `barred/A/B` | `on-course` if runners use that street, or else `off-course` | Organizers |
| `need/NAME` | The place's key, the need's times, and then `clear`, or `clash` and each overlap with a closing | Organizers, and the marshals of a need's junction |
| `starts` | While there's any need, the minutes for which `START` would leave them all clear, as in `08:51..09:03,10:45..10:45`, or `none` | Organizers |

A position is `from to meters`. Closing times are `from..until`, with commas between several. A time on another day ends like `+1d` or `-1d`.

A closing clashes with a need if it begins before the need ends and ends after the need begins. A need only shows that: it never refuses a change, steers a route or shortens a closing, and it doesn't repeat on other days. A need of a street goes to no marshal, not even one who has both of its junctions.

Closing times aren't secret, since anyone can work them out from the `corner` and `margins` rows. A marshal also gets a `REV` for a change that touches none of their rows.

## What's proved
Everything in this section is proved for all inputs by `stet prove`. The proofs cover what a command or a new map does to the plan, and the rows that each person is due from it. A proof about a row says that it's written from the right times, position or length. The proofs don't rule out a panic, and they assume that the store and its tables work. [What's only tested](#whats-only-tested) lists what they leave out, under the same headings.

**The route**
- The course is continuous: each street begins at the junction and the distance where the last one ended.
- Runners take each street that was drawn, in order. They only leave the route at the turnaround, to go out along its spur and back the same way.
- What's drawn uses only the map's streets. If an unbarred street joins each waypoint to the next, it uses just those.
- A reroute that's accepted keeps the start, the finish, the spur, and every street outside the stretch between the visits that it names. Setting or removing the turnaround leaves the rest of the route alone.
- A reroute leaves the turnaround at its junction. One that's partway along the stretch keeps its visit, if runners still come to it by the same streets.
- A course with a turnaround is 42,195 m if the cone can make it so. It's only short with the cone at the spur's end or first bar, and only over with the cone all the way in.
- The `cone` row is written from where runners turn, and the `length` row from the course's length.
- Each whole kilometer has a `marker` row, where a runner completes it. Each pass through a junction has a `corner` row, with its distance and the times of the fastest and the slowest.

**Stations**
- No command moves a station's pin or removes it, unless it names that station.
- Each station has a row, which is written from the saved station and the current course.
- The search for a floating station's place finds where a runner is at that distance, and the search for the passes by a pin misses none.

**Closings and posts**
- The organizers' rows close each street and junction for every pass, with both margins to spare for a runner at any steady pace from the fastest to the slowest.
- A marshal's rows have the organizers' closing times for each of their own junctions, and for no other place. A marshal with no post has none, and the rows that everyone gets have no closing, post, vacancy, bar, need or `starts`.
- Other marshals' posts, held or vacant, make no difference to a marshal's rows.
- Organizers have a `vacant` row, with the post's junctions, for exactly the posts whose marshal isn't in the server's list of marshals. No marshal gets one.

**Bars and needs**
- No command adds a barred street to the route, or another pass along one that it has. That holds because each street is checked as it's drawn, and an `UNDO` that would add one is refused.
- Runners take no barred street on the spur.
- Each need has a row, which says `clear` exactly when none of its place's closings clashes with it. Those are the closings that organizers are shown.
- Organizers get every need, and a marshal gets just those at their own junctions.
- While there's a need, `starts` is written from exactly the minutes at which a start would leave every need clear, as the fewest ranges, in order.

**Undoing**
- The step back is the route and turnaround from just before the latest accepted `ROUTE`, `REROUTE` or `TURNAROUND` that changed either. An accepted `UNDO` uses it up, and always changes one of them. No other command and no new map changes it.
- An accepted `UNDO` brings back the step back's route and spur, junction for junction, with the turnaround at the same visit, and the current map's lengths and names. It changes no station, post, bar, need or schedule.
- An `UNDO` is only accepted if it cites the latest edit's revision or a later one, even if that edit changed no row.
- If an `UNDO` is up to date and its step back fits the map and differs from what's there, the plan refuses it only for adding a pass along a barred street.

**Changes**
- A command only reaches the saved plan if it's an organizer's, and is only answered `OK` once the store has taken the change.
- No command changes the route or the turnaround unless it's up to date, which means that no edit or `UNDO` has been accepted, and no new map has changed them, since the revision that it cites. An edit that's up to date, and has nothing else wrong with it, is accepted by the plan.
- A confirmed change to a station, a post, a bar, a need or the schedule is made as it was given. No other command, and no new map, changes a marshal's junctions, a bar, a need or the schedule.
- Each saved change is the next revision, and one that changes the route makes earlier revisions stale.
- The difference that's worked out for an update turns the old rows into the new ones, and sets no row that's unchanged.

**New maps**
- On a new map, the route and the spur keep their junctions and take on its lengths and names. A pin at a junction stays at it, and any other station keeps its meters along its street or the course.
- Neither a command nor a new map leaves a post, a bar or a need at a place that isn't on the map.

**Tokens**
- A `name:token` entry passes the check at startup only if its token has at least 16 bytes and is longer than its name, and it then fails the check the other way round.

## What's checked as it runs
- Every change is checked to be the next revision, and to make earlier ones stale if it changes the route. Both are proved as well.
- Every reroute's new stretch is checked to end at the junction that it names.
- Every shortest way is checked to take no barred street.

## What's only tested
Nothing in this section is proved, and nor is anything else that the list of proofs doesn't name. These are the gaps that matter most.

**All rows**
- Each row is spelled correctly, including the shortfall or excess in `length`.
- The `route`, `turnaround`, `start`, `paces` and `margins` rows show the plan, and there's no extra marker, corner or station.

**The route**
- Where no unbarred street joins two waypoints, the route reaches the next by the shortest way.
- The right edits are accepted, and the rest are refused.
- After a reroute, the turnaround is at the right visit, even if it was outside the stretch. Just one case of that is in the list of proofs.

**Stations**
- A station's row shows the place or the passes that were found, in order and with no others.

**Closings and posts**
- A place is closed for no longer than its passes and the margins take, and nothing else is closed.
- The server's list of marshals has just the names in `MARSHALS`.

**Bars and needs**
- The `barred` rows are right, and so are the overlaps that a need's row lists.
- There's no `starts` row while there's no need.
- A street's junctions may be named in either order.

**Undoing**
- The server judges rightly whether a step back fits the map.

**Changes**
- Each command is read and handed to the plan as it was typed, with the revision that it cites.
- Each refusal gets the right word, and changes nothing, not even the step back.
- Edits that arrive at the same moment don't overwrite each other, and a confirmed change survives crashes and disk faults.
- Each client's update is made from the right old and new rows, through the caches that share them, and its lines are sent.

**New maps**
- The map file is read correctly, and the right maps are refused.
- The plan is fitted to the map at each startup, and the result is saved.

**Tokens**
- Each list is split into its entries, and an entry that fails the check stops the server.
- A token signs in the right person.

### How it's tested
`stet test --thorough --scripts` runs all the tests. Those in src/scenes/ run the whole server on a simulated network, disk and clock.

Random commands of every kind are compared, row for row, with a plain model of a runner. That's done on the rows themselves, and on the mirrors of an organizer and two marshals through new connections and power failures. Random posts are compared with it as marshals leave and come back. Walks through random towns with bars are compared with a table of their shortest ways, and `starts` with a `START` at every minute of the day. test/run.stet runs the built server with 200 marshals, the largest course, 2,000 bars and 200 needs, and kills it. It undoes an edit before the kill, and another after.
