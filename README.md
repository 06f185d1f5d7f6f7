# Marathon Course Table
A TCP server where organizers plan one marathon's course together. When someone replaces a stretch, it slides the turnaround to restore the 42,195 m, moves the kilometer markers, and works out new passing and closing times. Every client mirrors the course, and each marshal gets the closing times of their own junctions.

## Running it
    stet build
    export ORGANIZERS=ann:secret-token-of-ann MARSHALS=mia:secret-token-of-mia
    tmp/main --listen 127.0.0.1:9000 --map maps/seaford.map --data data

Both variables are lists of `name:token` with commas between. Make each real token from 16 random bytes, as `openssl rand -hex 16` does. The connection isn't encrypted, so keep it to a trusted network or a tunnel.

Connect with `nc 127.0.0.1 9000`, and type the lines marked `>`. This shows only a few of the rows that come back.

    > HELLO secret-token-of-ann
    OK ann organizer
    > ROUTE 0 plaza market mill bridge abbey quarry harbor depot stadium market plaza
    SET length 38200 short 3995
    OK 1
    > TURNAROUND 1 harbor lighthouse
    SET cone pier lighthouse 797.5
    SET length 42195 exact
    SET street/market/plaza 08:45:00..09:26:12,10:39:27..15:29:46 High Street
    OK 2
    > PIN water abbey bridge 600
    SET station/water pinned abbey bridge 600 at 12100
    OK 3
    > ASSIGN mia school
    SET junction/school open
    OK 4
    > REROUTE 4 mill school bridge
    SET cone pier lighthouse 372.5
    SET marker/6 mill school 1000
    SET station/water pinned abbey bridge 600 at 12950
    SET junction/school 09:05:41..10:15:42
    REV 5
    OK 5

## The map
Each line of the map file is a street: two junctions, its length in whole meters (up to 100,000), and its name. Runners can take it either way. The names of junctions, stations and people have up to 40 of `a-z`, `0-9` and `-`.

To change the map, edit it and restart. The course takes on the new lengths. If a street that the route, the turnaround or a pin uses has gone, or is now too short for its pin, the server says which and doesn't start, so move off it first.

## The protocol
Both sides send lines of words. A client begins with `HELLO token`. Each command then gets `OK revision` once it's on disk, or `ERR word explanation`. Only organizers may give commands.

| Command | What it does |
|-|-|
| `ROUTE revision start [via...] finish` | Draws a whole new route, with no turnaround |
| `REROUTE revision from [via...] to` | Replaces the stretch between two junctions of the route |
| `TURNAROUND revision base [via...] end` | Sets the spur that the turnaround's cone slides along, from a junction of the route |
| `TURNAROUND revision OFF` | Removes it |
| `PIN station from to meters` | Pins a water station on a street, that far from `from` |
| `FLOAT station distance` | Keeps a water station at a distance along the course |
| `REMOVE station` | Removes a station |
| `ASSIGN marshal [junction...]` | Replaces a marshal's junctions |
| `START hh:mm` | Sets the start time (9:00 at first) |
| `PACES fastest slowest` | Sets the paces per kilometer (2:50 and 9:00) |
| `MARGINS before after` | Sets the minutes of closing before the first runner and after the last (15 and 10) |

- Two waypoints are joined by the street between them, or if there's none, by the shortest way.
- If the `route` row has a junction more than once, say which you mean by `from`, `to` or `base`, as in `market#2`.
- `revision` is the latest that you've seen. If the route or the turnaround has changed since, you get `ERR stale`. So it's also safe to send such a command again when no reply came.
- A refused command changes nothing, except that after `ERR unsure` it may have been saved. The other words are `usage`, `value`, `denied`, `map`, `route`, `missing`, `limit`, `unsaved` and `unknown`.
- The server hangs up after a refused `HELLO`, after `ERR unknown`, and after `BYE reason`.
- A route and a spur may each have 2,000 streets and 1,000 km. There may be 200 stations, 200 junctions for each marshal, and 128 KB in a command.

### The mirror
The course is a table of rows. An update is some `SET key value` and `DEL key` lines, and then `REV revision`, at which point the client has that whole revision. The first update has every row, and later ones only what changed. They come unasked, and before the `OK` of the command that caused them. A slow client skips revisions.

| Key | Value | Who gets it |
|-|-|-|
| `start`, `paces`, `margins` | As they were set | Everyone |
| `route` | Its junctions, without the spur | Everyone |
| `turnaround` | The spur's junctions, from its base | Everyone |
| `cone` | The position where runners turn, which may be on a half meter | Everyone |
| `length` | Meters, and then `exact`, `short meters` or `over meters` | Everyone |
| `corner/N` | The Nth junction that runners pass, its distance, and when the fastest and slowest pass | Everyone |
| `marker/KM` | A position | Everyone |
| `station/NAME` | `pinned position at distance...` or `floating distance at position`, with `off-course` in place of `at …` if no runner passes it | Everyone |
| `street/A/B` | Closing times, and the street's name | Organizers |
| `junction/NAME` | Closing times, or `open` for a marshal's junction that's off the course | Organizers, and its marshals |
| `post/MARSHAL` | That marshal's junctions | Organizers, and that marshal |

A position is `from to meters`. Closing times are `from..until`, with commas between several. A time on another day ends like `+1d` or `-1d`.

## What's proved
- The course is continuous: each street begins at the junction and the distance where the last one ended.
- A reroute that's accepted keeps the start, the finish, the spur, and every street outside its stretch. Which visit a name like `market#2` picks, and which reroutes are accepted, are only tested.
- The course is 42,195 m, unless it's short with the cone all the way out, or over with the cone all the way in.
- Each whole kilometer has a marker, where a runner completes it.
- Only a command that names a station can move its pin or remove it, and no command changes the route unless it cites the route's last change or a later revision. These two assume that the store's tables work.
- Each street and junction is closed for every pass that it's given, and a pass lasts long enough for any steady pace between the fastest and the slowest, with both margins. Listing the junctions' passes, and closing for no longer than that, are only tested.
- The difference between two tables turns the first into the second, and sets no row that's unchanged. Picking those tables, and the caches that share them, are only tested.

That each saved change is the next revision is checked on every change.

The rest is only tested. That includes the text of the rows, that the course follows the streets that were drawn, the cone's position, the stations' distances, who may see and do what, edits at the same moment, changes to the map, and surviving crashes and disk faults. Random edits are also compared with a plain model of a runner.
