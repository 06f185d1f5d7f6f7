# A small town to try the server with. Each line is a street: two junctions, its meters, its name.

# A loop of 38,200 m, which leaves the plaza and comes back to it by High Street.
plaza    market      1800  High Street
market   mill        3200  Mill Road
mill     bridge      4100  River Road
bridge   abbey       3600  Abbey Lane
abbey    quarry      5200  Ridge Road
quarry   harbor      6400  Coast Road
harbor   depot       4700  Dock Road
depot    stadium     3900  Station Road
stadium  market      3500  Park Avenue

# A dead end that suits a turnaround.
harbor   pier        1200  Quay Street
pier     lighthouse  1800  The Causeway

# Two detours and a shortcut.
mill     school      2300  School Lane
school   bridge      2650  Orchard Way
abbey    farm        5000  Farm Track
farm     quarry      4800  Moor Road
bridge   quarry      5900  Tunnel Road
