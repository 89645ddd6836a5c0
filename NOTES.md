# Notes

## Rules that must always hold
1. The satellite frees a portion only after learning that it's safely stored on the ground.
2. No pass is assigned more than its window can carry.
3. A plan never depends on instructions that have no scheduled chance to arrive first.
4. The recorder never holds more than it has room for.
5. A file that's called complete is, byte for byte, the one that was recorded. It's in the `--out` folder, if one is given and saving succeeds.
6. No data goes missing silently: each portion is reported as in time, late, still aboard, turned away or lost to a full recorder, whichever is its one true fate.
7. A portion that's known to be unreceived is planned again, in the next plan that has room for it.
8. A command has no effect on the satellite before the second that it gets through, and none if it never does.
9. No pass sends more than its window can carry, or the same portion twice, even when its plan changes partway.
10. A log never takes room that's being kept for a higher priority, and is never cut shorter than that and the recorder's size require.
11. An order has no effect before a command that carries it gets through, and an older command never undoes it.
12. No plan uses or counts on a pass before it's booked.
13. Replacing a weather fault by consecutive pieces with the same `loss_percent`, listed in the fault's place in any order, changes nothing in the output for a given seed.

## Other rules
These add to SPEC.md and README.md, which explains the terms.

### The recorder
- **Safe storage.** A portion is safely stored once it's in the planner's archive, and deadlines are measured there too. A station's own copy doesn't count.
- **A new log** pushes nothing out. It keeps as many of its first portions as fit while leaving free the unused reserves of all higher priorities. A short last portion takes only its own bytes. Logs of the same second are recorded as they're listed, before any command acts in that second.
- **A reserve** keeps room for exactly its own priority. Its unused part is its bytes less what that priority's logs hold aboard, archived or not, and is never below zero.
- **An order** needs a command, even at second 0. One that a newer plan replaces in the very second that it arrives still counts as in force from that second.

### Planning
- **Ranking.** Files get room by priority, then by earliest deadline, and then as they're listed. A deadline ranks a file in each pass whose report would be in time for it at the link's longest delay, even if the whole file can't meet it. In other passes the file is still wanted, and ranks as one of its priority with no deadline. A file waits for a less important one if both can still be in time.
- **What's planned.** The planner foresees neither a full recorder nor what's turned away, so it plans every log until a status says that it wasn't kept. A plan has no portion twice, so what's spoiled after the last plan is made stays aboard.
- **Filling passes.** Passes are filled in the order that they open, however slow their links are. No portion is planned beyond a pass that has room for it, unless only the later pass meets its deadline.
- **Sending a command.** It's sent to its station 30, 15 and 0 seconds before the last moment that's sure to be in time, but never before time 0. Its plan is made at the first of those times, and also governs the pass that takes it up. An uplink that opens too early for that gets no plan or command, even if a lucky delay could have been in time, but still sends what another uplink's plan gives it.
- **A booking** brings about no plan but an uplink's own. It has an entry in the timeline, even at second 0. Bookings come first among a second's entries, in the order of their passes.

### Passes
- **Order.** Passes are numbered from 1 in the order that they open, whenever they're booked, with uplinks first among those that open together.
- **Overlaps.** Windows may overlap, each at its own rate. What a pass sends, and the status in it, is settled as it opens, and another pass's command doesn't change it.
- **An overtaken plan.** Plans are numbered as they're made, so one for a station on a slow link may go up after a newer one. The satellite then takes only its receipts, and a pass that's already open goes on as it opened.
- **A late command** is one that gets through after its pass's first second. It acts before any pass opens in that second, and several act in the order of their passes. If its plan is the newest, the slots that begin from then on carry the new list for the pass, from its top, without what isn't aboard or the pass has already sent. What doesn't fit isn't listed as missed, and is planned again. The status is settled afresh, and goes down with each of those frames and in the pass's last second, but not by itself as the command gets through.

### Reports
- **The status.** A report carries the last status that its station heard, so it may name the old plan although the new one is aboard. The planner then takes the new one as missed until a report names it. After that it never does, even if an older status comes in later.
- **Timing.** A report is overdue once its pass's end plus the link's longest delay has gone by. Its station repeats it after a round trip plus a pause, which doubles from 10 seconds to an hour. The run ends when every report is acknowledged.

### Input and output
- **The timeline** has one entry for a pass, at the time that it opens. It names the plan that the pass ended on, covers all that the pass freed, sent, caught and missed, and gives the time of a late command. Plans are compared only by their passes, so one that's "as plan 1" may carry other reserves.
- **Retries and duplicates.** Of two tries at a portion, the earlier is the one whose frame ends first. Within a second, it's the one in the pass with the lower number.
- **`--logs`.** A log that's a link to somewhere outside the folder is refused.
- **`--out`.** A file of which nothing arrived isn't written. Saving fails if the disk takes two files' names for the same one, as a Mac's does with `a` and `A`. If it fails partway, the files that were already saved stay. A run that's killed may also leave a hidden, unfinished file whose name ends in `.saving~`.
