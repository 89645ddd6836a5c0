# Notes

## Open questions
- **May a weather fault's pieces be listed anywhere, and still give the same run (rule 13)?** A seed's luck has always depended on the order in which overlapping faults are listed, and has to stay as it was where no frame meets two weather faults. Taken as: rule 13 is for pieces that are listed in the fault's place, in any order. Moving one past an equipment fault that it overlaps can change the luck, though never the chances. So can moving it past other weather, in a second in which a command or a status is sent by itself.

## Rules that must always hold
1. The satellite frees a portion only after learning that it's safely stored on the ground.
2. No pass is assigned more than its window can carry.
3. A plan never depends on instructions that have no scheduled chance to arrive first.
4. The recorder never holds more than it has room for.
5. A file that's called complete is, byte for byte, the one that was recorded. It's in the `--out` folder, if one is given and saving succeeds.
6. No data goes missing silently: each portion is reported as in time, late, still aboard, turned away or lost to a full recorder, whichever is its one true fate.
7. A portion that's known to be unreceived is planned again, in the next plan that has room for it.
8. A command has no effect on the satellite before the second that it gets through, and none if it never does.
9. No pass sends more than its window can carry, or the same portion twice, even when its plan changes partway.
10. A log never takes room that's being kept for a higher priority, and is never cut shorter than that and the recorder's size require.
11. An order has no effect before a command that carries it gets through, and an older command never undoes it.
12. No plan uses or counts on a pass before it's booked.
13. Replacing a weather fault by consecutive pieces with the same `loss_percent` changes nothing in the output for a given seed.

## Other rules
- A portion is safely stored once it's in the planner's archive. A station's own copy doesn't count. Deadlines are measured at the archive too.
- A reserve keeps room for logs of exactly its priority. Its unused part is its bytes less what those logs hold aboard, archived or not, and never below zero.
- Neither a full recorder nor a reserve pushes anything out. A new log keeps as many of its first portions as fit while leaving free the unused parts of all the reserves for higher priorities. Any more that it would have kept by ignoring reserves just then are turned away, and the rest are lost to a full recorder.
- The planner foresees neither a full recorder nor what's turned away. It plans every log until a status says that it wasn't kept.
- Each plan carries every priority's latest reserve as of the second that it's made, counting that second's orders. The satellite keeps to the reserves of the newest plan that it has heard, and until it hears one, to those with no `ordered_at`. An order at second 0 needs a command like any other.
- An order that a newer plan replaces in the very second that it arrives was in force from that second, since its command acted.
- The timeline compares plans only by their passes, so one that's "as plan 1" may carry other reserves.
- A plan assigns no portion twice, so what's spoiled after the last plan is made stays aboard.
- About a month is long enough for a mission.
- Windows may overlap, each at its own rate. What a pass sends, and the status in it, is settled as it opens, and another pass's command doesn't change it.
- Priority decides who gets room in a pass, but a file waits for a less important one if both can still be in time. Data that has missed its deadline is still wanted, and keeps its priority.
- Frames have one size, so a file's short last portion takes a whole slot of a pass. On the recorder it takes only its own bytes.
- Within a priority, the earliest deadline that can be met goes first, and then the file that's listed first. A pass counts as meeting a deadline if its report would, at the link's longest delay.
- No portion is planned beyond a pass that has room for it, unless only the later pass meets its deadline. Passes are filled in the order that they open, however slow their links are.
- Logs of the same second are recorded in the order that they're listed, and before an uplink in that second frees any room or changes any reserve.
- A file can go in a pass only if it's recorded by the time that the pass opens.
- The satellite starts with no plan, and sends nothing until one arrives. An uplink gets no plan if it opens before a message is sure to reach its station, when that's sent at its booking, or at time 0 if it has none. That's so even if a lucky delay could have been in time. It gets no command either, but still sends what another uplink's plan gives it.
- A command is sent to its station 30, 15 and 0 seconds before the last moment that's sure to be in time, and its plan is made at the first of those times. Each that would come before the pass's booking is at the booking instead. The plan governs the pass that takes it up, too.
- A plan that's made before a pass's booking shares out the data as if the pass weren't there. One that's made in that second or later uses it like any other. A booking brings about no plan but an uplink's own.
- A pass with `booked_at` has an entry in the timeline at that second, even if it's 0. Bookings come first among a second's entries, in the order of their passes.
- Plans are numbered as they're made, so one for a station on a slow link may go up after a newer one. The satellite then takes only its receipts, and a pass that's already open goes on as it opened.
- A station that holds a command as its pass opens tries it once in each second of the pass, until it gets through, for 900 tries at most. Each try meets the faults of its own second, with its own luck in partial weather. A command that reaches the station after the pass opens isn't used.
- A command acts in the second that it gets through. One that's late acts before any pass opens in that second, and several act in the order of their passes.
- If a late plan is the newest that the satellite has heard, the slots of its pass that begin before that second carry what they would have without it. The rest carry the new plan's list for the pass, from its top, leaving out what isn't aboard and what the pass has already sent. What doesn't fit isn't sent or listed as missed, and is planned again.
- Such a plan settles the status afresh. The fresh status goes down with each frame of the remaining slots and in the pass's last second, and not by itself as the command gets through.
- A report carries the last status that its station heard. So it may name the old plan although the new one is aboard, and the planner then takes the new one as missed until another report names it.
- A pass has one entry in the timeline, at the time that it opens. It names the plan that the pass ended on, covers all that the pass freed, sent, caught and missed, and gives the time of a command that got through after the first second.
- Once a report has named a plan as aboard, the planner never takes it as missed, even if a status from before it got through comes in later.
- A report is overdue once its pass's end plus the link's longest delay has gone by.
- A station repeats a report after a round trip plus a pause, which doubles from 10 seconds to an hour. The run ends when every report is acknowledged.
- Passes are numbered from 1 in the order that they open, whenever they're booked, with uplinks first among those that open together.
- Of two tries at a portion, the earlier is the one whose frame ends first. Within a second, it's the one in the pass with the lower number.
- A file of which nothing arrived isn't written to `--out`. If saving fails partway, the files that were already saved stay. A run that's killed may also leave a hidden, unfinished file whose name ends in `.saving~`.
- Saving fails if the disk takes two files' names for the same one, as a Mac's does with `a` and `A`.
- A log that's a link to somewhere outside the `--logs` folder is refused.
