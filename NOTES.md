# Notes

## Open questions
- **When is a portion "safely stored on the ground"?** Taken as: when it's in the planner's archive. A station's own copy doesn't count, so a station never tells the satellite to free what it has just caught. Deadlines are measured at the archive too.
- **What happens when the recorder is full?** Taken as: a new log keeps as many of its first portions as fit, and the rest is lost, whatever its priority. Making room would break rule 1.
- **Should the planner foresee a full recorder?** Taken as: no, it plans every log until a report says that it was lost. So a pass can be given to lost data and send nothing, while other data stays aboard. The planner could instead work out which logs can't fit.
- **Should a plan use spare passes for second copies?** Taken as: no, it assigns no portion twice. So what's spoiled after the last plan is made stays aboard, even if idle passes follow. Second copies would save it, at the cost of many duplicates.
- **How long may a command take to go up?** Taken as: it has one try, in the pass's first second. So a one-second fault costs the whole uplink. A station could instead keep trying until the pass closes.
- **How long a mission has to be simulated?** Taken as: about a month. README.md says how the cost grows. A year would need plans that look only so far ahead.
- **May contact windows overlap?** Taken as: yes, and each runs at its own rate, as if the satellite had a channel for each. What a pass sends, and the status in it, is settled as it opens, so a plan or a receipt that arrives meanwhile doesn't change it.
- **Does priority or a deadline come first?** Taken as: priority decides who gets room when there's too little, but a file waits for a less important one if both can still be in time. Data that has missed its deadline is still wanted, and keeps its priority.

## Rules that must always hold
1. The satellite frees a portion only after learning that it's safely stored on the ground.
2. No pass is assigned more than its window can carry.
3. A plan never depends on instructions that have no scheduled chance to arrive first.
4. The recorder never holds more than it has room for.
5. A file that's called complete is, byte for byte, the one that was recorded.
6. No data goes missing silently: each portion is reported as in time, late, still aboard or lost to a full recorder.
7. A portion that's known to be unreceived is planned again, in the next plan that has room for it.

## Other rules
- Frames have one size, so a file's short last portion takes a whole slot of a pass. On the recorder it takes only its own bytes.
- Within a priority, the earliest deadline that can be met goes first, and then the file that's listed first. A pass counts as meeting a deadline if its report would, at the link's longest delay.
- No portion is planned beyond a pass that has room for it, unless only the later pass meets its deadline. Passes are filled in the order that they open, however slow their links are.
- Logs of the same second are recorded in the order that they're listed, and before an uplink in that second frees any room.
- A file can go in a pass only if it's recorded by the time that the pass opens.
- The satellite starts with no plan, and sends nothing until one arrives. An uplink that opens before a message sent at time 0 is sure to reach its station gets no plan.
- A command is sent to its station 30, 15 and 0 seconds before the last moment that's sure to be in time. It governs the pass that takes it up, too.
- Plans are numbered as they're made, so one for a station on a slow link may go up after a newer one. The satellite then takes only its receipts.
- A report is overdue once its pass's end plus the link's longest delay has gone by.
- A station repeats a report after a round trip plus a pause, which doubles from 10 seconds to an hour. The run ends when every report is acknowledged.
- Passes are numbered from 1 in the order that they open, with uplinks first among those that open together.
- Of two tries at a portion, the earlier is the one whose frame ends first. Within a second, it's the one in the pass with the lower number.
- A file of which nothing arrived isn't written to `--out`. If saving fails partway, the files that were already saved stay. A run that's killed may also leave a hidden, unfinished file whose name ends in `.saving~`.
- A log that's a link to somewhere outside the `--logs` folder is refused.
