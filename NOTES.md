# Notes

## Open questions
- **When is a portion "safely stored on the ground"?** Taken as: when it's in the planner's archive. A station's own copy doesn't count, so a station never tells the satellite to free what it has just caught. Deadlines are measured at the archive too.
- **What happens when the recorder is full?** Taken as: a new log keeps as many of its first portions as fit, and the rest is lost, whatever its priority. Making room would break rule 1.
- **May contact windows overlap?** Taken as: yes, and each runs at its own rate, as if the satellite had a channel for each.
- **Does priority or a deadline come first?** Taken as: priority decides who gets room when there's too little, but a file waits for a less important one if both can still be in time.

## Rules that must always hold
1. The satellite frees a portion only after learning that it's safely stored on the ground.
2. No pass is assigned more than its window can carry.
3. A plan never depends on instructions that have no scheduled chance to arrive first.
4. The recorder never holds more than it has room for.
5. A file that's called complete is, byte for byte, the one that was recorded.
6. No data goes missing silently: each portion is reported as in time, late, still aboard or lost to a full recorder.
7. A portion that's known to be unreceived is planned again, as long as a pass that can still be instructed has room.
