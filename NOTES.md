# Notes

## Open questions
- **Should a scan that has slowed down speed up again?** SPEC.md only says that it slows. Nothing may be captured during a change of speed, so speeding up would cost a stop of its own. For now a scan stays slow to its end, and the next one starts at full speed.
- **Should a dead sensor cell be painted over?** Filling it in from its neighbors would put invented pixels in a photograph. For now calibration fails, and names the cell.
- **How is a line exposed?** A scan that slows down has to match one that doesn't, so the exposure can't depend on the speed. The driver assumes a lamp that gives each line one short flash, which is always the same.

## Rules that must always hold
1. I get every row of my picture exactly once, from top to bottom.
2. The red, green and blue of a row all come from the same place on the film.
3. With noise off, a scan that was interrupted is exactly the one that I'd have got without interruptions.
4. No row is captured while the carriage is speeding up, slowing down or taking up the gear slack.
5. An even patch of film comes out even, however much the sensor's cells differ.
6. A scan holds only a few lines in memory, however long the slide or slow my computer.
7. The motor is never asked for more than it can do, and the carriage never hits the end of its rail.

## Other rules
- The carriage stops only when it reaches a line that there's no room for, and sets off again once the buffer is at most half full.
- Stops are frequent when three at one speed fall within 200 lines. The scan then loses about 30% of its speed, down to the motor's start speed.
- A lower resolution uses every nth cell and line, without averaging, and rounds the picture's size up. It's refused unless n divides the gap between the color rows.
- An area is given in the sensor's own cells and lines, and is refused if it's empty or partly off the slide.
- A reading that's darker than the dark strip comes out as 0, and one that's brighter than the white strip as 65,535. Samples are linear, with no gamma.
- A cell is saturated if at least half its readings of the white strip are at full scale.
- A hardware fault ends the scan for good, with the motor at rest. Rows that were finished can still be taken.
- If the home switch is stuck, homing can't know where the rail ends. It creeps at the start speed until the carriage jams or it has covered the rail's length, and then fails.
- A calibration is refused by a scanner with a different datasheet.
- A scan or a calibration is refused if the rail has no room for its run-up or its braking.
- A carriage is parked when its motor is back at home. Having come backward, the carriage itself stops short by the gear slack.
