# Notes

## Open questions
- A false reading at the very end of the rail jams the motor, and has to be reported as `home_not_found`, while any other jam is `jammed`. If that jam slips the carriage across the switch, the two look the same. The driver goes by what the switch then says, so it may give the wrong one of those faults. On the slide scanner that can only be at a search's first creeping step, and with 1 step of rail behind home, at a later backward one too. No row is spoiled either way. Is that good enough?

## Rules that must always hold
1. I get every row of my picture exactly once, from top to bottom.
2. The red, green and blue of a row all come from the same place on the film.
3. With noise off, a scan that was interrupted is exactly the one that I'd have got without interruptions, however often and wherever it stops, is held, fails and is resumed.
4. No row is captured while the carriage is speeding up, slowing down or taking up the gear slack.
5. An even patch of film comes out even, however much the sensor's cells differ.
6. A scan holds only a few lines in memory, however long the slide or slow my computer.
7. The motor is never asked for more than it can do, and never runs the carriage into the end of its rail, even after any number of slips within the datasheet. Only homing may touch the end, at the start speed, and in three cases: a switch that never presses, one that's stuck pressed with the carriage closer to the far end than homing's forward limit, and one false reading.
8. However long my computer pauses between calls, every row that I get is the one that an undisturbed scan gives, and none is captured while the carriage is unsteady.
9. From its start until it's canceled, a scan has the device to itself, even while it's done, held or failed. A calibration or scan that's refused does nothing to the scan in progress.
10. No picture is evened out by another machine's calibration.
11. After a late step or a jam, nothing is captured until home has been found again.
12. From when I ask for a hold until I resume, nothing is captured. Once the scan is held, the motor stays at rest until I resume or cancel.
13. A slowed scan speeds up by exactly one stage each time that it has waited for its number of lines and has more to capture, and at no other time.
14. Speeding up makes no difference to a scan that never slows, step for step.
15. With noise off, dust on fewer than half of each strip's lines makes no difference to any picture.
16. One false reading of the home switch never gives me a wrong row, or runs the carriage into the end of its rail above the start speed.
17. A scan never waits for room when every row that's still to come would fit.

## Other rules
- A stop is when the carriage reaches a line that there's no room for. It sets off again once the buffer that I asked for is at most half full, or has room for every row that's still to come.
- Stops are frequent when three at one speed fall within 200 rows of the picture, with any buffer. The scan then drops halfway down the motor's ramp, but never below the start speed. On the simulated slide scanner that takes off 25% to 45% of the speed. A motor that reaches top speed in one step drops straight to its start speed.
- A slowed scan waits for 200 captured lines since its latest stop or change of speed, at any resolution, and then undoes one slowing. It reports the new speed at once, and captures its next line at it. A hold or a fault neither restarts that count nor adds to it.
- The number of lines doubles whenever a scan slows and its previous change of speed was upward, and never comes down. Each new scan starts at full speed, and with 200.
- Frequent stops at the start speed aren't a slowing, even on a motor whose ramp is so gentle that several of its levels have that speed.
- To speed up, the carriage brakes, takes a new run-up and sets off as after a stop. That doesn't count as a stop, and earlier stops don't count against the new speed.
- Each line gets one flash of the lamp, which is the same at any speed.
- A lower resolution uses every nth cell and line, without averaging, and rounds the picture's size up. It's refused unless n divides the gap between the color rows.
- An area is given in the sensor's own cells and lines, and is refused if it's empty or partly off the slide.
- A reading that's darker than the dark strip comes out as 0, and one that's brighter than the white strip as 65,535. Samples are linear, with no gamma.
- A cell is saturated if at least half its readings of the white strip are at full scale. It may read 0 on the dark strip.
- A dead cell is never painted over. The calibration fails, and names it.
- A step is late if the motor is turning and the computer has been away for longer than that step takes, which is 1/speed. Exactly that long is in time, and pauses with no step between them add up. A late step isn't taken.
- A hardware fault or a late step leaves the motor at rest where it is. It ends a calibration, a start or a cancel for good, and a scan until it's resumed. Meanwhile, rows that were finished can still be taken, and canceling that scan fails with the same fault.
- The trip home after my work has ended rides out its own first late step, however many the work met and resumed from.
- A jam while braking after a sensor failure is reported as `jammed`, though a late step there isn't reported.
- A scan whose motor is already at rest is `held` as soon as I ask. One that brakes to rest just as it gets home is `held` too, and parks when it's resumed.
- A resumed scan sets off as after a stop, even if it hadn't finished braking. Neither a hold nor a fault counts as a stop, or toward slowing down.
- Every late step or jam may slip the carriage, even at the start speed, or while it's finding home or braking after a sensor failure. Slips add up until home is found. The carriage travels at speed to where home would be if each had been the furthest backward, stops, and creeps from there.
- A hold doesn't renew homing's limits. Resuming after a fault does, `home_not_found` included, since homing starts over.
- A simulated slip leaves the gears' slack as it was. It ends at the end of the rail, which is no violation.
- A device that's in use answers `busy` before the settings or the calibration are looked at. It's free again after any cancel, start that fails, or calibration, however it ended.
- A calibration is refused, before anything moves, by a scanner with a different serial number or datasheet. Simulators have the same serial number just when they have the same seed.
- A scan or a calibration is refused if the rail has no room for its run-up or its braking at top speed.
- Homing's forward limit is the rail behind home, plus the slack, plus one, which is 27 steps on the slide scanner, in each of its two passes. If the switch is still pressed by then, it fails with `home_not_found`. Gears that are much looser than their datasheet fail the same way.
- A carriage is parked when its motor is back at home. Having come backward, the carriage itself stops short by the gear slack.
