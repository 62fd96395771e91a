# Notes

## Rules that must always hold
1. I get every row of my picture exactly once, from top to bottom.
2. The red, green and blue of a row all come from the same place on the film.
3. Interruptions leave no seam. No row is captured while the carriage is speeding up, slowing down, shaking or taking up the gear slack. With noise off, I get exactly the rows of an undisturbed scan, however long my computer pauses between calls, and however often and wherever the scan stops, is held, fails and is resumed.
4. An even patch of film comes out even, however much the sensor's cells differ. With noise off, dust on fewer than half of each strip's lines makes no difference to any picture.
5. No picture is evened out by another machine's calibration.
6. A scan holds only a few lines in memory, however long the slide or slow my computer.
7. The motor is never asked for more than it can do, and never runs the carriage into the end of its rail, even after any number of slips within the datasheet. Only homing may touch the end, at the start speed, and in three cases: a switch that never presses, one that's stuck pressed with the carriage closer to the far end than homing's forward limit, and one false reading. One false reading never gives me a wrong row.
8. After a late step or a jam, nothing is captured until home has been found again.
9. From its start until it's canceled, a scan has the device to itself, even while it's done, held or failed. A calibration or scan that's refused does nothing to the scan in progress.
10. From when I ask for a hold until I resume, nothing is captured. Once the scan is held, the motor stays at rest until I resume or cancel.
11. A slowed scan speeds up by exactly one stage each time that it has waited for its number of lines and has more to capture, and at no other time.
12. A scan never waits for room when every row that's still to come would fit.

## Other rules
### The picture
- Each line gets one flash of the lamp, which is the same at any speed.
- A lower resolution uses every nth cell and line, without averaging, and rounds the picture's size up. It's refused unless n divides the gap between the color rows.
- An area is given in the sensor's own cells and lines, and is refused if it's empty or partly off the slide.
- A reading that's darker than the dark strip comes out as 0, and one that's brighter than the white strip as 65,535. Samples are linear, with no gamma.
- A cell is saturated if at least half its readings of the white strip are at full scale.
- A cell is dead if its white level is no more than the datasheet's `min_response` above its dark one. It's never painted over, and the calibration's failure names it.

### Refusals
- A device that's in use answers `busy` before the settings or the calibration are looked at.
- A scanner refuses a calibration, before anything moves, if either its serial number or its datasheet is different. Simulators with different seeds have different serial numbers.
- A scan or a calibration is refused if the rail has no room for its run-up or its braking at top speed.

### Speed
- Each stage is halfway down the motor's ramp from the one before, so a motor that reaches top speed in one step drops straight to its start speed. The first stage at the start speed is the last, even on a ramp so gentle that several of its levels have that speed.
- Stops from before a change of speed don't count against the new speed. Neither a hold nor a fault counts as a stop, or toward slowing down.

### Holds and faults
- A scan whose motor is already at rest is `held` as soon as I ask. One that brakes to rest just as it gets home is `held` too, and parks when it's resumed.
- A resumed scan sets off as after a stop, even if it hadn't finished braking.
- A step takes 1/speed, and a computer that's away for exactly that long is in time. Pauses with no step between them add up. A late step isn't taken.
- A hardware fault or a late step leaves the motor at rest where it is. It ends a calibration, a start or a cancel for good.
- The trip home after my work has ended rides out its own first late step, however many the work met and resumed from.
- A jam while braking after a sensor failure is reported as `jammed`.
- A late step or a jam may slip the carriage even at the start speed, or while it's finding home or braking after a sensor failure.
- A simulated slip leaves the gears' slack as it was. It ends at the end of the rail, which is no violation.

### Home
- A search for home creeps onto the switch and off it twice, at the start speed, and fails with `home_not_found` unless both passes end at the same step. The second pass takes a quarter of a second on the slide scanner.
- If a creep jams where the rail may end, and the switch then says that it was going the wrong way, the fault is `home_not_found`. Any other jam is `jammed`.
- After slips, the carriage travels at speed to where home would be if each had been the furthest backward, stops, and creeps from there.
- Homing's forward limit is the rail behind home, plus the slack, plus one, in each of its two passes. If the switch is still pressed by then, it fails with `home_not_found`. Gears that are much looser than their datasheet fail the same way.
- A hold doesn't renew homing's limits. Resuming after a fault does, `home_not_found` included, since homing starts over.
- A carriage is parked when its motor is back at home. Having come backward, the carriage itself stops short by the gear slack.
