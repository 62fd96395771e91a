# Reviews

## 2027-01-08, at ab8ec81
One bug, which spoils no picture. The cases below use the simulated slide scanner, with noise off.

### What I tried
- 30,000 random scanners, with rails only just long enough, gentle and steep ramps, and 0 to 6 lines between the colors. Each scan had a random area, resolution and buffer, and mixed lagging, holds, late steps, slips, and a jam or a sensor failure. Every picture matched the undisturbed one and the film, with no violation. Every change of speed, 14,911 of them upward, matched a model written from README.md.
- 189 settings at and past their limits, the least and greatest Int included. None panicked.
- README.md's two examples, in a project of their own, and the demo at up to 4000 dpi, with a slow computer, bad options and bad paths.
- Buffers that are larger than the picture, and the gaps that README.md names.

### Bug: a resumed scan waits for room in a buffer that's less than half full
- **Input.** Scan with `Settings { dpi: 500, buffer_rows: 2000 }`, and take no row until the scan is parked, since all 709 fit. After 402 captures, which is 400 rows, hold, advance until `held`, and resume. A 20 ms pause there, and a resume after the `late`, does the same.
- **Right answer.** It sets off again and parks, as it does in 24 seconds if it's undisturbed. NOTES.md says that a resumed scan sets off as after a stop, "once the buffer is at most half full", and 400 rows are a fifth of 2,000.
- **What it did.** It was still `waiting` after a simulated hour, with 402 captures and no fault, so this caller hangs. It only set off once 46 rows had been taken. A hold with 354 rows waiting goes on, and one with 355 doesn't. At 1000 dpi, the same buffer with 400 rows waiting goes on.
- The default buffer of 8 does it too, if an area is 5 lines tall and is held with 3 rows waiting.

### For the owner to decide
README.md names each of these gaps, but they could hurt a user.
1. **One false reading of the home switch is believed.** I had it read as pressed for just the 30th step of homing. With the carriage left at 24, the scan succeeded, and all 5,670 rows were wrong. Left at 5,000, it gave 4,467 wrong rows, and then ran into the end of the rail at top speed. Rule 7 has no exception for that. Should the driver put up with a switch that flickers, or should the rule leave it out?
2. **A step that's lost in silence spoils the rest.** With the motor's 10,000th step lost, the scan succeeded with 3,323 wrong rows. Should it be found out, even if only once the carriage is home?
3. **A computer that keeps being late may never finish.** I resumed after each `late`, as README.md's loop does. Away for 20 ms every 5 seconds, it had 4,686 of 5,670 rows after a simulated day. Away for 600 µs after each row, it took 19.6 hours, and never slowed from 2,000. Should such a scan slow down, or give up?
4. **Hardware that's worse than its datasheet.** After row 3,000, a slip of 66 backward did no harm, and one of 67 hit the end of the rail. With a slack of 25 or 26, a scan that stops captured lines while unsteady, and succeeded. Is a margin wanted?
5. **A fault that ends `with_scan` leaves the carriage where it is.** After a sensor failure at the 5,001st capture it stayed 20,550 steps out, and the next scan spent 103 seconds finding home. That's as NOTES.md says, but README.md's line on `with_scan` says that it "goes home" if the work fails. Which is wanted?
