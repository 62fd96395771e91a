# Reviews

## 2027-01-08, at ab8ec81
One bug, which spoils no picture. The cases below use the simulated slide scanner, with noise off.

### What I tried
- 30,000 random scanners, with rails only just long enough, gentle and steep ramps, and 0 to 6 lines between the colors. Each scan had a random area, resolution and buffer, and mixed lagging, holds, late steps, slips, and a jam or a sensor failure. Every picture matched the undisturbed one and the film, with no violation. Every change of speed, 14,911 of them upward, matched a model written from README.md.
- 189 settings at and past their limits, the least and greatest Int included. None panicked.
- README.md's two examples, in a project of their own, and the demo at up to 4000 dpi, with a slow computer, bad options and bad paths.
- Buffers that are larger than the picture, and the gaps that README.md names.

### Bug: a resumed scan waits for room in a buffer that's less than half full
- **Input.** Scan with `Settings { dpi: 500, buffer_rows: 2000 }`, and take no row until the scan is parked, since all 709 fit. After 402 captures, which is 400 rows, hold, advance until `held`, and resume. A 20 ms pause there, and a resume after the `late`, does the same.
- **Right answer.** It sets off again and parks, as it does in 24 seconds if it's undisturbed. NOTES.md says that a resumed scan sets off as after a stop, "once the buffer is at most half full", and 400 rows are a fifth of 2,000.
- **What it did.** It was still `waiting` after a simulated hour, with 402 captures and no fault, so this caller hangs. It only set off once 46 rows had been taken. A hold with 354 rows waiting goes on, and one with 355 doesn't. At 1000 dpi, the same buffer with 400 rows waiting goes on.
- The default buffer of 8 does it too, if an area is 5 lines tall and is held with 3 rows waiting.

### For the owner to decide
README.md names each of these gaps, but they could hurt a user.
1. **One false reading of the home switch is believed.** I had it read as pressed for just the 30th step of homing. With the carriage left at 24, the scan succeeded, and all 5,670 rows were wrong. Left at 5,000, it gave 4,467 wrong rows, and then ran into the end of the rail at top speed. Rule 7 has no exception for that. Should the driver put up with a switch that flickers, or should the rule leave it out?
2. **A step that's lost in silence spoils the rest.** With the motor's 10,000th step lost, the scan succeeded with 3,323 wrong rows. Should it be found out, even if only once the carriage is home?
3. **A computer that keeps being late may never finish.** I resumed after each `late`, as README.md's loop does. Away for 20 ms every 5 seconds, it had 4,686 of 5,670 rows after a simulated day. Away for 600 µs after each row, it took 19.6 hours, and never slowed from 2,000. Should such a scan slow down, or give up?
4. **Hardware that's worse than its datasheet.** After row 3,000, a slip of 66 backward did no harm, and one of 67 hit the end of the rail. With a slack of 25 or 26, a scan that stops captured lines while unsteady, and succeeded. Is a margin wanted?
5. **A fault that ends `with_scan` leaves the carriage where it is.** After a sensor failure at the 5,001st capture it stayed 20,550 steps out, and the next scan spent 103 seconds finding home. That's as NOTES.md says, but README.md's line on `with_scan` says that it "goes home" if the work fails. Which is wanted?

## 2027-01-08, at ad995fb
One more bug, which spoils no picture. The code hasn't changed since the review above, so its bug and its gaps still stand. The cases below use the simulated slide scanner, with noise off and default settings unless they say otherwise. Where the simulator has no such fault, I wrapped it in a `Device` of my own.

### What I tried
- Using one machine again and again: 5,000 random scanners with 10 scans each, the strips and the film in three orders, and new calibrations in between. Scans were held, late, refused by `receive` and canceled at random turns, and some cancels were late too. Every row, read through `write_rgb48`, came in order and within 3 parts in 65,535 of the film, with no violation.
- 1,000 such scans of random areas of the slide scanner, with the same result, and 1,000 with a noise of 255, which were off by 656 at most.
- Failures that take time, frequent holds, flawed strips, a panic in the work, and changing machines in mid-scan.
- The demo writing through a link, to a pipe, twice at once to one file, and killed partway. No saved picture was harmed.

### Bug: a sensor that times out is reported as `late`, so README.md's loop never ends
- **Input.** The sensor dies after 1,000 captures. From then on, `capture` polls it for 1 ms, which is a `pause(1ms)` of the simulator, and fails with `sensor_failed`. Run the loop from README.md's "Holds and late steps", on a computer that's never away between calls.
- **Right answer.** The caller is told `sensor_failed`, and the loop ends. That's what happens, after 4 seconds, if the poll takes 500 µs. README.md lets a device poll, and says that `late` is for when "you're away".
- **What it did.** `advance` only ever failed with `late`, so the loop resumed it, and the carriage went home and back without end. After a simulated day it still had 984 rows, and the sensor had failed 17,091 times with none of them reported.
- `calibrate` blames the wrong thing too. With that sensor dead from the start, it fails with "the computer was away for too long while the motor was turning".

### For the owner to decide
These carry on from the five above.

6. **Dust on the white strip streaks every scan, with no warning.** I had one red cell read 4,000 on 8 of the strip's 32 lines, which is a speck of 0.05 mm. The calibration succeeded, and an even gray of 30,000 came out as 39,420 in that column. One such line gave 30,923, and 16 gave 57,469. README.md does say that a level is a mean, but rule 5 has no exception. Should such lines be left out, or the calibration refused?
7. **A full disk can be reported as `late`.** In `with_scan`, `receive` took 1 ms to fail with its own error at the 5,001st row. `with_scan` failed with `late`, that error was lost, and the carriage stayed 20,564 steps out. At 500 µs it gave the error and went home. Work that returns early after 1 ms gets `late` too. You asked for a fault on the way home to be reported, but a real write may well take that long. Should the work's failure come first?
8. **Speeding up can turn a scan that was coping into one that takes hours.** At 500 dpi, the computer lagged until the 12th stop, and was then away for 1.5 ms after each row, which is in time at 529. Once the scan sped up to 721, it was late 456 times, and still climbed to 1,428. Resumed each time, it took 2.1 hours. That's as the ticket asks, and it leads a scan into gap 3. Should a late step undo a speeding up?
9. **Frequent holds get no rows.** A caller that holds 50 ms after each resume had no capture and no fault after a simulated hour, while the carriage went back and forth. At 60 ms the slide took 7 minutes, and at 100 ms, 80 seconds. README.md says to "hold whenever you know that you'll be away". Should it give the least time between holds?
10. **A panic in the work leaves the motor turning.** With a panic in `receive`, caught by `tasks.isolated`, the motor was left at 2,000. The next calibration was `busy`, and there was no scan left to cancel. README.md names this, but gives no way out. Is one wanted?
11. **A cell that clips at 0 on the dark strip leaves a streak.** You allowed such a cell. With one that reads 6,000 too low, a gray of 30,000 came out as 26,475, and one of 3,000 as 0. Is that still wanted?
12. **A jam that `capture` reports doesn't send the scan home.** The port lets `capture` fail with any `Fault`. After a `jammed` or a `late` from it, the resumed scan went straight to `positioning`, so a slip would go unseen. Should rule 11 cover that, or should the port rule it out?
13. **Two simulators with the default seed count as one machine.** I started a scan on one, and advanced it on another whose carriage was at 5,000. There was no panic. It gave 4,460 wrong rows and hit the end of the rail. That's as NOTES.md says. Should README.md warn of it?
