// A film scanner driver that evens out its sensor, aligns its three staggered color rows, and backs
// up the carriage to resume without a seam when the computer falls behind.

pub module

import ./device { Color, Datasheet, Device, Fault }
import ./driver/aligner { Aligner }
import ./driver/calibration
import ./driver/carriage { Carriage, failed_steps }
import ./driver/ramp
import ./driver/reservation { Reservation, holds_device }
import ./driver/settings { Plan, covers }
import ./driver/stagger
import ./driver/sweep { Sweep, sensor_is_to_blame, was_captured_at }

pub type Area = settings.Area
pub type BadCell = calibration.BadCell
pub type BadSettings = settings.BadSettings
pub type Calibration = calibration.Calibration
pub type CellLevels = calibration.CellLevels
pub type Phase = sweep.Phase
pub type Row = aligner.Row
pub type Settings = settings.Settings

// Measures each cell of the sensor against the dark and white strips.
pub fn calibrate() -> Calibration fails BadCell | Fault uses Device { calibration.calibrate() }

// The resolutions that a scanner can scan at, in dpi, from the highest down.
pub fn resolutions(sheet: Datasheet) -> List<Int> { settings.resolutions(sheet) }

// Starts a scan, and lends it to `work`. If that returns early or fails, the scan is canceled.
// Work takes time to end, so one late step on the way home is ridden out. Any other fault is
// reported, even in place of a failure of `work`.
pub fn with_scan<T: Owned, E>(
  calibration: Calibration,
  settings: Settings,
  work: fn(edit Scan) -> T fails E | Fault,
) -> T fails BadSettings | Fault | E uses Device {
  // However the work ends, the scan is canceled, and a fault on the way home is what's reported.
  claim Scan.end.calls.size == Int(Scan.start returned _) except [work]
  claim every Scan.end(_, _) failed fault { fails Fault(given) and given == fault } except [work]
  claim before Scan.end(_, rides_out_late) { rides_out_late } except [work]

  var scan = Scan.start(calibration, settings)
  outcome = work(edit scan) catch problem {
    scan.end(rides_out_late: true)
    fail problem
  }

  scan.end(rides_out_late: true)
  outcome
}

// A scan in progress. It counts the motor's steps, so it has the device to itself until it's
// canceled. It can't be dropped, since that could abandon the motor at full speed.
pub unique type Scan { serial_number: Int, sweep: Sweep, aligner: Aligner } must finish
  claim @serial_number == @aligner.calibration.serial_number
  claim @aligner.captures == @sweep.captured
  claim @sweep.lines == @aligner.rows + 2 * @aligner.gap

  // In `gap` captures, each color's row moves exactly to where the one before it was.
  claim @aligner.gap * @sweep.pitch == steps_between_colors(@aligner.calibration.sheet)

  // Nothing changes which part of the slide is scanned, or how.
  claim every method {
    @sweep.first_at == old @sweep.first_at
      and @sweep.pitch == old @sweep.pitch
      and @sweep.carriage.motor == old @sweep.carriage.motor
      and identical(@aligner.calibration, old @aligner.calibration)
      and @aligner.columns == old @aligner.columns
      and @aligner.rows == old @aligner.rows
      and @aligner.gap == old @aligner.gap
      and @aligner.capacity == old @aligner.capacity
  }

spec fn steps_between_colors(sheet: Datasheet) -> Int { sheet.row_gap * sheet.steps_per_line }

// Whether the device has said that it's the machine that this calibration was measured on.
spec fn is_machine_of(calibration: Calibration) -> Bool {
  Device.serial_number returned calibration.serial_number
}

// Homes the carriage, and sets aside all the memory that the scan will use. The caller has to end
// the scan with `cancel`, so `with_scan` is simpler unless the scan has to be stored.
pub fn Scan.start(calibration: Calibration, settings: Settings = Settings {}) -> Scan
    fails BadSettings | Fault uses Device {
  claim never uses Device except [
    Device.datasheet,
    Device.serial_number,
    Device.reserve,
    Device.release,
    Carriage.home,
  ]
  claim if succeeds { identical(result.aligner.calibration, calibration) }

  // It keeps the device for the scan, or frees it if it fails. If it's refused, it does nothing.
  claim before Carriage.home(_) { holds_device() }
  claim if succeeds { holds_device() }
  claim Device.reserve.calls.size == 1
  claim if fails {
    Device.release.calls.size == Int(Device.reserve returned true)
  }

  claim if Device.reserve returned false { fails Fault.busy }

  // The picture starts at the corner of the area that was asked for, and just covers it.
  claim if succeeds {
    area = settings.area_on(calibration.sheet)
    columns = result.aligner.columns
    columns.stride * (settings.dpi else calibration.sheet.dpi) == calibration.sheet.dpi
      and result.sweep.pitch == columns.stride * calibration.sheet.steps_per_line
      and result.sweep.first_at
        == calibration.sheet.film_at + area.top * calibration.sheet.steps_per_line
      and columns.first == area.left
      and covers(result.width(), columns.stride, area.width)
      and covers(result.height(), columns.stride, area.height)
  }

  claim if succeeds {
    result.rows_taken() == 0
      and result.aligner.capacity == min(settings.buffer_rows, result.height())
  }

  // Nothing that an earlier scan learned about the computer is kept.
  claim if succeeds {
    pace = result.sweep.pace
    pace.level == pace.top_level and pace.lines_to_wait == 200 and not pace.last_change_was_up
  }

  // No other machine moves for this calibration, or starts a scan with it.
  claim before Carriage.home(_) { is_machine_of(calibration) }
  claim if succeeds { is_machine_of(calibration) }

  // It goes by the scanner's own datasheet, and refuses no settings that suit it.
  claim if succeeds {
    Device.datasheet returned calibration.sheet
      and result.sweep.carriage.motor == calibration.sheet.motor
  }

  claim if fails BadSettings(_) {
    not settings.suit(calibration.sheet)
      or any Device.datasheet returned sheet { sheet != calibration.sheet }
      or any Device.serial_number returned number { number != calibration.serial_number }
  }

  reservation = Reservation()
  sheet = Device.datasheet()
  serial_number = Device.serial_number()
  if sheet != calibration.sheet or serial_number != calibration.serial_number {
    fail BadSettings.other_scanner
  }

  plan = Plan(settings, sheet)
  stride = plan.columns.stride
  gap = sheet.row_gap / stride
  scan = Scan {
    serial_number,
    sweep: Sweep.start(
      sheet.motor,
      first_at: sheet.film_at + plan.top * sheet.steps_per_line,
      pitch: stride * sheet.steps_per_line,
      lines: stagger.captures_for(plan.rows, gap),
    ),
    aligner: Aligner(calibration, plan.columns, plan.rows, gap, plan.buffer_rows),
  }

  reservation.keep()
  scan
}

// Takes at most one step of the motor, and captures a line if one is due. A moving carriage can't
// wait, so call this again promptly, whether or not the computer is ready for a row.
//
// If the sensor fails, this takes as many steps as it needs to brake. After any fault, the finished
// rows can still be taken, but every call of this fails again until the scan is resumed.
pub fn Scan.advance(edit self) fails Fault uses Device {
  // Nothing gets around the rules that the sweep and the carriage prove.
  claim never uses Device.capture except [Sweep.advance]
  claim never uses Device.step except [Carriage.step]
  claim never uses Device.rest except [Carriage.rest]

  // The scan keeps the device, even once it's done or has failed.
  claim never uses Device.release

  // Only the machine that was calibrated is moved, or has its readings evened out.
  claim before Sweep.advance(_, _) { is_machine_of((old @aligner).calibration) }
  claim before Device.read_out(_, _) { is_machine_of((old @aligner).calibration) }

  // There's no second step, except to brake after the sensor has failed.
  claim before Device.step(_, _) { Device.step never called or Device.capture failed _ }

  // The carriage's position counts exactly the steps that the motor took, until it finds home
  // again.
  spec was_homing = (old self).phase() == :homing
  claim if succeeds and (not was_homing or @phase() == :homing) {
    @sweep.carriage.position - old @sweep.carriage.position
      == Device.step(:forward).calls.size - Device.step(:backward).calls.size
  }

  // Each color is read from a capture in which it was over the next row that it needs.
  claim before Device.read_out(color, _) {
    row_at = old @sweep.first_at + (old @aligner).sensed(color).size * old @sweep.pitch
    was_captured_at(row_at + Int(color) * steps_between_colors(old @aligner.calibration.sheet))
  }

  // Those readings are what's kept for that row, and nothing else is.
  claim every color: Color {
    earlier = (old @aligner).sensed(color)
    @aligner.sensed(color) == earlier
      or any Device.read_out(asked, given) returned _ {
        asked == color and @aligner.sensed(color) == earlier + [given]
      }
  }

  // Only a fault of the hardware ends a scan, and it stays that way until it's resumed.
  spec had_failed = (old self).phase() is :failed(_)
  claim fails
    == (had_failed
      or Device.step failed _
      or Device.capture failed _
      or (was_homing and @phase() == :failed(:home_not_found)))
  claim fails == (@phase() is :failed(_))
  claim if had_failed { @phase() == (old self).phase() }
  claim if had_failed { Device.step never called and Device.capture never called }

  // Nothing is captured after a step that was late or jammed, and the caller is told which, unless
  // the switch or the sensor brought it about.
  claim before Device.capture { Device.step never failed _ }
  claim (old @sweep.carriage).was_misled()
    or (Device.capture failed _ and Device.step failed :late)
    or every Device.step(_, _) failed fault { @phase() == :failed(fault) }
  claim if fails Fault(fault) { @phase() == :failed(fault) }

  // A late step never hides a failure of the sensor.
  claim if sensor_is_to_blame() { fails Fault.sensor_failed }

  // After a step has failed, later calls capture nothing until home has been found again.
  claim if Device.step failed _ { @sweep.carriage.is_lost() }
  claim if (old @sweep.carriage).is_lost() { Device.capture never called }

  // If the sensor fails, the carriage brakes to rest. A step that fails has stopped it anyway.
  claim if fails and not had_failed { @sweep.carriage.level == 0 or Device.step failed _ }

  // Only the caller starts or ends a hold. It captures nothing, and once it's held, moves nothing.
  claim if succeeds { @sweep.is_on_hold() == (old @sweep).is_on_hold() }
  claim if (old @sweep).is_on_hold() { Device.capture never called }
  claim if (old self).phase() == :held { Device.step never called and @phase() == :held }

  // Once the computer has caught up, every turn gets closer to the end.
  claim if succeeds
      and (old @aligner).waiting() == 0
      and (old self).phase() is not (:parked | :held) {
    @work_left() < (old self).work_left()
  }

  // A waiting scan sets off just when the buffer is at most half full, or all its rows would fit.
  // That's the buffer that was asked for, though a scan sets aside no more rows than it has.
  claim if (old self).phase() == :waiting {
    every buffer_rows: Int {
      if @aligner.capacity == min(buffer_rows, @height()) {
        has_room = 2 * @aligner.waiting() <= buffer_rows or @height() - @rows_taken() <= buffer_rows
        @phase() == if has_room { :running } else { :waiting }
      }
    }
  }

  // It speeds up just when it has waited for its number of lines, and has more to capture.
  claim (@sweep.pace.level > old @sweep.pace.level)
    == (old @sweep.captured < @sweep.captured < @sweep.lines
      and (old @sweep.pace).is_due_at(@sweep.captured))

  // Each line is captured at the speed that the scan was reporting.
  claim before Carriage.capture(carriage) {
    carriage.level > 0 and ramp.speed_at(carriage.motor, carriage.level) == (old self).speed()
  }

  // A stop or a change of speed takes no row.
  claim @rows_taken() == (old self).rows_taken()

  @check_machine()
  if @sweep.advance(@aligner.room()) { @aligner.store_capture() }
}

// Asks the carriage to brake, which it does as `advance` is called. Once the phase is `held`, the
// computer may be away for as long as it likes. This does nothing if the scan is parked or failed.
pub fn Scan.hold(edit self) uses nothing {
  claim @has_same_progress(old self)
  claim @phase()
    == if (old self).phase() is :parked | :failed(_) {
      (old self).phase()
    } else if @sweep.carriage.level == 0 {
      :held
    } else {
      :braking
    }

  @sweep.hold()
}

// Has `advance` carry on with a scan that's held, is braking for a hold or has failed, and
// otherwise does nothing. After a late step or a jam, the carriage may have slipped, so it finds
// home first.
pub fn Scan.resume(edit self) uses nothing {
  claim @has_same_progress(old self)
  claim @phase() is not (:braking | :held | :failed(_))
  claim (@phase() == :homing) == @sweep.carriage.is_lost()
  claim (old self).phase() is :braking | :held | :failed(_) or @phase() == (old self).phase()

  @sweep.resume()
}

// Whether two scans have the same rows, lines, carriage, stops and speed.
spec fn Scan.has_same_progress(self, other: Scan) -> Bool {
  identical(@aligner, other.aligner)
    and identical(@sweep.carriage, other.sweep.carriage)
    and @sweep.pace == other.sweep.pace
}

// Each call uses whichever Device its caller provides, and it's a bug of theirs to change that.
fn Scan.check_machine(self) {
  if Device.serial_number() != @serial_number { panic("this scan was started on another scanner") }
}

internal spec fn Scan.work_left(self) -> (Int, Int) { @sweep.work_left() }

// Lends the next row to `receive`, if one is ready, and returns whether it did. If `receive` fails,
// the row isn't lost, and the next call offers it again.
pub fn Scan.take_row<E>(edit self, receive: fn(Row) fails E) -> Bool fails E uses nothing {
  claim if succeeds { result == (old @aligner.waiting() > 0) }
  claim @rows_taken() == (old self).rows_taken() + Int(succeeds and result)
  claim every color: Color { @aligner.sensed(color) == (old @aligner).sensed(color) }
  claim @sweep.pace == old @sweep.pace

  // It hands over the next row, once, with the samples that the sensor gave for it.
  claim if succeeds { hand_over.calls.size == Int(result) }
  claim before hand_over(row, _) {
    row.index == (old self).rows_taken() and (old @aligner).vouches_for(row)
  }

  row = @aligner.next_row() else return false
  hand_over(row, receive)
  @aligner.release_row()
  true
}

// A claim can't name the calls of a closure, but it can name those of this.
fn hand_over<E>(row: Row, receive: fn(Row) fails E) fails E { receive(row) }

// Gives up whatever is left of the scan, and returns once the carriage has braked and gone home.
// The device is then free, even if this fails. A scan that has failed only goes home if it has been
// resumed.
pub fn Scan.cancel(take self) fails Fault uses Device {
  claim never uses Device except [Scan.end]
  claim Scan.end.calls.size == 1 and succeeds == (Scan.end returned _)

  // A step that's late or jammed isn't passed over.
  claim if succeeds { Device.step never failed _ }

  @end(rides_out_late: false)
}

// Ends a scan, for both `cancel` and `with_scan`. It takes the carriage home unless the scan has
// failed, frees the device, and then reports any fault.
internal fn Scan.end(take self, rides_out_late: Bool) fails Fault {
  claim never uses Device.capture
  claim never uses Device.step except [Carriage.step]
  claim never uses Device.rest except [Carriage.rest]
  claim if succeeds {
    last Sweep.cancel(ended) returned _ and ended.phase == :parked and is_home(ended.carriage)
  }

  // It passes over one late step if it's asked to, and never any other step that fails.
  claim if succeeds {
    failed_steps(Device.step.calls) == Int(rides_out_late and Device.step failed :late)
  }

  claim if rides_out_late and fails Fault.late and (old self).phase() is not :failed(_) {
    failed_steps(Device.step.calls) == 2
  }

  // It neither moves nor frees another machine.
  claim before Sweep.cancel(_) { is_machine_of((old @aligner).calibration) }
  claim before Device.release { is_machine_of((old @aligner).calibration) }

  // It frees the device however it ends, but not until it has finished with the motor.
  claim Device.release.calls.size == 1
  claim before Device.step(_, _) { Device.release never called }
  claim before Device.rest { Device.release never called }

  @check_machine()
  if @sweep.phase is not :failed(_) {
    @sweep.cancel()

    // The carriage may have slipped, so the second try finds home as a resumed scan does.
    if rides_out_late and @sweep.phase == :failed(:late) { @sweep.cancel() }
  }

  last_phase = @sweep.phase
  Scan { .. } = take self
  Device.release()
  if last_phase is :failed(fault) { fail fault }
}

spec fn is_home(carriage: Carriage) -> Bool {
  not carriage.is_lost() and carriage.position == 0 and carriage.level == 0
}

// Whether the carriage is back home, and every row has been taken.
pub fn Scan.is_done(self) -> Bool {
  claim result == (@phase() == :parked and @rows_taken() == @height())
  claim if result { is_home(@sweep.carriage) }

  @sweep.phase == :parked and @aligner.waiting() == 0
}

pub fn Scan.width(self) -> Size { @aligner.columns.count }
pub fn Scan.height(self) -> Size { @aligner.rows }
pub fn Scan.rows_taken(self) -> Size { @aligner.delivered }
pub fn Scan.phase(self) -> Phase { @sweep.phase }

// How many times a full buffer has stopped the carriage.
pub fn Scan.stops(self) -> Size { @sweep.pace.stops }

// The speed that lines are now captured at, in motor steps per second.
pub fn Scan.speed(self) -> Int { ramp.speed_at(@sweep.carriage.motor, @sweep.pace.level) }
