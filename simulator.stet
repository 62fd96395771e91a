// A scanner in software, with uneven cells, staggered color rows and loose gears. It shares no code
// with the driver, and notes any request that would spoil a scan or strain a motor.

pub module

import random
import ./device { Color, Datasheet, Device, Direction, Fault, Figure, Motor, PositiveFigure }

// A scanner for 24 by 36 mm slides, which covers 500 lines a second at top speed.
pub const slide_scanner: Datasheet = Datasheet {
  motor: Motor {
    start_speed: 200,
    top_speed: 2000,
    acceleration: 40_000,
    slack: 24,
    settle_steps: 12,
    travel: 23_400,
    behind_home: 2,
    max_slip: 40,
  },
  dpi: 4000,
  cells: 3780,
  min_response: 4000,
  row_gap: 8,
  steps_per_line: 4,
  dark_strip_at: 100,
  white_strip_at: 300,
  strip_lines: 32,
  film_at: 500,
  film_lines: 5670,
}

// How one machine differs from another that has the same datasheet.
pub data Quirks {
  seed: Int = 1,          // The serial number, which chooses each cell's levels and the noise.
  noise: u8 = 0,          // The most that a reading is off by, either way.
  slack: Figure? = none,  // The gears' real slack, if it isn't the datasheet's.
  starts_at: Figure = 0,  // Where the carriage was left.
  slip: Int = 0,          // How far it slips at each late step or jam. Backward is negative.
  defect: Defect? = none,
}

pub type Defect =
  | dead_cell(color: Color, cell: Size)
  | saturated_cell(color: Color, cell: Size)
  | stuck_home_switch(is_pressed: Bool)
  | jam(after_steps: Size)  // This happens once, as does the next.
  | sensor_failure(after_captures: Size)

// A rule of the hardware that a driver can break.
pub type Violation =
  | too_fast
  | started_too_fast
  | stopped_too_fast
  | speed_changed_too_sharply
  | reversed_while_turning
  | hit_end_of_rail
  | captured_while_unsteady

const full_scale = 65_535
const rest_time = 2ms

// What surrounds the film and the strips is gray, so that it can't pass for either strip.
const holder_shade = 20_000

data Cell { dark: u16, response: u16 }

pub type Simulator {
  sheet: Datasheet,
  quirks: Quirks,
  film: fn(Int, Int, Color) -> u16,
  cells: List<List<Cell>>,
  rng: random.Rng,
  direction: Direction = :forward,
  play: Int = 0,  // The forward steps that the motor can take before the gears engage.
  steady_steps: Int = -1,  // Forward steps since the one that changed its speed, or -1 if none.
  away: Duration = 0s,  // How long the turning motor has been kept waiting since its latest step.
  latched_at: Int? = none,
  is_reserved: Bool = false,
  pub readonly position: Int,  // Where the carriage really is, in steps from home.
  pub readonly speed: Figure = 0,
  pub readonly elapsed: Duration = 0s,
  pub readonly steps: Int = 0,
  pub readonly captures: Int = 0,
  pub readonly violations: List<Violation> = [],  // Each kind that has happened, listed once.
}

// `film(x, y, color)` is the light that the slide lets through at cell x of line y, from 0 for none
// to 65,535 for all of it.
pub fn Simulator.new(
  take film: fn(Int, Int, Color) -> u16,
  sheet: Datasheet = slide_scanner,
  quirks: Quirks = Quirks {},
) -> Simulator {
  var rng = random.new(quirks.seed)
  var cells =
    Color.all.map(_ => List.filled_by(sheet.cells, x => new_cell(x, sheet.cells, edit rng)))
  match quirks.defect {
    some(:dead_cell(color, x)) => cells[Int(color)][x].response = 0
    some(:saturated_cell(color, x)) => cells[Int(color)][x].response = full_scale
    else => {}
  }

  Simulator { sheet, quirks, film, cells, rng, position: quirks.starts_at }
}

// Cells differ at random, and the lamp is dimmer toward the ends of the row.
fn new_cell(x: Int, cells: PositiveFigure, edit rng: random.Rng) -> Cell {
  percent_off_center = (2 * x - cells) * 100 / cells
  Cell {
    dark: u16(rng.between(500, 4000)),
    response: u16(rng.between(42_000, 58_000) - percent_off_center * percent_off_center),
  }
}

// Lets time pass between calls, as it does when the computer is held up.
pub fn Simulator.pause(edit self, time: Duration) {
  require time >= 0s

  @elapsed += time
  if @speed > 0 { @away += time }
}

pub Simulator is Device {
  fn datasheet(self) -> Datasheet { @sheet }
  fn serial_number(self) -> Int { @quirks.seed }
  fn reserve(edit self) -> Bool { not replace(edit @is_reserved, true) }
  fn release(edit self) { @is_reserved = false }

  fn is_behind_home(self) -> Bool {
    if @quirks.defect is some(:stuck_home_switch(is_pressed)) { is_pressed } else { @position < 0 }
  }

  fn step(edit self, direction: Direction, speed: PositiveFigure) fails Fault {
    if @away > 1s / speed { @stall(:late) }
    @check_motor(direction, speed)
    @steps += 1
    if @quirks.defect == :jam(@steps - 1) { @stall(:jammed) }

    moved = @turn_gears(direction)
    if not (-@sheet.motor.behind_home <= @position + moved <= @sheet.motor.travel) {
      @note(:hit_end_of_rail)
      @stall(:jammed)
    }

    @position += moved
    @steady_steps = if moved <= 0 { -1 } else if speed != @speed { 0 } else { @steady_steps + 1 }
    @direction = direction
    @speed = speed
    @elapsed += 1s / speed - @away
    @away = 0s
  }

  fn rest(edit self) {
    if @speed > @sheet.motor.start_speed { @note(:stopped_too_fast) }
    @stand_still()
    @elapsed += rest_time
  }

  fn capture(edit self) fails Fault {
    if @steady_steps < @sheet.motor.settle_steps { @note(:captured_while_unsteady) }
    @captures += 1
    if @quirks.defect == :sensor_failure(@captures - 1) { fail Fault.sensor_failed }
    @latched_at = @position
  }

  fn read_out(edit self, color: Color, edit readings: [u16]) {
    red_at = @latched_at else panic("the sensor was read before any capture")
    at = red_at - Int(color) * @sheet.row_gap * @sheet.steps_per_line
    noise = Int(@quirks.noise)
    @shine_through(at, color, edit readings)
    for x, cell in @cells[Int(color)] {
      var reading = cell.dark + Int(readings[x]) * cell.response / full_scale
      if noise > 0 { reading += @rng.below(2 * noise + 1) - noise }
      readings[x] = u16(reading.clamp(0, full_scale))  // The converter clips, as a real one does.
    }
  }
}

fn Simulator.note(edit self, violation: Violation) { _ = @violations.push_unique(violation) }

fn Simulator.check_motor(edit self, direction: Direction, speed: PositiveFigure) {
  motor = @sheet.motor
  if speed > motor.top_speed { @note(:too_fast) }
  if @speed == 0 {
    if speed > motor.start_speed { @note(:started_too_fast) }
    return
  }

  if direction != @direction { @note(:reversed_while_turning) }

  // Over one step, v² changes by at most 2a. The 1 allows for speeds being whole numbers.
  if max(speed, @speed).pow(2) - (min(speed, @speed) + 1).pow(2) >= 2 * motor.acceleration {
    @note(:speed_changed_too_sharply)
  }
}

// Returns how far one step of the motor moves the carriage, which is 0 inside the slack.
fn Simulator.turn_gears(edit self, direction: Direction) -> Int {
  match direction {
    :forward if @play == 0 => return 1
    :backward if @play == (@quirks.slack else @sheet.motor.slack) => return -1
    :forward => @play -= 1
    :backward => @play += 1
  }

  0
}

fn Simulator.stall(edit self, fault: Fault) fails Fault {
  @stand_still()

  // A slip ends at the end of the rail, and does it no harm.
  @position += @quirks.slip.clamp(
    -@sheet.motor.behind_home - @position,
    @sheet.motor.travel - @position,
  )
  fail fault
}

fn Simulator.stand_still(edit self) {
  @speed = 0
  @steady_steps = -1
  @away = 0s
}

// Works out the light that reaches each cell of a row that's `at` steps along the rail.
fn Simulator.shine_through(self, at: Int, color: Color, edit light: [u16]) {
  pitch = @sheet.steps_per_line
  if 0 <= at - @sheet.dark_strip_at < @sheet.strip_lines * pitch {
    light.fill(0)
  } else if 0 <= at - @sheet.white_strip_at < @sheet.strip_lines * pitch {
    light.fill(full_scale)
  } else if 0 <= at - @sheet.film_at <= (@sheet.film_lines - 1) * pitch {
    y = (at - @sheet.film_at) / pitch
    for x in 0..light.size { light[x] = @film(x, y, color) }

    // Between two lines a row sees some of each, so an error of even one step shows in the picture.
    past = (at - @sheet.film_at) % pitch
    if past == 0 { return }
    for x in 0..light.size {
      light[x] = u16(((pitch - past) * light[x] + past * @film(x, y + 1, color)) / pitch)
    }
  } else {
    light.fill(holder_shade)
  }
}
