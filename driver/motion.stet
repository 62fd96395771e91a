// How a real carriage answers its motor, for proofs to hold the driver's own counts against. It
// knows only what the motor was asked to do, and when it stopped dead.

import ../device { Direction }

pub spec type Move = step(Direction, Int) | rest | dead_stop(max_slip: Size)

// The defaults are a carriage at rest at home, which it came to going forward.
pub spec data Motion {
  position: Int = 0,
  play: Int = 0,  // The forward steps that the motor can take before the gears engage.
  speed: Int = 0,
  steady_steps: Int = -1,  // Forward steps since the one that changed its speed, or -1 if none.
}

// Where a carriage is after `moves` from home, if its gears really have this much slack. If move
// i is a dead stop, it slips by `slips[i]`, or as much of that as the datasheet allows.
pub spec fn motion_after(moves: [Move], slack: Int, slips: [Int]) -> Motion {
  move = moves.last() else return Motion {}
  earlier = moves[..moves.size - 1]
  motion_after(earlier, slack, slips).after(move, slack, slips.get(earlier.size) else 0)
}

spec fn Motion.after(self, move: Move, slack: Int, slip: Int) -> Motion {
  match move {
    :rest => Motion { position: @position, play: @play }
    :dead_stop(most) => Motion { position: @position + slip.clamp(-most, most), play: @play }
    :step(:forward, speed) if @play > 0 => Motion { position: @position, play: @play - 1, speed }
    :step(:forward, speed) => Motion {
      position: @position + 1,
      speed,
      steady_steps: if speed == @speed { @steady_steps + 1 } else { 0 },
    }
    :step(:backward, speed) if @play < slack => Motion {
      position: @position,
      play: @play + 1,
      speed,
    }
    :step(:backward, speed) => Motion { position: @position - 1, play: @play, speed }
  }
}
