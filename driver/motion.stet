// How a real carriage answers its motor, for proofs to hold the driver's own counts against. It
// knows only what the motor was asked to do.

import ../device { Direction }

pub spec type Move = step(Direction, Int) | rest

// The defaults are a carriage at rest at home, which it came to going forward.
pub spec data Motion {
  position: Int = 0,
  play: Int = 0,  // The forward steps that the motor can take before the gears engage.
  speed: Int = 0,
  steady_steps: Int = -1,  // Forward steps since the one that changed its speed, or -1 if none.
}

// Where a carriage is after `moves` from home, if its gears really have this much slack.
pub spec fn motion_after(moves: [Move], slack: Int) -> Motion {
  move = moves.last() else return Motion {}
  motion_after(moves[..moves.size - 1], slack).after(move, slack)
}

spec fn Motion.after(self, move: Move, slack: Int) -> Motion {
  match move {
    :rest => Motion { position: @position, play: @play }
    :step(:forward, speed) if @play > 0 => Motion { position: @position, play: @play - 1, speed }
    :step(:forward, speed) => Motion {
      position: @position + 1,
      speed,
      steady_steps: if speed == @speed { @steady_steps + 1 } else { 0 },
    }
    :step(:backward, speed) if @play < slack => Motion {
      position: @position,
      play: @play + 1,
      speed,
    }
    :step(:backward, speed) => Motion { position: @position - 1, play: @play, speed }
  }
}
