// A speck of dissolved salt, and how it wanders.
import random { Rng }
import ./grid { frame_height, frame_width }

// The lake is wider than the frame, and its two ends are joined. These are in dots.
pub const lake_width = 2080
pub const lake_left = (frame_width - lake_width) / 2
pub const lake_depth = frame_height + 40

// This is less than a cell in each tick, so a speck can't jump over a crystal.
const top_speed = 4

pub data Speck {
  // From the lake's left end, and down from its surface.
  x: Int,
  y: Size,
  dx: Int = 0,
  dy: Int = 0,
  // A speck that isn't near is passing behind the dress. That's how a little salt gets inside a
  // closed loop of crystal.
  is_near: Bool = false,
}

pub fn Speck.anywhere(edit rng: Rng) -> Speck {
  Speck {
    x: rng.below(lake_width),
    y: rng.below(lake_depth),
    dx: rng.between(-top_speed, top_speed),
    dy: rng.between(-top_speed, top_speed),
  }
}

pub fn Speck.swerve(edit self, edit rng: Rng) {
  @dx = (@dx + rng.between(-2, 2)).clamp(-top_speed, top_speed)
  @dy = (@dy + rng.between(-2, 2)).clamp(-top_speed, top_speed)
}

pub fn Speck.drift(edit self) {
  @x = (@x + @dx).floor_mod(lake_width)
  if 0 <= @y + @dy < lake_depth { @y += @dy } else { @dy = -@dy }
}

pub fn Speck.bounce(edit self) {
  (@dx, @dy) = (-@dx, -@dy)
  @drift()
}
