// What the player is asking of the dragon. Drawing a breath fixes the target, holding deepens the
// breath, and dragging turns the puff.
import shading { Vec2, saturate }
import ./place
import ./puff { Aim, fewest_seeds, most_seeds }

const seconds_to_fill: F32 = 1.1

// A drag that's shorter than this many inches is taken for an unsteady hand.
const shortest_drag: F32 = 24

// `held` is how many seconds the breath has been drawn for, and `angle` is the way that it's been
// dragged.
pub data Reins { target: Vec2? = none, held: F32? = none, angle: F32? = none }

pub fn Reins.point(edit self, at: Vec2) {
  if @held is none {
    @target = at
  } else if @target is some(target) and (at - target).length() > shortest_drag {
    @angle = place.angle_of(at - target)
  }
}

pub fn Reins.draw_breath(edit self) {
  if @held is none and @target is not none { @held = 0 }
}

pub fn Reins.let_go(edit self) { (@held, @angle) = (none, none) }

pub fn Reins.step(edit self, seconds: F32) { @held = @held.map(held => held + seconds) }

// How full the breath is, from 0 to 1.
pub fn Reins.depth(self) -> F32 { saturate((@held else 0) / seconds_to_fill) }

// The puff that letting go would make, for a dragon that faces `heading`.
pub fn Reins.aim(self, heading: F32) -> Aim? {
  extra = (@depth() * F32(most_seeds - fewest_seeds)).to_int_clamped()
  Aim { at: try @target, angle: @angle else heading, seed_count: fewest_seeds + extra }
}
