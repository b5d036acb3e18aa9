// The jobs that take a while, and run by themselves once they're asked for.
import shading { Vec2, sin, vec2 }

pub type Job = charge_plate | dust(seconds: F32) | wipe

pub fn Job.seconds(self) -> F32 {
  match self {
    :charge_plate => 1.1
    :dust(seconds) => seconds
    :wipe => 1.3
  }
}

// A job ends with this share of its time spent waiting for the cloud to settle.
pub const settling_share: F32 = 0.3

// The puffer zigzags up the plate from the bottom, so its cloud falls over what it has done.
pub fn puffer_place(progress: F32) -> Vec2 {
  along = min(progress / (1 - settling_share), 1)
  vec2(80 + sin(along * 25) * 66, 178 - along * 186)
}
