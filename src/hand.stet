// The child who drew an animal: how they judge proportions, and how steady their line is.
import random { Rng }
import shading { Vec2, vec2 }
import ./anatomy { Anatomy, Pose }
import ./figure { Figure }

// Each is a multiple of the usual size.
pub data Hand {
  body: Vec2,
  legs: F32,
  neck: F32,
  head: F32,
  wobble: F32,  // any number, which picks the unevenness of the line
}

fn between(edit rng: Rng, low: F32, high: F32) -> F32 { shading.mix(low, high, F32(rng.float())) }

pub fn Hand.invent(edit rng: Rng) -> Hand {
  Hand {
    body: vec2(between(edit rng, 0.92, 1.12), between(edit rng, 0.88, 1.15)),
    legs: between(edit rng, 0.8, 1.25),
    neck: between(edit rng, 0.92, 1.18),
    head: between(edit rng, 0.95, 1.22),
    wobble: between(edit rng, 0, 500),
  }
}

fn Hand.misjudge(self, anatomy: Anatomy) -> Anatomy {
  Anatomy {
    ..anatomy,
    body: anatomy.body * @body,
    leg_length: anatomy.leg_length * @legs,
    neck_length: anatomy.neck_length * @neck,
    head: anatomy.head * @head,
  }
}

// How far an animal tips its head back to consider the sky, in radians.
pub const full_gaze: F32 = 0.8

// The room for a standing animal. The rest of its cell is for stepping, wagging and lying flat.
const room = vec2(88, 84)

// The scale at which this hand's drawing of an animal fits its cell.
pub fn Hand.scale_for(self, anatomy: Anatomy) -> F32 {
  drawn = @misjudge(anatomy)
  (low, high) = drawn.figure(Pose {}).bounds()
  (_, gazing_high) = drawn.figure(Pose { gaze: full_gaze }).bounds()
  min(1.1, min(room.x / (high.x - low.x), room.y / max(high.y, gazing_high.y)))
}

// The animal as this hand draws it, in the middle of its cell.
pub fn Hand.figure(self, anatomy: Anatomy, scale: F32, pose: Pose) -> Figure {
  drawn = @misjudge(anatomy)
  (low, high) = drawn.figure(Pose {}, scale).bounds()
  centered = drawn.figure(pose, scale).placed(1, vec2(-((low.x + high.x) / 2).round(), 0))
  Figure { ..centered, wobble: @wobble }
}
