// What an animal is made of, and the figure that it cuts in a given pose. It faces right.
part body_parts, head_parts

import math { tau }
import shading { Vec2, vec2 }
import ./figure { Figure, Layer, Shape, Style, disc, line }
import ./sprite { Stick }

pub type Legs = four | two
pub type Feet = stumps | hooves | paws | webs

// Lengths are in pixels, and widths are radii.
pub data Anatomy {
  body: Vec2,  // half its length, and half its depth
  legs: Legs = :four,
  leg_length: F32,
  leg_width: F32,
  feet: Feet = :stumps,
  neck_length: F32,
  neck_angle: F32,  // in degrees above level
  neck_width: F32,
  head: F32,
  face: Face = :smile,
  ears: Ears? = none,
  horns: Horns? = none,
  mane: Mane? = none,
  tail: Tail? = none,
  back: Back? = none,
  markings: Markings? = none,
}

pub data Pose {
  // how far it is through a walking loop, from 0 to 1, or none if it's standing
  stride: F32? = none,
  gaze: F32 = 0,  // how far the head is tipped back, in radians
}

// Coordinates on a head or a body, in which its edge is 1 from its center.
data Frame { center: Vec2, forward: Vec2, up: Vec2 }

fn Frame.at(self, x: F32, y: F32) -> Vec2 { @center + @forward * x + @up * y }

// Widths on a body are measured against its depth.
fn Frame.disc(self, x: F32, y: F32, radius: F32) -> Shape { disc(@at(x, y), radius * @up.length()) }

fn Frame.line(self, points: [(F32, F32)], from_radius: F32, to_radius: F32) -> List<Shape> {
  unit = @up.length()
  line(points.map(((x, y)) => @at(x, y)), from_radius * unit, to_radius * unit)
}

// An animal that's being put together. Its parts go behind the torso, into it, or in front of it.
type Sketch {
  anatomy: Anatomy,
  stride: F32?,
  body: Frame,
  head: Frame,
  behind: List<Layer> = [],
  torso: List<Shape> = [],
  in_front: List<Layer> = [],
}

fn Sketch.put_behind(edit self, stick: Stick, style: Style, take shapes: List<Shape>) {
  @behind.push(Layer { stick, style, shapes })
}

fn Sketch.put_in_front(edit self, stick: Stick, style: Style, take shapes: List<Shape>) {
  @in_front.push(Layer { stick, style, shapes })
}

fn neck_base(body: Frame) -> Vec2 { body.at(0.62, 0.2) }

// Goes from -1 to 1 and back, `times` times in each loop. It's 0 for an animal that's standing.
fn swing(stride: F32?, times: F32, lag: F32) -> F32 {
  if stride is some(phase) { shading.sin((phase * times - lag) * tau) } else { 0 }
}

// The share of a loop for which each foot is on the ground. Over a half, so a duck never hops.
const planted_share: F32 = 7.0 / 12.0

// Where a foot is, compared with where it stands. It slides back at a steady speed, and is then
// lifted forward.
fn foot_offset(phase: F32, reach: F32) -> Vec2 {
  if phase <= planted_share { return vec2(reach * (1 - 2 * phase / planted_share), 0) }

  turn = (phase - planted_share) / (1 - planted_share) * tau / 2
  vec2(-reach * shading.cos(turn), (1.5 + reach * 0.4) * shading.sin(turn))
}

// `along` is the hip's place on the body, and `lag` is how much later in the loop this leg steps.
fn Sketch.add_leg(edit self, along: F32, lag: F32, is_near: Bool) {
  width = @anatomy.leg_width
  reach = 2 + @anatomy.leg_length * 0.2
  offset = @stride.map(phase => foot_offset(shading.fract(phase + 1 - lag), reach)) else vec2(0, 0)
  hip = @body.at(along, -0.45)
  foot = vec2(hip.x, width * 0.6) + offset
  knee = hip.mix(foot, 0.55) + vec2(offset.y * 0.8, 0)
  var leg = line([hip, knee, foot], width * 1.25, width)
  if @anatomy.feet is :paws | :webs { leg.append(line([foot, foot + vec2(3.5, 0)], width, width)) }

  if @anatomy.feet == :webs {
    @put_behind(:trim, if is_near { :solid } else { :distant }, leg)
  } else if is_near {
    @torso.append(leg)
  } else {
    @put_behind(:coat, :distant, leg)
  }

  if @anatomy.feet == :hooves {
    hoof = line([foot, foot.mix(knee, 0.12)], width + 0.4, width + 0.2)
    if is_near { @put_in_front(:trim, :solid, hoof) } else { @put_behind(:trim, :distant, hoof) }
  }
}

fn Sketch.add_legs(edit self) {
  match @anatomy.legs {
    :four => {
      @add_leg(-0.36, 0.5, is_near: false)
      @add_leg(0.66, 0.75, is_near: false)
      @add_leg(-0.64, 0, is_near: true)
      @add_leg(0.38, 0.25, is_near: true)
    }
    :two => {
      @add_leg(0.14, 0.5, is_near: false)
      @add_leg(-0.14, 0, is_near: true)
    }
  }
}

// 1 or 0, for a part that moves out and back twice in each loop. Bodies and heads move by a whole
// pixel of the sprite, so that their outlines don't shimmer.
fn lift(pose: Pose, lag: F32) -> F32 {
  if swing(pose.stride, 2, lag) > 0 { 1 } else { 0 }
}

const body_lag: F32 = 0.04
const head_lag: F32 = 0.37

fn Sketch.new(anatomy: Anatomy, pose: Pose, scale: F32) -> Sketch {
  (bob, nod) = (lift(pose, body_lag) / scale, lift(pose, head_lag) / scale)
  body = Frame {
    center: vec2(0, anatomy.leg_length + anatomy.body.y * 0.8 + bob),
    forward: vec2(anatomy.body.x, 0),
    up: vec2(0, anatomy.body.y),
  }

  neck = shading.direction(anatomy.neck_angle * tau / 360 + pose.gaze * 0.2) * anatomy.neck_length
  forward = shading.direction(pose.gaze) * anatomy.head
  head = Frame {
    center: neck_base(body) + neck + vec2(nod, 0),
    forward,
    up: vec2(-forward.y, forward.x),
  }

  Sketch { anatomy, stride: pose.stride, body, head }
}

pub fn Anatomy.figure(self, pose: Pose, scale: F32 = 1) -> Figure {
  var sketch = Sketch.new(self, pose, scale)
  sketch.torso = [
    :oval(sketch.body.center, @body),
    :stroke(neck_base(sketch.body), sketch.head.center, @neck_width * 1.3, @neck_width * 0.9),
    disc(sketch.head.center, @head),
  ]

  if @tail is some(tail) { sketch.add_tail(tail) }
  sketch.add_legs()
  if @markings is some(markings) { sketch.add_markings(markings) }
  if @back is some(back) { sketch.add_back(back) }
  if @mane is some(mane) { sketch.add_mane(mane) }
  if @horns is some(horns) { sketch.add_horns(horns) }
  if @ears is some(ears) { sketch.add_ears(ears) }
  sketch.add_face()

  torso = Layer { stick: :coat, style: :outlined, shapes: sketch.torso }
  Figure {
    layers: sketch.behind + [torso] + sketch.in_front,
    eye: sketch.head.at(0.15, 0.3),
    is_looking_up: pose.gaze > 0.2,
    bob: lift(pose, body_lag),
  }.placed(scale, vec2(0, 0))
}
