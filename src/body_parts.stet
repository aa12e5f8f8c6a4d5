// What an animal can have on its body. The body's edge is 1 from its center.
part of anatomy

pub type Tail =
  | tuft
  | curl
  | flowing
  | upright
  | puff
  | perky
  | heavy(F32)  // of this length, compared with the body's
  | fan(F32)    // of this radius, compared with the body's depth

pub type Back = hump | humps | plates | bristles | wool | shell | wing
pub type Markings = spots | stripes

fn Sketch.add_tail(edit self, tail: Tail) {
  body = @body
  wag = swing(@stride, 1, 0.15)
  root = body.at(-0.9, 0.25)
  match tail {
    :tuft => {
      tip = root + vec2(-7 + wag * 1.5, -10)
      @put_behind(:coat, :solid, line([root, root + vec2(-5, -2), tip], 1.2, 1))
      @put_behind(:trim, :solid, line([tip, tip + vec2(wag, -4)], 2.6, 1.2))
    }
    :curl => {
      loops = List.filled_by(12, i => {
        root + vec2(-F32(i) * 0.55 - 2, 4) + shading.direction(-1 - F32(i) * 0.7 + wag * 0.2) * 3.4
      })

      @put_behind(:coat, :solid, line([root] + loops, 1, 1))
    }
    :flowing => {
      path = [root, root + vec2(-6, 1), root + vec2(-10 + wag, -7), root + vec2(-9 + wag * 2, -17)]
      @put_behind(:trim, :outlined, line(path, 1.6, 4))
    }
    :upright => {
      path = [root, root + vec2(-7, 2), root + vec2(-8 + wag, 11), root + vec2(-11 + wag * 2, 16)]
      @put_behind(:coat, :solid, line(path, 1.8, 1.5))
    }
    :puff => @put_behind(:white, :solid, [disc(body.at(-1.1, 0.3), 4)])
    :perky => @torso.append(body.line([(-0.5, 0.05), (-1.3, 0.85 + wag * 0.1)], 0.72, 0.1))
    :heavy(length) => {
      path: List<(F32, F32)> = [
        (-0.6, 0),
        (-0.9 - length * 0.5, -0.3),
        (-0.9 - length, 0.1 + wag * 0.15),
      ]

      @torso.append(body.line(path, 0.65, 0.08))
    }
    :fan(radius) => {
      for feather in 0..6 {
        reach =
          shading.direction(1.55 + F32(feather) * 0.33 + wag * 0.04) * radius * @anatomy.body.y
        tip = body.at(-0.4, 0.1) + reach
        @put_behind(:trim, :outlined, line([body.at(-0.4, 0.1), tip], 1.5, radius * 1.5))
        @put_behind(:coat, :marking, [disc(tip, radius * 0.75)])
      }
    }
  }
}

// `count` points that are evenly spread along the top of the body, from the rump to the shoulders,
// each with the direction that's outward from it.
fn Sketch.spine(self, count: Int) -> List<(Vec2, Vec2)> {
  List.filled_by(count, i => {
    outward = shading.direction(2.65 - 1.75 * F32(i) / F32(count - 1))
    (@body.at(outward.x * 0.92, outward.y * 0.92), (outward + vec2(0, 0.5)).normalize_or_zero())
  })
}

fn Sketch.add_back(edit self, back: Back) {
  body = @body
  depth = @anatomy.body.y
  match back {
    :hump => @torso.append(body.line([(-0.15, 0.4), (-0.15, 1.25)], 0.9, 0.55))
    :humps => for x in [F32(-0.55), 0.2] {
      @torso.append(body.line([(x, 0.4), (x, 1.5)], 0.7, 0.42))
    }
    :plates => for (root, outward) in @spine(5) {
      middle = root + outward * depth * 0.4
      tip = root + outward * depth * 1.05
      @put_behind(:trim, :outlined, [:stroke(root, middle, 2, 4.6), :stroke(middle, tip, 4.6, 0.6)])
    }
    :bristles => {
      spikes =
        @spine(7).map(((root, outward)) => Shape.stroke(root, root + outward * 7.5, 3.2, 0.5))
      @put_behind(:trim, :solid, spikes)
    }
    :wool => {
      curls = List.filled_by(11, i => {
        outward = shading.direction(F32(i) / 11 * tau)
        body.disc(outward.x * 0.78, outward.y * 0.72, 0.42)
      })

      @put_in_front(:white, :outlined, curls + [Shape.oval(body.center, @anatomy.body * 0.85)])
    }
    :shell => {
      dome = Shape.oval(body.at(-0.08, 0.35), @anatomy.body * vec2(0.9, 1.05))
      @put_in_front(:trim, :outlined, [dome] + body.line([(-0.92, -0.4), (0.76, -0.4)], 0.26, 0.26))
      seams = [F32(-0.4), 0.25].flat_map(x => body.line([(x * 0.8, 1.1), (x, -0.2)], 0.01, 0.01))
      @put_in_front(:trim, :crease, seams + body.line([(-0.8, 0.4), (0.62, 0.4)], 0.01, 0.01))
    }
    :wing => @put_in_front(:coat, :outlined, body.line([(0.12, -0.05), (-0.7, 0.25)], 0.55, 0.15))
  }
}

fn Sketch.add_markings(edit self, markings: Markings) {
  body = @body
  shapes: List<Shape> = match markings {
    :spots => {
      on_body = List.filled_by(5, i => {
        body.disc(F32(i) * 0.33 - 0.68, if i % 2 == 0 { 0.3 } else { -0.35 }, 0.25)
      })

      steps = (@anatomy.neck_length / 8).floor().to_int() else panic("a neck is finite")
      on_body + List.filled_by(max(steps - 1, 0), i => {
        disc(
          neck_base(body).mix(@head.center, F32(i + 1) / F32(steps)) + vec2(F32(i % 2) * 2 - 1, 0),
          2.2,
        )
      })
    }
    :stripes => [F32(-0.55), -0.15, 0.25].flat_map(x => {
      body.line([(x, 0.8), (x + 0.06, -0.3)], 0.2, 0.08)
    })
  }

  @put_in_front(:trim, :marking, shapes)
}
