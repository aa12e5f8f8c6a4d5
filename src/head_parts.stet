// What an animal can have on its head. Positions and widths are in units of the head's radius.
part of anatomy

pub type Face =
  | smile
  | grin         // from ear to ear
  | muzzle(F32)  // of this length
  | jaws(F32)
  | trunk
  | snout
  | whiskers
  | pointed
  | bill
  | beak

pub type Ears = fans | pricked | long | round | floppy
pub type Horns = knobs | antlers | spike | swept | comb | plumes
pub type Mane = ruff | crest

fn Sketch.add_face(edit self) {
  head = @head
  match @anatomy.face {
    :smile => @add_smile(0.95, -0.35, 0.8)
    :grin => @add_smile(1, -0.15, 1.5)
    :muzzle(length) => {
      @torso.append(head.line([(0, 0), (length, -0.45)], 0.85, 0.6))
      @put_in_front(:coat, :crease, [head.disc(length + 0.15, -0.25, 0.1)])
      @add_smile(length + 0.3, -0.7, 0.9)
    }
    :jaws(length) => {
      gape = -0.95 + 0.1 * swing(@stride, 1, 0)
      for tooth in 0..3 {
        along = length - 0.1 - F32(tooth) * (length - 1) / 3
        @put_behind(:white, :solid, head.line([(along, 0), (along, -0.55)], 0.2, 0.05))
      }

      @torso.append(head.line([(0, 0.1), (length, 0.1)], 0.5, 0.32))
      @torso.append(head.line([(0, -0.55), (length - 0.2, gape)], 0.4, 0.22))
      @torso.push(head.disc(length, 0.35, 0.3))
    }
    :trunk => {
      sway = 0.15 * swing(@stride, 1, 0.1)
      path: List<(F32, F32)> = [
        (0.6, 0),
        (1.2, -0.35),
        (1.45, -1.1),
        (1.45 + sway, -1.9),
        (1.95 + sway, -2.2),
      ]
      @torso.append(head.line(path, 0.48, 0.2))
      @put_in_front(:white, :solid, head.line([(0.5, -0.6), (0.7, -1.1), (1, -1.3)], 0.14, 0.08))
    }
    :snout => {
      @torso.append(head.line([(0.4, -0.15), (1.05, -0.15)], 0.48, 0.42))
      @put_in_front(:trim, :solid, head.line([(1.3, -0.35), (1.3, 0.05)], 0.27, 0.27))
      @put_in_front(:trim, :crease, [head.disc(1.33, -0.13, 0.1)])
      @add_smile(0.7, -0.55, 0.7)
    }
    :whiskers => {
      @put_in_front(:trim, :solid, [head.disc(0.95, -0.05, 0.2)])
      for droop in [F32(-0.1), -0.85] {
        @put_behind(:white, :solid, head.line([(0.6, -0.35), (1.6, droop)], 0.05, 0.05))
      }

      @add_smile(0.8, -0.45, 0.8)
    }
    :pointed => {
      @torso.append(head.line([(0, 0), (1.6, -0.35)], 0.9, 0.2))
      @put_in_front(:trim, :solid, [head.disc(1.7, -0.33, 0.3)])
    }
    :bill => {
      @put_in_front(:trim, :solid, head.line([(0.85, -0.2), (1.4, -0.25), (1.9, -0.1)], 0.36, 0.22))
    }
    :beak => @put_in_front(:trim, :solid, head.line([(0.9, -0.05), (1.7, -0.2)], 0.38, 0.05))
  }
}

// The smile runs back from (x, y).
fn Sketch.add_smile(edit self, x: F32, y: F32, width: F32) {
  path = [(x, y), (x - width * 0.5, y - 0.14), (x - width, y + 0.06)]
  @put_in_front(:coat, :crease, @head.line(path, 0.05, 0.05))
}

fn Sketch.add_ears(edit self, ears: Ears) {
  head = @head
  flap = 0.1 * swing(@stride, 2, 0.2)
  match ears {
    :fans => {
      ear = [head.disc(-1.05 + flap, 0.3, 0.92), head.disc(-0.95 + flap, -0.45, 0.7)]
      @put_in_front(:trim, :outlined, ear)
    }
    :pricked => {
      @put_behind(:coat, :distant, head.line([(0.25, 0.7), (0.4, 1.5)], 0.36, 0.08))
      @torso.append(head.line([(-0.4, 0.6), (-0.62, 1.5)], 0.42, 0.08))
    }
    :long => {
      @put_behind(:coat, :distant, head.line([(0.15, 0.8), (0.3 + flap, 2.4)], 0.22, 0.34))
      @torso.append(head.line([(-0.35, 0.7), (-0.8 + flap, 2.3)], 0.3, 0.44))
      @put_in_front(:trim, :marking, head.line([(-0.55, 1.35), (-0.8 + flap, 2.3)], 0.08, 0.17))
    }
    :round => {
      @put_behind(:coat, :solid, [head.disc(-0.6, 1, 0.62)])
      @put_behind(:trim, :marking, [head.disc(-0.6, 1.05, 0.36)])
    }
    :floppy => {
      @put_in_front(:trim, :solid, head.line([(-0.55, 0.6), (-0.9 + flap, -0.55)], 0.28, 0.45))
    }
  }
}

fn Sketch.add_horns(edit self, horns: Horns) {
  head = @head
  shapes: List<Shape> = match horns {
    :knobs => head.line([(0.2, 0.8), (0.35, 1.8)], 0.12, 0.12)
      + head.line([(-0.25, 0.8), (-0.25, 1.9)], 0.12, 0.12)
      + [head.disc(0.37, 1.9, 0.27), head.disc(-0.27, 2, 0.27)]
    :antlers => antler(head, 0.8) + antler(head, -1.1)
    :spike => head.line([(0.4, 0.7), (1.45, 2.7)], 0.34, 0.05)
    :swept => head.line([(0.1, 0.8), (-0.15, 1.6), (-0.8, 2), (-1.4, 1.8)], 0.3, 0.1)
    :comb => [head.disc(-0.5, 1, 0.36), head.disc(0, 1.25, 0.4), head.disc(0.5, 1.05, 0.34)]
      + [head.disc(0.7, -0.9, 0.33)]
    :plumes => [F32(-0.95), -0.25, 0.45].flat_map(x => {
      head.line([(-0.1, 0.8), (x, 1.9)], 0.05, 0.05) + [head.disc(x, 2, 0.28)]
    })
  }

  @put_behind(if horns == :spike { :white } else { :trim }, :solid, shapes)
}

// `spread` is how far forward the antler leans.
fn antler(head: Frame, spread: F32) -> List<Shape> {
  head.line([(0, 0.7), (spread * 0.6, 1.7), (spread * 1.6, 2.4), (spread * 1.9, 3.4)], 0.22, 0.12)
    + head.line([(spread * 0.6, 1.7), (spread * 0.35, 2.8)], 0.15, 0.1)
    + head.line([(spread * 1.15, 2.1), (spread * 1.05, 3.3)], 0.15, 0.1)
    + head.line([(spread * 1.6, 2.4), (spread * 2.4, 2.5)], 0.15, 0.1)
}

fn Sketch.add_mane(edit self, mane: Mane) {
  head = @head
  match mane {
    :ruff => {
      rays = List.filled_by(13, i => {
        tip = shading.direction(F32(i) / 13 * tau) * 1.75
        head.line([(-0.15, 0), (tip.x - 0.15, tip.y)], 1, 0.16)
      })

      // The face is drawn again, so that the mane goes around it and over the shoulders.
      @put_in_front(:trim, :outlined, rays.flat_map(ray => ray))
      @put_in_front(:coat, :outlined, [head.disc(0, 0, 1)])
    }
    :crest => {
      (base, top) = (neck_base(@body), head.at(-0.2, 0.4))
      length = @anatomy.neck_width + 5
      tufts = List.filled_by(6, i => {
        root = base.mix(top, 0.3 + F32(i) * 0.14)
        toss = 0.12 * swing(@stride, 2, F32(i) * 0.1)
        Shape.stroke(root, root + shading.direction(2.65 + toss) * length, 3, 1.2)
      })

      @put_behind(:trim, :solid, tufts)
    }
  }
}
