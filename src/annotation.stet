// The architect's notes on the picture of the model. Positions and sizes are in pixels of a picture
// of the usual width, and are multiplied by `scale` for any other.
import shading { Vec2, vec2 }
import ./lettering { Pen }
import ./picture { Picture, hex }

const heading_pen = Pen { color: hex(0x2c2d31), size: 17, weight: 1.9 }
const detail_pen = Pen { color: hex(0x66676c), size: 11.5, weight: 1.25 }
const title_pen = Pen { color: hex(0x2c2d31), size: 31, weight: 2.7 }
const subtitle_pen = Pen { color: hex(0x66676c), size: 14.5, weight: 1.5 }
const leader_pen = Pen { color: hex(0x4a4b50), weight: 1 }
const dot_pen = Pen { color: hex(0x4a4b50), weight: 5.5 }

fn scaled(pen: Pen, scale: F32) -> Pen {
  Pen { ..pen, size: pen.size * scale, weight: pen.weight * scale }
}

// Two lines of words, beside a leader line that runs straight up or down to their subject.
pub data Note { heading: Text, detail: Text, baseline: F32, subject: Vec2 }

const indent: F32 = 10
const detail_drop: F32 = 20

// The top left and bottom right corners of the words.
pub fn Note.bounds(self) -> (Vec2, Vec2) {
  width = max(heading_pen.width_of(@heading), detail_pen.width_of(@detail))
  (
    vec2(@subject.x + indent, @baseline - heading_pen.size),
    vec2(@subject.x + indent + width, @baseline + detail_drop + detail_pen.size / 3),
  )
}

pub fn Note.write(self, edit picture: Picture, scale: F32) {
  (top_left, bottom_right) = @bounds()
  far_end = vec2(@subject.x, if @baseline < @subject.y { top_left.y } else { bottom_right.y })
  scaled(leader_pen, scale).draw(edit picture, [[far_end * scale, @subject * scale]])
  scaled(dot_pen, scale).draw(edit picture, [[@subject * scale, @subject * scale]])

  start = vec2(top_left.x, @baseline)
  scaled(heading_pen, scale).write(edit picture, @heading, start * scale)
  scaled(detail_pen, scale).write(edit picture, @detail, (start + vec2(0, detail_drop)) * scale)
}

pub fn write_title(edit picture: Picture, scale: F32, title: Str, lines: [Text]) {
  start = vec2(72, 1268)
  scaled(title_pen, scale).write(edit picture, title, start * scale)
  for at, line in lines {
    scaled(subtitle_pen, scale)
      .write(edit picture, line, (start + vec2(0, 40 + 27 * F32(at))) * scale)
  }
}
