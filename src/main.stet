// chalk-animals [--out FOLDER]
import cli
import io
import shading { vec2 }
import ./anatomy { Anatomy, Pose }
import ./palette { Palette }
import ./sheet

// Saves the animation sheet of a chalk animal.
data Options {
  out: cli.File?,  // save the pictures here (default: herd)
}

Options is cli.Cli { out as "-o --out FOLDER" }

fn save_pictures(folder: Path) {
  pony = Anatomy {
    body: vec2(18, 10),
    leg_length: 20,
    leg_width: 2,
    neck_length: 18,
    neck_angle: 55,
    neck_width: 4,
    head: 7,
    face: :muzzle(1.2),
    ears: :pricked,
    mane: :crest,
    tail: :flowing,
  }

  chalk = pony.figure(Pose {}).area()
  walk = List.filled_by(sheet.frames_per_row, frame => {
    pony.figure(Pose { stride: F32(frame) / sheet.frames_per_row }).draw(chalk)
  })

  io.make_folders(folder)
  io.save("{folder}/pony.ppm", sheet.draw([walk], Palette { coat: :pink, trim: :cream }).ppm())
}

fn main() -> u8 {
  options = cli.read<Options>("chalk-animals") catch e { return cli.report(e) }
  save_pictures(options.out?.path() else "herd") catch e {
    return io.report(1, "chalk-animals: {e}")
  }

  0
}
