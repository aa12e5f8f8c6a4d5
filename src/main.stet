// chalk-animals [--out FOLDER]
import cli
import io
import ./anatomy { Pose }
import ./palette { Palette }
import ./sheet
import ./species { Species }

// Saves an animation sheet for each chalk animal.
data Options {
  out: cli.File?,  // save the pictures here (default: herd)
}

Options is cli.Cli { out as "-o --out FOLDER" }

fn save_pictures(folder: Path) {
  io.make_folders(folder)
  for kind in Species.all {
    fate = kind.fates()[0]
    rows = ([fate.whole] + fate.sacrifices.map(sacrifice => sacrifice.after)).map(stage => {
      chalk = stage.figure(Pose {}).area()
      List.filled_by(sheet.frames_per_row, frame => {
        stage.figure(Pose { stride: F32(frame) / sheet.frames_per_row }).draw(chalk)
      })
    })

    picture = sheet.draw(rows, Palette { coat: :pink, trim: :cream })
    io.save("{folder}/{kind.name}.ppm", picture.ppm())
  }
}

fn main() -> u8 {
  options = cli.read<Options>("chalk-animals") catch e { return cli.report(e) }
  save_pictures(options.out?.path() else "herd") catch e {
    return io.report(1, "chalk-animals: {e}")
  }

  0
}
