// Draws a run's pictures and saves them. Nothing here prints.
import io
import ./animal { Animal, Design }
import ./choice { Choice }
import ./herd
import ./ledger { Ledger }
import ./model
import ./picture { Color, Picture }
import ./sheet
import ./visibility { is_hard_to_see }

// What to draw, and where to save it.
pub data Job { seed: Int, chosen: Choice?, background: Color, width: model.Width, folder: Path }

// What a picture shows. An animal's frames are left out, since only drawing needs them.
pub type Subject = sheet(design: Design, arrival: Ledger) | model

fn Subject.of(animal: Animal) -> Subject { :sheet(animal.design, animal.arrival().ledger) }

pub fn Subject.file_name(self) -> Text {
  // The model can't replace a sheet.
  claim (result == "migration.ppm") == (self is :model)

  match self {
    :sheet(design, _) => "{design.species.name}.ppm"
    :model => "migration.ppm"
  }
}

// A picture that's on the disk. Only `save` makes one.
pub type Saved { pub readonly subject: Subject, pub readonly needs_warning: Bool }

fn save(job: Job, subject: Subject, picture: Picture) -> Saved {
  // The file has just the picture's pixels, and this only returns once it's saved.
  claim before io.save(_, file, _) { file == picture.ppm() }
  claim if succeeds { io.save returned _ and io.save never failed }
  claim if succeeds { identical(result.subject, subject) }

  // A picture needs a warning just if it's a sheet whose own pixels are hard to see.
  claim if succeeds {
    result.needs_warning == (subject is not :model and is_hard_to_see(picture, job.background))
  }

  io.save("{job.folder}/{subject.file_name()}", picture.ppm())
  needs_warning = subject is :sheet(..) and is_hard_to_see(picture, job.background)
  Saved { subject, needs_warning }
}

// Stops at the first picture that can't be saved, with those before it in `saved`.
pub fn save_pictures(job: Job, edit saved: List<Saved>) {
  // Every animal's own sheet is saved, as a picture of that animal.
  claim if succeeds {
    every animal in herd.invent(job.seed, job.chosen) {
      any save(_, subject, picture) returned _ {
        identical(subject, Subject.of(animal)) and picture == sheet.draw(animal, job.background)
      }
    }
  }

  // So is the model, in which the background has no part.
  claim if succeeds {
    any save(_, subject, picture) returned _ {
      subject is :model
        and picture == model.draw(job.seed, herd.invent(job.seed, job.chosen), job.width)
    }
  }

  // Every picture is saved for this very job, and no failure is passed over.
  claim before save(used, _, _) { identical(used, job) }
  claim if succeeds { io.save never failed }

  // Even if a save fails, `saved` ends up with just the pictures that were saved.
  proved require saved.is_empty()
  claim has_just_the_saves(saved)

  io.make_folders(job.folder)
  animals = herd.invent(job.seed, job.chosen)
  for animal in animals {
    saved.push(save(job, Subject.of(animal), sheet.draw(animal, job.background)))
  }

  saved.push(save(job, :model, model.draw(job.seed, animals, job.width)))
}

spec fn has_just_the_saves(saved: [Saved]) -> Bool {
  has_them_all = every save(_, _, _) returned made {
    any entry in saved { identical(entry, made) }
  }

  has_them_all and every entry in saved {
    any save(_, _, _) returned made { identical(entry, made) }
  }
}
