// The list that chooses a herd, such as "giraffe:duck:yellow,horse,lion:41".
import ./palette { Chalk }
import ./species { Species }

fn coat_names() -> Text { Chalk.all.map(coat => coat.name).join(", ") }

// Every word that a list can have.
pub fn menu() -> Text {
  lines = Species.all.map(species => "{species.name}: {species.endings().join(", ")}")
  "{lines.join("\n")}\ncoats: {coat_names()}"
}
