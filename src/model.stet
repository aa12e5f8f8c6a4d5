// The whole migration, presented as an architect's model.
import shading { vec3 }
import ./picture { Picture }
import ./solids { Scene }
import ./street
import ./studio { Camera }

// In pixels. The limits only keep the picture from vanishing, or from taking minutes.
pub type Width = Int where 60 <= it <= 6000

pub const usual_width = 2100

fn camera_for(width: Width) -> Camera {
  Camera { target: vec3(616, 263, 105), width, height: width * 2 / 3, zoom: F32(width) / 1500 }
}

pub fn draw(width: Width) -> Picture {
  studio.photograph(Scene(street.solids()), camera_for(width), (_, hit) => hit.color)
}
