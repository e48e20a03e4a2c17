// How an engineer asks for a layer, and for a whole stack of them.
import ./materials { Material }
import ./units { Nanometers, Reflectance, Wavelength }

pub const max_layers = 100

// The signal at which a layer ends.
pub type Cutoff =
  | max                       // The reflection peaks.
  | min                       // The reflection bottoms out.
  | rise(level: Reflectance)  // The reflection climbs to this level.
  | fall(level: Reflectance)  // The reflection drops to this level.
  | hand                      // Only the engineer ends the layer.

pub type Turns = Int where 0 <= it <= 20

// A thickness that a layer can be asked to have.
pub type Target = Nanometers where 5 <= it <= 1_000

// One layer: what it's made of, the light in which the test glass is watched, and when to stop.
pub data Step {
  material: Material,
  wavelength: Wavelength,
  cutoff: Cutoff,
  after: Turns = 0,        // The cutoff applies only once the signal has turned this many times.
  target: Target? = none,  // What the engineer asked for, if the server picked the rest.
}

pub type RecipeName = Text where is_name(it)

// The first step's layer goes on the glass.
pub data Recipe { steps: List<Step> } where 1 <= steps.size <= max_layers

fn is_name(text: Str) -> Bool {
  1 <= text.size <= 32 and text.bytes.all(c => c is 'a'..='z' | '0'..='9' | '-')
}
