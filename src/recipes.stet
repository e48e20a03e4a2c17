// How an engineer asks for a layer, and for a whole stack of them.
import server/store
import ./materials { Material }
import ./units { Nanometers, Reflectance, Wavelength }

pub const max_layers = 100

// The signal at which a layer ends.
pub type Cutoff =
  | max                       // The reflection peaks.
  | min                       // The reflection bottoms out.
  | rise(level: Reflectance)  // The reflection climbs to this level.
  | fall(level: Reflectance)  // The reflection drops to this level.
  | hand                      // Only the engineer ends the layer.

pub type Turns = Int where 0 <= it <= 20

// A thickness that a layer can be asked to have.
pub type Target = Nanometers where 5 <= it <= 1_000

// One layer: what it's made of, the light in which the test glass is watched, and when to stop.
pub data Step {
  material: Material,
  wavelength: Wavelength,
  cutoff: Cutoff,
  after: Turns = 0,        // The cutoff applies only once the signal has turned this many times.
  target: Target? = none,  // What the engineer asked for, if the server picked the rest.
}

// A step as the engineer gives it.
pub type Instruction =
  | by_signal(Step)
  | by_thickness(material: Material, target: Target)  // The rest is picked when the layer begins.

pub fn Instruction.material(self) -> Material {
  match self {
    :by_signal(step) => step.material
    :by_thickness(material, _) => material
  }
}

pub type RecipeName = Text where is_name(it)

// The first step's layer goes on the glass.
pub data Recipe { steps: List<Instruction> } where 1 <= steps.size <= max_layers

pub Recipe is store.Row {
  version = 2
  fn upgrade(take old: RecipeV1) -> Recipe {
    Recipe { steps: old.steps.map(step => Instruction.by_signal(step)) }
  }
}

// A recipe as it was saved before there were steps by thickness.
data RecipeV1 { steps: List<Step> } where 1 <= steps.size <= max_layers
pub RecipeV1 is store.Row

fn is_name(text: Str) -> Bool {
  1 <= text.size <= 32 and text.bytes.all(c => c is 'a'..='z' | '0'..='9' | '-')
}

// ## Terms for claims

// Whether a layer with this step is the one that was asked for.
pub spec fn Step.carries_out(self, instruction: Instruction) -> Bool {
  match instruction {
    :by_signal(step) => self == step
    :by_thickness(material, target) => @material == material and @target == target
  }
}
