// Parses a line into a request. README.md lists the commands.
import ./controller { Control }
import ./materials { Glass, Material }
import ./recipes { Cutoff, Instruction, Recipe, RecipeName, Step, Target, Turns }
import ./refusal { Refusal }
import ./state { BatchId }
import ./units { Nanometers, Percent, Reflectance, Wavelength }

pub type Request = query(Query) | trial(TrialRequest) | command(Command) | wait | watch | quit

pub type Query =
  | status
  | layers(BatchId?)
  | curve(BatchId?)
  | batches
  | recipe(name: RecipeName)
  | recipes

// With no glass, the recipe is tried on the lenses in the chamber.
pub data TrialRequest { report: Report, name: RecipeName, glass: Glass? }
pub type Report = layers | curve

pub type Command =
  | operate(Control)
  | unload
  | run(name: RecipeName)
  | abort
  | save_recipe(name: RecipeName, recipe: Recipe)
  | delete_recipe(name: RecipeName)
  | delete_batch(BatchId)

pub fn parse(line: [u8]) -> Request {
  text = (line.utf8() else fail Refusal.unknown).lower_ascii()
  words = text.words().list()
  match words[..] {
    ["status"] => :query(:status)
    ["wait"] => :wait
    ["watch"] => :watch
    ["quit"] => :quit
    ["pump"] => by_hand(:set_valve(:pumping))
    ["seal"] => by_hand(:set_valve(:sealed))
    ["vent"] => by_hand(:set_valve(:venting))
    ["heat", material] => by_hand(:heat(parse_material(material)))
    ["cool", material] => by_hand(:cool(parse_material(material)))
    ["load", glass] => by_hand(:load(parse_glass(glass)))
    ["swap", glass] => by_hand(:swap(parse_glass(glass)))
    ["unload"] => :command(:unload)
    ["open", ..] => by_hand(:open(parse_instruction(words[1..])))
    ["close"] => by_hand(:close)
    ["resume"] => by_hand(:resume)
    ["end"] => by_hand(:end)
    ["run", name] => :command(:run(parse_name(name)))
    ["abort"] => :command(:abort)
    ["layers"] => :query(:layers(none))
    ["layers", batch] => :query(:layers(parse_batch(batch)))
    ["curve"] => :query(:curve(none))
    ["curve", batch] => :query(:curve(parse_batch(batch)))
    ["try", report, name] => :trial(parse_trial(report, name, none))
    ["try", report, name, glass] => :trial(parse_trial(report, name, glass))
    ["batches"] => :query(:batches)
    ["recipes"] => :query(:recipes)
    ["recipe", name] => :query(:recipe(parse_name(name)))
    ["recipe", name, ..] => :command(:save_recipe(parse_name(name), parse_recipe(words[2..])))
    ["delete", "recipe", name] => :command(:delete_recipe(parse_name(name)))
    ["delete", "batch", batch] => :command(:delete_batch(parse_batch(batch)))
    [word, ..] if is_command(word) => fail Refusal.arguments
    else => fail Refusal.unknown
  }
}

fn by_hand(control: Control) -> Request { :command(:operate(control)) }

fn is_command(word: Str) -> Bool {
  word is "status" | "wait" | "watch" | "quit" | "pump" | "seal" | "vent" | "heat" | "cool" | "load"
    | "unload" | "curve" | "batches" | "open" | "close" | "resume" | "end" | "run" | "abort"
    | "layers" | "recipe" | "recipes" | "delete" | "try" | "swap"
}

fn parse_name(word: Str) -> RecipeName { RecipeName.of(word) else fail Refusal.bad_name }

fn parse_batch(word: Str) -> BatchId { BatchId(word.parse_digits(10) else fail Refusal.bad_batch) }

fn parse_glass(word: Str) -> Glass { Glass.from_name(word) else fail Refusal.bad_glass }

fn parse_trial(report: Str, name: Str, glass: Str?) -> TrialRequest {
  TrialRequest {
    report: Report.from_name(report) else fail Refusal.arguments,
    name: parse_name(name),
    glass: if glass is some(word) { parse_glass(word) } else { none },
  }
}

fn parse_recipe(words: [Str]) -> Recipe {
  text = words.join(" ")
  var steps = List<Instruction>()
  for step in text.split(',') { steps.push(parse_instruction(step.words().list())) }

  if steps.size > recipes.max_layers { fail Refusal.too_many_layers }
  Recipe { steps }
}

fn parse_instruction(words: [Str]) -> Instruction {
  [material, "thickness", ..] = words else return :by_signal(parse_step(words))
  :by_thickness(parse_material(material), parse_target(words[2..]))
}

fn parse_target(words: [Str]) -> Target {
  [word] = words else fail Refusal.bad_thickness
  nanometers = Nanometers.read(word) else fail Refusal.bad_thickness
  Target.of(nanometers) else fail Refusal.bad_thickness
}

fn parse_step(words: [Str]) -> Step {
  [material, wavelength, ..] = words else fail Refusal.arguments
  after_at = words.size - 2
  has_after = after_at > 2 and words[after_at] == "after"
  step = Step {
    material: parse_material(material),
    wavelength: parse_wavelength(wavelength),
    cutoff: parse_cutoff(words[2..if has_after { after_at } else { words.size }]),
    after: if has_after { parse_turns(words[after_at + 1]) } else { 0 },
  }

  if has_after and step.cutoff is :hand { fail Refusal.bad_cutoff }
  step
}

fn parse_material(word: Str) -> Material { Material.from_name(word) else fail Refusal.bad_material }

fn parse_wavelength(word: Str) -> Wavelength {
  nanometers = word.parse_digits(10) else fail Refusal.bad_wavelength
  Wavelength.of(nanometers) else fail Refusal.bad_wavelength
}

fn parse_cutoff(words: [Str]) -> Cutoff {
  match words {
    ["max"] => :max
    ["min"] => :min
    ["hand"] => :hand
    ["rise", level] => :rise(parse_level(level))
    ["fall", level] => :fall(parse_level(level))
    else => fail Refusal.bad_cutoff
  }
}

fn parse_turns(word: Str) -> Turns {
  count = word.parse_digits(10) else fail Refusal.bad_cutoff
  if count == 0 { fail Refusal.bad_cutoff }
  Turns.of(count) else fail Refusal.bad_cutoff
}

fn parse_level(word: Str) -> Reflectance {
  percent = Percent.read(word) else fail Refusal.bad_level
  Reflectance.of(percent) else fail Refusal.bad_level
}
