// Parses a line into a request. README.md lists the commands.
import ./controller { Control }
import ./materials { Glass, Material }
import ./recipes { Cutoff, Instruction, Recipe, RecipeName, Step, Target, Turns }
import ./refusal { Refusal }
import ./state { BatchId }
import ./units { Nanometers, Percent, Reflectance, Wavelength }

pub type Request = query(Query) | trial(TrialRequest) | command(Command) | wait | watch | quit

pub type Query =
  | status
  | layers(BatchId?)
  | curve(BatchId?)
  | batches
  | recipe(name: RecipeName)
  | recipes

// With no glass, the recipe is tried on the lenses in the chamber.
pub data TrialRequest { report: Report, name: RecipeName, glass: Glass? }
pub type Report = layers | curve

pub type Command =
  | operate(Control)
  | unload
  | run(name: RecipeName)
  | abort
  | save_recipe(name: RecipeName, recipe: Recipe)
  | delete_recipe(name: RecipeName)
  | delete_batch(BatchId)

pub fn parse(line: [u8]) -> Request {
  text = (line.utf8() else fail Refusal.unknown).lower_ascii()
  words = text.words().list()
  [command, ..] = words[..] else fail Refusal.unknown
  arguments = words[1..]

  // An unknown command closes the connection, so only the first word may decide that.
  match command {
    "status" => no_arguments(arguments, :query(:status))
    "wait" => no_arguments(arguments, :wait)
    "watch" => no_arguments(arguments, :watch)
    "quit" => no_arguments(arguments, :quit)
    "pump" => no_arguments(arguments, by_hand(:set_valve(:pumping)))
    "seal" => no_arguments(arguments, by_hand(:set_valve(:sealed)))
    "vent" => no_arguments(arguments, by_hand(:set_valve(:venting)))
    "heat" => by_hand(:heat(parse_material(one_argument(arguments))))
    "cool" => by_hand(:cool(parse_material(one_argument(arguments))))
    "load" => by_hand(:load(parse_glass(one_argument(arguments))))
    "swap" => by_hand(:swap(parse_glass(one_argument(arguments))))
    "unload" => no_arguments(arguments, :command(:unload))
    "open" => by_hand(:open(parse_instruction(arguments)))
    "close" => no_arguments(arguments, by_hand(:close))
    "resume" => no_arguments(arguments, by_hand(:resume))
    "end" => no_arguments(arguments, by_hand(:end))
    "run" => :command(:run(parse_name(one_argument(arguments))))
    "abort" => no_arguments(arguments, :command(:abort))
    "layers" => :query(:layers(parse_optional_batch(arguments)))
    "curve" => :query(:curve(parse_optional_batch(arguments)))
    "try" => match arguments {
      [report, name] => :trial(parse_trial(report, name, none))
      [report, name, glass] => :trial(parse_trial(report, name, glass))
      else => fail Refusal.arguments
    }
    "batches" => no_arguments(arguments, :query(:batches))
    "recipes" => no_arguments(arguments, :query(:recipes))
    "recipe" => match arguments {
      [] => fail Refusal.arguments
      [name] => :query(:recipe(parse_name(name)))
      [name, ..] => :command(:save_recipe(parse_name(name), parse_recipe(arguments[1..])))
    }
    "delete" => match arguments {
      ["recipe", name] => :command(:delete_recipe(parse_name(name)))
      ["batch", batch] => :command(:delete_batch(parse_batch(batch)))
      else => fail Refusal.arguments
    }
    else => fail Refusal.unknown
  }
}

fn by_hand(control: Control) -> Request { :command(:operate(control)) }

fn no_arguments(arguments: [Str], take request: Request) -> Request {
  if not arguments.is_empty() { fail Refusal.arguments }
  request
}

fn one_argument(arguments: [Str]) -> Str {
  [argument] = arguments else fail Refusal.arguments
  argument
}

fn parse_name(word: Str) -> RecipeName { RecipeName.of(word) else fail Refusal.bad_name }

fn parse_batch(word: Str) -> BatchId { BatchId(word.parse_digits(10) else fail Refusal.bad_batch) }

fn parse_optional_batch(arguments: [Str]) -> BatchId? {
  if arguments.is_empty() { none } else { parse_batch(one_argument(arguments)) }
}

fn parse_glass(word: Str) -> Glass { Glass.from_name(word) else fail Refusal.bad_glass }

fn parse_trial(report: Str, name: Str, glass: Str?) -> TrialRequest {
  TrialRequest {
    report: Report.from_name(report) else fail Refusal.arguments,
    name: parse_name(name),
    glass: if glass is some(word) { parse_glass(word) } else { none },
  }
}

fn parse_recipe(words: [Str]) -> Recipe {
  text = words.join(" ")
  var steps = List<Instruction>()
  for step in text.split(',') { steps.push(parse_instruction(step.words().list())) }

  if steps.size > recipes.max_layers { fail Refusal.too_many_layers }
  Recipe { steps }
}

fn parse_instruction(words: [Str]) -> Instruction {
  [material, "thickness", ..] = words else return :by_signal(parse_step(words))
  :by_thickness(parse_material(material), parse_target(words[2..]))
}

fn parse_target(words: [Str]) -> Target {
  [word] = words else fail Refusal.bad_thickness
  nanometers = Nanometers.read(word) else fail Refusal.bad_thickness
  Target.of(nanometers) else fail Refusal.bad_thickness
}

// A step with several mistakes is refused for the first, so its parts are parsed in order.
fn parse_step(words: [Str]) -> Step {
  [first, second, ..] = words else fail Refusal.arguments
  (material, wavelength) = (parse_material(first), parse_wavelength(second))
  (cutoff, after) = parse_cutoff(words[2..])
  Step { material, wavelength, cutoff, after }
}

fn parse_material(word: Str) -> Material { Material.from_name(word) else fail Refusal.bad_material }

fn parse_wavelength(word: Str) -> Wavelength {
  nanometers = word.parse_digits(10) else fail Refusal.bad_wavelength
  Wavelength.of(nanometers) else fail Refusal.bad_wavelength
}

// Returns the cutoff, and the count of turns that comes before it.
fn parse_cutoff(words: [Str]) -> (Cutoff, Turns) {
  match words {
    ["hand"] => (:hand, 0)
    [turn] => (parse_turning_point(turn), 0)
    [turn, "after", count] => (parse_turning_point(turn), parse_turns(count))
    [direction, level] => (parse_crossing(direction, level), 0)
    [direction, level, "after", count] => (parse_crossing(direction, level), parse_turns(count))
    else => fail Refusal.bad_cutoff
  }
}

fn parse_turning_point(word: Str) -> Cutoff {
  match word {
    "max" => :max
    "min" => :min
    else => fail Refusal.bad_cutoff
  }
}

fn parse_crossing(direction: Str, level: Str) -> Cutoff {
  match direction {
    "rise" => :rise(parse_level(level))
    "fall" => :fall(parse_level(level))
    else => fail Refusal.bad_cutoff
  }
}

fn parse_turns(word: Str) -> Turns {
  count = word.parse_digits(10) else fail Refusal.bad_cutoff
  if count == 0 { fail Refusal.bad_cutoff }
  Turns.of(count) else fail Refusal.bad_cutoff
}

fn parse_level(word: Str) -> Reflectance {
  percent = Percent.read(word) else fail Refusal.bad_level
  Reflectance.of(percent) else fail Refusal.bad_level
}
