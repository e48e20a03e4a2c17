// Why a command was refused. The client gets "ERR", the case's name and its explanation.

pub table Refusal | explanation: Str {
  unknown         | "there's no such command"
  arguments       | "the command doesn't take those arguments"
  bad_name        | "a name is 1 to 32 letters, digits or hyphens"
  bad_batch       | "a batch is given by its number"
  bad_material    | "the materials are mgf2, sio2, al2o3, zro2 and tio2"
  bad_glass       | "the glasses are silica, crown and flint"
  bad_wavelength  | "a wavelength is a whole number of nanometers from 380 to 780"
  bad_cutoff      | "a cutoff is hand, or max, min, rise PERCENT or fall PERCENT [after 1 to 20]"
  bad_level       | "a level is a percentage from 0 to 100, with at most four decimal places"
  too_many_layers | "a coating has at most 100 layers"
  hot             | "the chamber can't be vented while a source is on or above 100 C"
  air             | "a source can't be heated until the pressure is down to 1 Pa"
  vacuum          | "a shutter can't open until the pressure is down to 0.005 Pa"
  cold            | "the source isn't on and at its working temperature"
  not_vented      | "the door can't open until the chamber is vented"
  loaded          | "there are lenses in the chamber already"
  empty           | "there are no lenses in the chamber"
  unfinished      | "a layer is unfinished, so RESUME or END it"
  no_layer        | "no layer is unfinished"
  flat            | "the signal would change too little to show a turning point or a thickness"
  unreachable     | "the signal would never get clearly past that level"
  running         | "a recipe is running, so CLOSE to pause it, or ABORT it"
  paused          | "a recipe is unfinished, so RESUME or ABORT it"
  no_run          | "no recipe has been started"
  missing         | "there's no such record"
  full            | "there's no room for another record, so DELETE one"
  stuck           | "a recipe is stuck at a step that can't be cut off, so SWAP the test glass and RESUME it, or ABORT it"
  bad_thickness   | "a thickness is from 5 to 1000 nm, with at most three decimal places"
  hand            | "a layer that's ended by hand can't be foreseen"
  marginal        | "a run may not lay it as a trial does, so use another wavelength or a step by thickness"
}
