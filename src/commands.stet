// Carries out a request on the State, and returns the reply. Nothing here waits.
import ./coating { Coating }
import ./controller { Controller }
import ./protocol { Command, Query, Report, TrialRequest }
import ./recipes { RecipeName }
import ./replies
import ./state { BatchId, State }
import ./trial { Trial }

// If this fails, the caller has to discard its edits.
pub fn run(edit state: State, command: Command) -> Text {
  // A command does to the controller just what its one method does, so the controller's claims hold
  // of the commands too.
  claim if succeeds { controller_after(old state, command) == state.controller }
  claim if fails and command is :operate(_) | :run(_) | :abort {
    controller_after(old state, command) is none
  }

  // **Resuming.** Only LOAD, SWAP, OPEN, END and UNLOAD touch the coating.
  claim if command is not (:operate(:load(_) | :swap(_) | :open(_) | :end) | :unload) {
    state.controller.chamber.coating == old state.controller.chamber.coating
  }

  // **Recipes.** RUN starts the recipe that was last saved under that name.
  claim if succeeds and command is :save_recipe(name, recipe) { state.recipes.row(name) == recipe }

  claim if succeeds and command is :run(name) {
    state.controller.run is some(started) and (old state).recipes.row(name) == started.recipe
  }

  // A batch or a recipe stays until it's deleted or, for a recipe, replaced.
  claim every id: BatchId {
    if (old state).batches.row(id) is some(batch) and command != :delete_batch(id) {
      state.batches.row(id) == batch
    }
  }

  claim every name: RecipeName {
    is_named = command is :save_recipe(given, _) | :delete_recipe(given) and given == name
    is_named or state.recipes.row(name) == (old state).recipes.row(name)
  }

  // **Curve.** UNLOAD files the lenses that were in the chamber, and replies with their curve.
  claim if succeeds and command is :unload {
    id = state.last_batch
    old state.controller.chamber.coating is some(lenses)
      and state.batches.row(id) == lenses
      and result == replies.listing(replies.curve(lenses), " batch={id}")
  }

  match command {
    :operate(control) => state.controller.operate(control)
    :run(name) => state.controller.start(name, state.recipe(name))
    :abort => state.controller.abort()
    :unload => {
      id = state.unload()
      return replies.listing(replies.curve(state.coating(id)), " batch={id}")
    }
    :save_recipe(name, recipe) => state.save_recipe(name, recipe)
    :delete_recipe(name) => state.delete_recipe(name)
    :delete_batch(id) => state.delete_batch(id)
  }

  "OK"
}

pub fn answer(state: State, query: Query) -> Text {
  // **Curve.** CURVE and LAYERS describe the lenses that were asked for, if there are any.
  claim if query is :curve(batch) {
    match asked_for(state, batch) {
      some(lenses) => succeeds and result == replies.listing(replies.curve(lenses))
      none => fails
    }
  }

  claim if query is :layers(batch) {
    match asked_for(state, batch) {
      some(lenses) => succeeds and result == replies.listing(replies.layers(lenses))
      none => fails
    }
  }

  match query {
    :status => "OK {replies.status(state.controller)}"
    :layers(batch) => replies.listing(replies.layers(state.coating(batch)))
    :curve(batch) => replies.listing(replies.curve(state.coating(batch)))
    :batches => replies.listing(state.batches.all().keys().map(id => "{id}"))
    :recipe(name) => replies.listing(replies.recipe(state.recipe(name)))
    :recipes => replies.listing(state.recipes.all().keys().map(name => "{name}"))
  }
}

// Copies out all that a trial needs, so that the slow part can be done away from the State.
pub fn set_up_trial(state: State, request: TrialRequest) -> Trial {
  // **Trials.** One with a glass needs only the recipe, and starts from that bare glass.
  claim if request.glass is some(glass) {
    succeeds == (state.recipes.row(request.name) is not none)
      and (fails or result.lenses == Coating(glass))
  }

  // One without is refused just when RUN would be, and starts from the lenses in the chamber.
  claim if request.glass is none {
    succeeds == (controller_after(state, :run(request.name)) is not none)
      and (fails or state.controller.chamber.coating == result.lenses)
  }

  claim if succeeds { state.recipes.row(request.name) == result.recipe }

  recipe = state.recipe(request.name)
  lenses = match request.glass {
    some(glass) => Coating(glass)
    none => state.controller.lenses_for(recipe)
  }

  Trial { lenses, recipe }
}

pub fn answer_trial(trial: Trial, report: Report) -> Text {
  lenses = trial.outcome() catch obstacle { return replies.obstacle(obstacle) }
  match report {
    :layers => replies.listing(replies.layers(lenses))
    :curve => replies.listing(replies.curve(lenses))
  }
}

// ## Terms for claims

spec fn asked_for(state: State, batch: BatchId?) -> Coating? {
  if batch is some(id) { state.batches.row(id) } else { state.controller.chamber.coating }
}

// The controller once the command has called its one method, or none if that's refused.
spec fn controller_after(state: State, command: Command) -> Controller? {
  var controller = copy state.controller
  match command {
    :operate(control) => {
      controller.operate(control) catch _ { return none }
    }
    :run(name) => {
      recipe = state.recipe(name) catch _ { return none }
      controller.start(name, recipe) catch _ { return none }
    }
    :abort => {
      controller.abort() catch _ { return none }
    }
    :unload => {
      _lenses = controller.unload() catch _ { return none }
    }
    :save_recipe(_, _) | :delete_recipe(_) | :delete_batch(_) => {}
  }

  controller
}
