// Carries out a request on the State, and returns the reply. Nothing here waits.
import ./protocol { Command, Query }
import ./replies
import ./state { State }

// If this fails, the caller has to discard its edits.
pub fn run(edit state: State, command: Command) -> Text {
  match command {
    :set_valve(valve) => state.chamber.set_valve(valve)
    :heat(material) => state.chamber.heat(material)
    :cool(material) => state.chamber.cool(material)
    :load(glass) => state.chamber.load(glass)
    :unload => {
      id = state.unload()
      return replies.listing(replies.curve(state.coating(id)), " batch={id}")
    }
    :open(step) => state.chamber.begin_layer(step)
    :close => state.chamber.close_shutter()
    :resume => state.chamber.resume_layer()
    :end => state.chamber.end_layer()
    :save_recipe(name, recipe) => state.save_recipe(name, recipe)
    :delete_recipe(name) => state.delete_recipe(name)
    :delete_batch(id) => state.delete_batch(id)
  }

  "OK"
}

pub fn answer(state: State, query: Query) -> Text {
  match query {
    :status => "OK {replies.status(state.chamber)}"
    :layers(batch) => replies.listing(replies.layers(state.coating(batch)))
    :curve(batch) => replies.listing(replies.curve(state.coating(batch)))
    :batches => replies.listing(state.batches.all().keys().map(id => "{id}"))
    :recipe(name) => replies.listing(replies.recipe(state.recipe(name)))
    :recipes => replies.listing(state.recipes.all().keys().map(name => "{name}"))
  }
}
