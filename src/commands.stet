// Carries out a request on the State, and returns the reply. Nothing here waits.
import ./protocol { Command, Query }
import ./replies
import ./state { State }

// If this fails, the caller has to discard its edits.
pub fn run(edit state: State, command: Command) -> Text {
  match command {
    :operate(control) => state.controller.operate(control)
    :run(name) => state.controller.start(name, state.recipe(name))
    :abort => state.controller.abort()
    :unload => {
      id = state.unload()
      return replies.listing(replies.curve(state.coating(id)), " batch={id}")
    }
    :save_recipe(name, recipe) => state.save_recipe(name, recipe)
    :delete_recipe(name) => state.delete_recipe(name)
    :delete_batch(id) => state.delete_batch(id)
  }

  "OK"
}

pub fn answer(state: State, query: Query) -> Text {
  match query {
    :status => "OK {replies.status(state.controller)}"
    :layers(batch) => replies.listing(replies.layers(state.coating(batch)))
    :curve(batch) => replies.listing(replies.curve(state.coating(batch)))
    :batches => replies.listing(state.batches.all().keys().map(id => "{id}"))
    :recipe(name) => replies.listing(replies.recipe(state.recipe(name)))
    :recipes => replies.listing(state.recipes.all().keys().map(name => "{name}"))
  }
}
