// The stored data, and the rules that every change to it has to follow.
import random
import server/saved_state
import server/store
import ./chamber { Chamber, max_jolt }
import ./recipes { Recipe, RecipeName }
import ./refusal { Refusal }

const max_recipes = 1_000

pub type State {
  pub chamber: Chamber = Chamber(),
  pub readonly recipes: store.Table<RecipeName, Recipe> = store.Table(max_rows: max_recipes),
}

pub State is store.Tables

pub const database = saved_state.Database<State>.new()

pub State is saved_state.Stored {
  fn rules(_before: State, _after: State, edit _tx: saved_state.Tx) {}
}

pub fn State.new() -> State { State {} }

// ## Time

pub fn State.advance(edit self, ticks: Int, seed: Int) {
  var rng = random.new(seed)
  for _ in 0..ticks { @chamber.tick(rng.between(-max_jolt, max_jolt)) }
}

// Whether the chamber has done all that it was told to.
pub fn State.is_settled(self) -> Bool { @chamber.is_settled() }

// Whether time would change nothing, so that there's no need to save it.
pub fn State.is_at_rest(self) -> Bool {
  var later = copy @chamber
  later.tick(0)
  later == @chamber
}

// ## Recipes

pub fn State.recipe(self, name: RecipeName) -> Recipe {
  @recipes.get(name) else fail Refusal.missing
}

pub fn State.save_recipe(edit self, name: RecipeName, take recipe: Recipe) {
  if @recipes.size() >= max_recipes and not @recipes.has(name) { fail Refusal.full }
  @recipes.put(name, recipe)
}

pub fn State.delete_recipe(edit self, name: RecipeName) {
  if not @recipes.has(name) { fail Refusal.missing }
  @recipes.remove(name)
}
