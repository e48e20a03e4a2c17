// The stored data, and the rules that every change to it has to follow.
import random
import server/saved_state
import server/store
import ./chamber { max_jolt }
import ./coating { Coating }
import ./controller { Controller }
import ./recipes { Recipe, RecipeName }
import ./refusal { Refusal }

const max_recipes = 1_000
const max_batches = 10_000

// Batches are numbered from 1 as they're unloaded, and a number is never used again.
pub type BatchId = distinct Int

pub type State {
  pub controller: Controller = Controller(),
  pub readonly recipes: store.Table<RecipeName, Recipe> = store.Table(max_rows: max_recipes),
  pub readonly batches: store.Table<BatchId, Coating> = store.Table(max_rows: max_batches),
  pub readonly last_batch: BatchId = 0,
}

pub State is store.Tables

pub const database = saved_state.Database<State>.new()

pub State is saved_state.Stored {
  // This runs after every change, and nothing is saved if a rule is broken. It's also proved
  // that no change breaks one.
  fn rules(before: State, after: State, edit tx: saved_state.Tx) {
    is_on_record = keeps_coating(before, after)
    kept_on_record =
      tx.keeps_rule("what has been deposited stays on record, in order", is_on_record)
    proved require kept_on_record

    batches_are_fixed = after.batches.all_changes(
      before.batches,
      (_, was, now) => was is none or now is none or was == now,
    )
    kept_batches_are_fixed = tx.keeps_rule("a finished batch is never edited", batches_are_fixed)
    proved require kept_batches_are_fixed

    numbers_are_new = after.last_batch >= before.last_batch
      and after.batches.all_changes(
        before.batches,
        (id, was, now) => was is not none
          or now is none
          or before.last_batch < id <= after.last_batch,
      )
    kept_numbers_are_new = tx.keeps_rule("a batch's number is never used again", numbers_are_new)
    proved require kept_numbers_are_new
  }
}

fn keeps_coating(before: State, after: State) -> Bool {
  earlier = before.controller.chamber.coating else return true
  if after.controller.chamber.coating is some(later) { return later.builds_on(earlier) }
  after.last_batch > before.last_batch and after.batches.get(after.last_batch) == earlier
}

pub fn State.new() -> State { State {} }

// ## Time

pub fn State.advance(edit self, ticks: Int, seed: Int) {
  claim if succeeds and ticks >= 0 { Controller.tick.calls.size == ticks }
  claim identical(@batches, old @batches) and identical(@recipes, old @recipes)

  var rng = random.new(seed)
  for _ in 0..ticks { @controller.tick(rng.between(-max_jolt, max_jolt)) }
}

// Whether time would change nothing, so that there's no need to save it.
pub fn State.is_at_rest(self) -> Bool {
  // The clock never stops with work left to do, so a client that waits isn't left waiting.
  claim if result { @controller.is_settled() }

  var later = copy @controller
  later.tick(0)
  later == @controller
}

// ## Recipes

pub fn State.recipe(self, name: RecipeName) -> Recipe {
  @recipes.get(name) else fail Refusal.missing
}

pub fn State.save_recipe(edit self, name: RecipeName, take recipe: Recipe) {
  if @recipes.size() >= max_recipes and not @recipes.has(name) { fail Refusal.full }
  @recipes.put(name, recipe)
}

pub fn State.delete_recipe(edit self, name: RecipeName) {
  if not @recipes.has(name) { fail Refusal.missing }
  @recipes.remove(name)
}

// ## Finished batches

pub fn State.unload(edit self) -> BatchId {
  coating = @controller.unload()
  if @batches.size() >= max_batches { fail Refusal.full }
  @last_batch += 1
  @batches.insert(@last_batch, coating)
  @last_batch
}

// Returns a finished batch's coating, or with no ID, the one that's in the chamber.
pub fn State.coating(self, batch: BatchId?) -> Coating {
  id = batch else return @controller.chamber.loaded()
  @batches.get(id) else fail Refusal.missing
}

pub fn State.delete_batch(edit self, id: BatchId) {
  if not @batches.has(id) { fail Refusal.missing }
  @batches.remove(id)
}
