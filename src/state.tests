// These tests break each rule in `State.rules` on purpose, which the commands never do.
import ./recipes { Step }

// Each thickness is in tenths of a nanometer, and the last layer is left unfinished.
fn coating_of(thicknesses: [Int]) -> Coating {
  var coating = Coating(:crown)
  for tenths in thicknesses {
    if coating.unfinished is not none { coating.end_layer() }
    coating.begin_layer(:by_signal(Step { material: :mgf2, wavelength: 550, cutoff: :hand }))
    for _ in 0..tenths { coating.grow(0.1) }
  }

  coating
}

// Starts from one finished batch of crown glass, and flint in the chamber.
fn is_allowed(make_edit: fn(edit State) fails Refusal) -> Bool {
  var before = State.new()
  before.controller.operate(:load(:crown))
  _ = before.unload()
  before.controller.operate(:load(:flint))

  var after = copy before, tx = saved_state.fake_tx("", Moment.epoch())
  make_edit(edit after)
  saved_state.run_rules(before, after, edit tx)
  tx.broken_rule is none
}

test "a coating builds on another only if nothing was moved, thinned or lost" {
  earlier = coating_of([1, 2, 3])
  for fair in [[1, 2, 3][..], [1, 2, 4], [1, 2, 3, 0], [1, 2, 5, 1]] {
    expect coating_of(fair).builds_on(earlier)
  }

  for bad in [[1, 2][..], [2, 1, 3], [1, 3, 3], [1, 2, 2], [1, 2, 0, 3], [9, 1, 2, 3]] {
    expect not coating_of(bad).builds_on(earlier)
  }
}

test "lenses can't leave the chamber without a record" {
  expect is_allowed(state => { _ = state.unload() })
  expect not is_allowed(state => { _ = state.controller.unload() })
  expect not is_allowed(state => {
    _ = state.controller.unload()
    state.controller.operate(:load(:silica))
  })
}

test "a finished batch can be deleted, but not edited" {
  expect is_allowed(state => state.delete_batch(1))
  expect not is_allowed(state => state.batches.put(1, Coating(:silica)))
}

test "a batch's number can't be used again, or ahead of its turn" {
  expect not is_allowed(state => { state.last_batch = 0 })
  expect not is_allowed(state => state.batches.put(each(0, 2), Coating(:silica)))
}
