import ./recipes { Step }

// Lenses are under vacuum, and a layer that only the engineer ends has just begun.
fn depositing(material: Material) -> Chamber {
  var chamber = Chamber.new()
  chamber.load(:crown)
  chamber.set_valve(:pumping)
  while not chamber.is_settled() { chamber.tick(0) }
  chamber.heat(material)
  while not chamber.is_settled() { chamber.tick(0) }
  chamber.begin_layer(:by_signal(Step { material, wavelength: 550, cutoff: :hand }))
  chamber
}

fn thickness(chamber: Chamber) -> Nanometers {
  chamber.coating?.unfinished?.thickness else panic("a layer is unfinished")
}

// Returns how much a layer grows in a second, once the same jolt has pushed the rate for a while.
fn rate_after(material: Material, jolt: Jolt) -> Nanometers {
  var chamber = depositing(material)
  for _ in 0..100 { chamber.tick(jolt) }
  before = thickness(chamber)
  for _ in 0..10 { chamber.tick(jolt) }
  thickness(chamber) - before
}

test "however far the rate is pushed, it stays within a quarter of the material's usual one" {
  rates: List<(Material, Nanometers, Nanometers, Nanometers)> = [
    (:mgf2, 0.6, 0.8, 1),
    (:sio2, 0.45, 0.6, 0.75),
    (:al2o3, 0.23, 0.3, 0.37),
    (:zro2, 0.23, 0.3, 0.37),
    (:tio2, 0.19, 0.25, 0.31),
  ]

  (material, slowest, usual, fastest) = each(rates)
  expect rate_after(material, -max_jolt) == slowest
  expect rate_after(material, 0) == usual
  expect rate_after(material, max_jolt) == fastest
}

test "a rate that has been pushed comes back to the usual one" {
  var chamber = depositing(:mgf2)
  jolt = each(-max_jolt, max_jolt)
  for _ in 0..100 { chamber.tick(jolt) }
  expect chamber.gain() != 0.08

  for _ in 0..600 { chamber.tick(0) }
  expect chamber.gain() == 0.08
}
