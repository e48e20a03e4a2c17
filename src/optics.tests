type Films = List<Film> where it.size <= 100

fn film(material: Material, thickness: Thickness) -> Film { Film { material, thickness } }

// A second way to the answer, by Airy's sum of the reflections between each film's two faces.
fn airy_percent(stack: Stack, wavelength: Wavelength) -> F64 {
  var below = stack.glass.index.at(wavelength), real = 0.0, imaginary = 0.0
  for at in 0..=stack.films.size {
    layer = stack.films.get(at)
    above = if layer is some(next) { next.material.index.at(wavelength) } else { 1.0 }

    // Across the face, the wave r becomes (f + r) / (1 + f r).
    face = (above - below) / (above + below)
    size = (face + real).hypot(imaginary) / (1.0 + face * real).hypot(face * imaginary)
    var angle = imaginary.atan2(face + real) - (face * imaginary).atan2(1.0 + face * real)
    if layer is some(next) {
      angle -= 2.0 * tau * above * F64(next.thickness) / F64(wavelength)
    }

    real = size * angle.cos()
    imaginary = size * angle.sin()
    below = above
  }

  100.0 * (real * real + imaginary * imaginary)
}

test "bare glass and a quarter wave reflect what the textbook formulas say" {
  // At 550 nm, crown glass has an index of 1.51848, and magnesium fluoride 1.37893.
  expect Stack { glass: :crown, films: [] }.reflectance(550) == 4.2383
  expect Stack { glass: :crown, films: [film(:mgf2, 99.715)] }.reflectance(550) == 1.2539
  expect Stack { glass: :crown, films: [film(:mgf2, 199.431)] }.reflectance(550) == 4.2383
}

test "any stack reflects what Airy's sum says" (glass: Glass, films: Films, light: Wavelength) {
  stack = Stack { glass, films }
  expect (F64(stack.reflectance(light)) - airy_percent(stack, light)).abs() < 0.00006
}

test "a mirror of 100 quarter waves reflects everything" {
  films =
    List.filled_by(100, at => if at % 2 == 0 { film(:mgf2, 68.41) } else { film(:tio2, 37.82) })
  mirror = Stack { glass: :crown, films }
  expect mirror.reflectance(380) == 100
  expect mirror.swing(each(Material.all), 380) == Swing { low: 100, high: 100 }
}

test "a growing film's reflection spans its swing" (
  glass: Glass,
  films: Films,
  material: Material,
  light: Wavelength,
) {
  swing = Stack { glass, films }.swing(material, light)

  // 300 nm is more than half a wave of any material, after which the reflection repeats.
  seen = List.filled_by(3_000, tenths => {
    top = film(material, Nanometers.units(100 * tenths))
    Stack { glass, films: films + [top] }.reflectance(light)
  })

  expect seen.min() is some(low) and swing.low <= low <= swing.low + 0.002
  expect seen.max() is some(high) and swing.high - 0.002 <= high <= swing.high
}

test "a trace gives exactly what the whole stack reflects" (
  glass: Glass,
  films: Films,
  top: Film,
  light: Wavelength,
) {
  expect Stack { glass, films }.trace(top.material, light).at(top.thickness)
    == Stack { glass, films: films + [top] }.reflectance(light)
}

test "a trace goes from one end of its swing to the other between its turning points" (
  glass: Glass,
  films: Films,
  material: Material,
  light: Wavelength,
) {
  stack = Stack { glass, films }
  (trace, swing) = (stack.trace(material, light), stack.swing(material, light))
  points = trace.turning_points(500)
  expect points.size >= 3

  var from: Thickness = 0
  for at, to in points {
    seen = List.filled_by(101, part => {
      trace.at(from + Nanometers.units((to - from).units * part / 100))
    })

    expect seen.is_sorted() or seen.reversed().is_sorted()
    if at > 0 {
      expect (min(seen[0], seen[100]) - swing.low).abs() <= 0.0001
      expect (max(seen[0], seen[100]) - swing.high).abs() <= 0.0001
    }

    from = to
  }
}
