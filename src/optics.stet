// How much light a stack of thin films on glass reflects, at normal incidence.
//
// To the light above it, a whole stack acts as one surface with a complex refractive index, called
// its admittance. Bare glass has its own index, and each film turns the admittance of what's
// beneath it into a new one.
import math { pi, tau }
import ./materials { Glass, Material }
import ./units { Nanometers, Percent, Reflectance, Thickness, Wavelength }

pub data Film { material: Material, thickness: Thickness }

// The first film is on the glass.
pub data Stack { glass: Glass, films: List<Film> }

// The least and the most that a stack reflects as a new film grows on it.
pub data Swing { low: Reflectance, high: Reflectance }

// A stack's reflection at one wavelength, for each thickness of a new film on it. What's beneath is
// worked out only once.
pub type Trace { below: Complex, material: Material, pub readonly wavelength: Wavelength }

data Complex { real: F64, imaginary: F64 }

pub fn Stack.reflectance(self, wavelength: Wavelength) -> Reflectance {
  to_reflectance(amplitude(1.0, @admittance(wavelength)))
}

pub fn Stack.swing(self, material: Material, wavelength: Wavelength) -> Swing {
  index = material.index.at(wavelength)
  top = (index - 1.0) / (index + 1.0)
  bottom = amplitude(index, @admittance(wavelength))

  // The waves from the film's two faces go in and out of step as it grows.
  Swing {
    low: to_reflectance((top - bottom) / (1.0 - top * bottom)),
    high: to_reflectance((top + bottom) / (1.0 + top * bottom)),
  }
}

pub fn Stack.trace(self, material: Material, wavelength: Wavelength) -> Trace {
  Trace { below: @admittance(wavelength), material, wavelength }
}

pub fn Trace.at(self, thickness: Thickness) -> Reflectance {
  surface = cover(@below, Film { material: @material, thickness }, @wavelength)
  to_reflectance(amplitude(1.0, surface))
}

// The thicknesses up to `limit` at which the reflection peaks or bottoms out, in order. They're a
// quarter wave apart, and between two of them it moves only one way.
pub fn Trace.turning_points(self, limit: Thickness) -> List<Thickness> {
  index = @material.index.at(@wavelength)
  quarter_wave = F64(@wavelength) / index / 4.0

  // This is the phase of the wave from the film's lower face. It falls by pi in each quarter wave,
  // and the reflection turns whenever it passes a multiple of pi.
  norm = @below.real * @below.real + @below.imaginary * @below.imaginary
  phase = (-2.0 * index * @below.imaginary).atan2(index * index - norm)

  var points = List<Thickness>(), next = quarter_wave * (phase / pi - (phase / pi).floor())
  while next <= F64(limit) {
    points.push(Nanometers.from_float(next, :half_even) else panic("it's under the limit"))
    next += quarter_wave
  }

  points
}

fn Stack.admittance(self, wavelength: Wavelength) -> Complex {
  var below = Complex { real: @glass.index.at(wavelength), imaginary: 0.0 }
  for film in @films { below = cover(below, film, wavelength) }

  below
}

// The admittance of a surface once this film is on it.
fn cover(below: Complex, film: Film, wavelength: Wavelength) -> Complex {
  index = film.material.index.at(wavelength)
  phase = tau * index * F64(film.thickness) / F64(wavelength)
  (sin, cos) = (phase.sin(), phase.cos())
  divide(
    Complex { real: below.real * cos, imaginary: below.imaginary * cos + index * sin },
    Complex { real: cos - below.imaginary * sin / index, imaginary: below.real * sin / index },
  )
}

fn divide(a: Complex, b: Complex) -> Complex {
  norm = b.real * b.real + b.imaginary * b.imaginary
  Complex {
    real: (a.real * b.real + a.imaginary * b.imaginary) / norm,
    imaginary: (a.imaginary * b.real - a.real * b.imaginary) / norm,
  }
}

// The size of the wave that a surface reflects back into a medium with this index.
fn amplitude(index: F64, surface: Complex) -> F64 {
  (index - surface.real).hypot(surface.imaginary) / (index + surface.real).hypot(surface.imaginary)
}

fn to_reflectance(wave: F64) -> Reflectance {
  percent = Percent.from_float(100.0 * wave * wave, :half_even) else panic("the wave is finite")
  Reflectance.of(percent) else panic("a stack reflects no more light than it gets")
}
