// What the chamber can evaporate, and what it can coat. Nothing here absorbs light.
import ./units { Celsius, Nanometers, Wavelength }

// How much a layer usually grows in a second.
pub type Rate = Nanometers where 0.1 <= it <= 0.8

// What a layer gains in one tick.
pub type Gain = Nanometers where 0.001 <= it <= 0.1

// The coefficients of Cauchy's equation for a refractive index, with b in square micrometers.
pub data Cauchy { a: F64, b: F64 }

pub fn Cauchy.at(self, wavelength: Wavelength) -> F64 {
  micrometers = F64(wavelength) / 1_000.0
  @a + @b / (micrometers * micrometers)
}

// The chamber has one source for each material, and stores them in this order.
pub table Material | working_temperature: Celsius | rate: Rate | index: Cauchy {
  mgf2             | 1_250                        | 0.8        | Cauchy { a: 1.370, b: 0.0027 }
  sio2             | 1_600                        | 0.6        | Cauchy { a: 1.448, b: 0.0035 }
  al2o3            | 2_050                        | 0.3        | Cauchy { a: 1.612, b: 0.0055 }
  zro2             | 2_500                        | 0.3        | Cauchy { a: 2.000, b: 0.0160 }
  tio2             | 1_900                        | 0.25       | Cauchy { a: 2.200, b: 0.0450 }
}

pub fn Material.usual_gain(self) -> Gain {
  claim 10 * result == @rate

  Nanometers.units(@rate.units / 10)
}

pub fn Material.fastest_gain(self) -> Gain {
  claim @may_gain(result) and not @may_gain(result + 0.001)

  Nanometers.units(@rate.units * 5 / 4 / 10)
}

pub const material_count = Material.all.size

pub table Glass | index: Cauchy {
  silica        | Cauchy { a: 1.448, b: 0.0035 }
  crown         | Cauchy { a: 1.5046, b: 0.0042 }
  flint         | Cauchy { a: 1.689, b: 0.0134 }
}

// ## Terms for claims

// Whether growing this much in a tenth of a second is within a quarter of the usual rate.
pub spec fn Material.may_gain(self, gain: Nanometers) -> Bool {
  3 * @rate <= 4 * (10 * gain) <= 5 * @rate
}
