// What the chamber can evaporate. It has one source for each material.
import ./units { Celsius }

// The stored sources are in this order.
pub table Material | working_temperature: Celsius {
  mgf2             | 1_250
  sio2             | 1_600
  al2o3            | 2_050
  zro2             | 2_500
  tio2             | 1_900
}

pub const material_count = Material.all.size
