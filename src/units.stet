// The quantities that several modules share. They're exact, so that rules about them can be proved.

pub type Wavelength = Int where 380 <= it <= 780  // Visible light, in nanometers.
pub type Celsius = Int where 20 <= it <= 2_500

pub type Percent = Decimal(4)
pub type Reflectance = Percent where 0 <= it <= 100

pub type Nanometers = Decimal(3)
pub const max_thickness: Nanometers = 5_000  // Of one layer.
pub type Thickness = Nanometers where 0 <= it <= max_thickness
