// What the chamber can evaporate. It has one source for each material.

pub type Material = mgf2 | sio2 | al2o3 | zro2 | tio2
