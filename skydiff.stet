// Subtracts a reference star field from a new exposure, and lists what has changed.

import ./src/image

pub type Image = image.Image
