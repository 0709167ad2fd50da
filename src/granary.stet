// The grain that the kingdom carries.

pub const capacity = 400

pub type Stock = Int where 0 <= it <= capacity  // Bushels aboard.
