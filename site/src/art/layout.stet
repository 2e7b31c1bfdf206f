// Where things are in the picture, in its own units.

pub const scene_width = 960.0
pub const scene_height = 600.0
pub const horizon = 262.0
