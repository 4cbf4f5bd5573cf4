// Where the opening's bushes grow. These are written out apart from `World.opening`, so that the
// tests notice if one is moved.
import shading { vec2 }

pub const rose_bush = vec2(172, 24)
pub const amber_bush = vec2(175, 60)
pub const azure_bush = vec2(156, 108)
pub const lime_bush = vec2(18, 84)
pub const second_lime_bush = vec2(104, 14)
pub const violet_bush = vec2(24, 22)
