import shading { srgb }

pub const paper = srgb(0xf6eed8)
pub const clay = srgb(0x8a6446)
