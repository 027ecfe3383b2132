import shading { Rgb, saturate, sqrt, srgb }

pub const paper = srgb(0xfaf4e0)
pub const clay = srgb(0xb0714a)
pub const umber = srgb(0x40200f)
pub const green = srgb(0x4d8a70)
pub const deep_green = srgb(0x1f4a3c)
pub const gold = srgb(0xffb81f)
pub const rose = srgb(0xb8503f)
pub const ink_code: u32 = 0x0f2420
pub const ink = srgb(ink_code)
pub const wet_ink = srgb(0xe2501c)

// Mixes two colors as the eye sees them. Mixed as light, fine lines would look washed out.
pub fn tint(ground: Rgb, color: Rgb, amount: F32) -> Rgb {
  mixed = ground.map(sqrt).mix(color.map(sqrt), saturate(amount))
  mixed * mixed
}
