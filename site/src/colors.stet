import shading { Rgb, saturate, sqrt, srgb }

pub const paper = srgb(0xf6eed8)
pub const clay = srgb(0x8a6446)
pub const ink = srgb(0x0f2420)
pub const wet_ink = srgb(0xe2501c)

// Mixes two colors as the eye sees them. Mixed as light, fine lines would look washed out.
pub fn tint(ground: Rgb, color: Rgb, amount: F32) -> Rgb {
  mixed = ground.map(sqrt).mix(color.map(sqrt), saturate(amount))
  mixed * mixed
}
