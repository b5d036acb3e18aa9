// What each ink looks like: as dry powder under the lamp, and melted into white paper.
import shading { Rgb, srgb }
import ../rules/powder { Ink }

pub table name(ink: Ink) -> Str {
  :yellow => "Yellow"
  :orange => "Orange"
  :pink   => "Pink"
  :green  => "Green"
  :blue   => "Blue"
  :soot   => "Soot"
}

// These are in the order of Ink's cases.
pub const dry: [Rgb; 6] = [
  srgb(0xffd83d), srgb(0xff7a33), srgb(0xff6aa8), srgb(0x35d9a0), srgb(0x6fb4ff), srgb(0xb4aec2),
]

pub const melted: [Rgb; 6] = [
  srgb(0xffd521), srgb(0xff6f2e), srgb(0xff58a0), srgb(0x12b093), srgb(0x2a7fdc), srgb(0x1e1b30),
]
