// The scales that the tests draw charts in. They use none of the library's own arithmetic.

import math { tau }
import /src/color { Color, rgb }

pub type ColorMap =
  // These run straight from each of a list of colors to the next.
  | rainbow
  | wheel
  | blue_to_red
  | red_to_blue
  | hot
  | heat
  | grays
  | blues
  | rd_bu
  | rd_yl_gn
  | spectral
  | viridis
  // These have a formula for each channel. The first three are nearly `rainbow`, `wheel` and
  // `blue_to_red`, but they round some halves the other way.
  | jet
  | hue_circle
  | blue_white_red
  | round_wheel
  | six_bands

// One of each kind: with corners, cyclic, from black to white, diverging, gray and stepped.
pub const each_kind: List<ColorMap> = [:jet, :hue_circle, :hot, :blue_white_red, :grays, :six_bands]

// Returns the color for a share from 0 to 1. `hue_circle` and `round_wheel` go around again past 1.
pub fn ColorMap.color(self, share: F64) -> Color {
  match self {
    :jet => from_shares(peak(share, 0.75), peak(share, 0.5), peak(share, 0.25))
    :hue_circle => {
      hue = 6.0 * (share - share.floor())
      from_shares((hue - 3.0).abs() - 1.0, 2.0 - (hue - 2.0).abs(), 2.0 - (hue - 4.0).abs())
    }
    :blue_white_red => from_shares(2.0 * share, 1.0 - (2.0 * share - 1.0).abs(), 2.0 - 2.0 * share)
    :round_wheel => rgb(wave(share), wave(share + 1.0 / 3.0), wave(share + 2.0 / 3.0))
    :six_bands => ColorMap.jet.stepped(share, 6)
    else => through(@knots(), share)
  }
}

// Returns the color at the middle of the band that a share is in, if the scale has bands.
pub fn ColorMap.stepped(self, share: F64, bands: Int?) -> Color {
  count = F64(bands else return @color(share))
  @color((min((count * share).floor(), count - 1.0) + 0.5) / count)
}

// Returns how many equal parts the scale has, if each of its corners is to be between two.
pub fn ColorMap.legs(self) -> Int { @knots().size - 1 }

// Marks a place where the scale runs straight on.
const onward = -1

// Returns the evenly spaced colors that the scale runs through.
fn ColorMap.knots(self) -> List<Int> {
  match self {
    :rainbow => [0x000080, 0x0000ff, onward, 0x00ffff, onward, 0xffff00, onward, 0xff0000, 0x800000]
    :wheel => [0xff0000, 0xffff00, 0x00ff00, 0x00ffff, 0x0000ff, 0xff00ff, 0xff0000]
    :blue_to_red => [0x0000ff, 0xffffff, 0xff0000]
    :red_to_blue => [0x67001f, 0xe68264, 0xf7f7f7, 0x69aad2, 0x053061]
    :hot => [0x000000, 0xff0000, 0xffff00, 0xffffff]
    :heat => [0x000000, onward, onward, 0xff0000, onward, onward, 0xffff00, onward, 0xffffff]
    :grays => [0x000000, 0xffffff]
    :blues => [0xffffff, 0x08306b]
    :rd_bu => [
      0x67001f, 0xb2182b, 0xd6604d, 0xf4a582, 0xfddbc7, 0xf7f7f7, 0xd1e5f0, 0x92c5de, 0x4393c3,
      0x2166ac, 0x053061,
    ]
    :rd_yl_gn => [
      0xa50026, 0xd73027, 0xf46d43, 0xfdae61, 0xfee08b, 0xffffbf, 0xd9ef8b, 0xa6d96a, 0x66bd63,
      0x1a9850, 0x006837,
    ]
    :spectral => [
      0x000000, 0x770088, 0x880099, 0x0000aa, 0x0000dd, 0x0077dd, 0x0099dd, 0x00aaaa, 0x00aa88,
      0x009900, 0x00bb00, 0x00dd00, 0x00ff00, 0xbbff00, 0xeeee00, 0xffcc00, 0xff9900, 0xff0000,
      0xdd0000, 0xcc0000, 0xcccccc,
    ]
    :viridis => [
      0x440154, 0x482878, 0x3e4989, 0x31688e, 0x26828e, 0x1f9e89, 0x35b779, 0x6ece58, 0xb5de2b,
      0xfde725,
    ]
    :jet | :hue_circle | :blue_white_red | :round_wheel | :six_bands => panic("it has a formula")
  }
}

fn through(knots: [Int], share: F64) -> Color {
  along = share * F64(knots.size - 1)
  var before = along.to_int_clamped(0, knots.size - 2), after = before + 1
  while knots[before] == onward { before -= 1 }
  while knots[after] == onward { after += 1 }
  part = (along - F64(before)) / F64(after - before)
  (from, to) = (knots[before], knots[after])
  rgb(mix(from >> 16, to >> 16, part), mix(from >> 8, to >> 8, part), mix(from, to, part))
}

// Mixes the lowest bytes of two numbers.
fn mix(from: Int, to: Int, part: F64) -> u8 {
  to_byte(F64(from & 255) + F64((to & 255) - (from & 255)) * part)
}

fn peak(share: F64, middle: F64) -> F64 { 1.5 - 4.0 * (share - middle).abs() }

fn wave(turns: F64) -> u8 {
  u8((128.0 + 100.0 * (tau * turns).cos()).to_int_clamped(0, 255))
}

fn from_shares(red: F64, green: F64, blue: F64) -> Color {
  rgb(to_byte(255.0 * red), to_byte(255.0 * green), to_byte(255.0 * blue))
}

pub fn to_byte(level: F64) -> u8 { u8(level.round().to_int_clamped(0, 255)) }

pub fn gray(level: u8) -> Color { rgb(level, level, level) }
