// The plot's color ramps, which are mixed in linear light.
import shading { Rgb, srgb }

// From the lightest trial to the densest. It has no red, which is kept for the pick.
const density_stops = [
  srgb(0xe8b923),
  srgb(0x5cb85c),
  srgb(0x1f9aa3),
  srgb(0x3561b5),
  srgb(0x3d2673),
]

// From the valley floor to the summit.
const ground_stops = [srgb(0x5f8f5a), srgb(0xb5b873), srgb(0xd9b98a), srgb(0xa8825f)]

fn css(color: Rgb) -> Text {
  // A packed pixel has red in its low byte.
  [red, green, blue, _] = color.opaque().to_packed().le_bytes()
  "#{red.hex(2)}{green.hex(2)}{blue.hex(2)}"
}

// Returns the color that's `along` of the way from the first stop to the last.
fn ramp(stops: [Rgb], along: F32) -> Text {
  position = along * F32(stops.size - 1)
  at = F64(position).floor().to_int_clamped(0, stops.size - 2)
  css(stops[at].mix(stops[at + 1], position - F32(at)))
}

// The color of the trial at position `at` of `count`.
pub fn trial(at: Int, count: Int) -> Text {
  ramp(density_stops, if count == 1 { 0.5 } else { F32(at) / F32(count - 1) })
}

pub fn ground(height: F32) -> Text { ramp(ground_stops, height) }

expect [trial(0, 9), trial(8, 9), trial(0, 1)] == ["#e8b923", "#3d2673", "#1f9aa3"]
expect [ground(0), ground(1)] == ["#5f8f5a", "#a8825f"]
expect ramp([shading.black, shading.white], 0.5) == "#bcbcbc"
