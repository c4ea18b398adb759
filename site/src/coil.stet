// Lays words along an Archimedean spiral that winds clockwise from the middle of the sheet.
// Distances are in letters until they're scaled to fit.
import math { pi, tau }

pub const sheet_radius = 500.0
pub const band_width = 2.4

const inner_radius = 4.6
const turn_spacing = 4.2
const word_padding = 1.3
const word_gap = 0.2
const full_font_size = 1.8

// The first words then pass over the top, where they're the right way up.
const start_angle = -0.92 * pi

pub data Point { x: F64, y: F64 }

// The stretch of the spiral that one word takes up.
pub data Span { from: F64, to: F64 }

pub data Coil { spans: List<Span>, scale: F64 }

pub fn wind(lengths: [Int]) -> Coil {
  var spans = List<Span>(), along = 0.0
  for length in lengths {
    to = along + F64(length) + word_padding
    spans.push(Span { from: along, to })
    along = to + word_gap
  }

  Coil { spans, scale: sheet_radius / (radius_at(along) + 0.75 * turn_spacing) }
}

// The strip that's been wound so far covers as much area as the ring that it fills.
fn radius_at(along: F64) -> F64 {
  (inner_radius * inner_radius + along * turn_spacing / pi).sqrt()
}

pub fn Coil.point(self, along: F64, outward: F64 = 0.0) -> Point {
  angle = start_angle + tau * (radius_at(along) - inner_radius) / turn_spacing
  reach = (radius_at(along) + outward) * @scale
  Point { x: reach * angle.cos(), y: reach * angle.sin() }
}

// An SVG path along a span. It's made of arcs, since letters would wobble on straight lines.
pub fn Coil.path(self, span: Span) -> Text {
  first = @point(span.from)
  var path = "M {first.x.to_fixed(1)} {first.y.to_fixed(1)}"
  step = (span.to - span.from) / 3.0
  for arc in 1..=3 {
    along = span.from + step * F64(arc)
    radius = (radius_at(along - step / 2.0) * @scale).to_fixed(1)
    end = @point(along)
    path.add(" A {radius} {radius} 0 0 1 {end.x.to_fixed(1)} {end.y.to_fixed(1)}")
  }

  path
}

// A word's digit sits just outside its middle.
pub fn Coil.digit_point(self, span: Span) -> Point {
  @point((span.from + span.to) / 2.0, outward: 1.9)
}

// A browser leaves out the letters that run off a path, so a wide word is set smaller.
pub fn Coil.font_size(self, span: Span, text: Str) -> F64 {
  min(full_font_size, (span.to - span.from) / text.bytes.sum(widest)) * @scale
}

// In ems, and on the generous side, since the font depends on the device.
table widest(letter: u8) -> F64 {
  'M' or 'W'              => 1.0
  'm' or 'w' or 'A'..='Z' => 0.85
  'f' or 'i' or 'j' or 'l' or 'r' or 's' or 't' => 0.42
  'a'..='z' or '?' or '_' => 0.6
  else                    => 0.34
}
