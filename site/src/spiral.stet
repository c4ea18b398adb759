// The poem as a spiral. It's styled by attributes alone, so that it can be saved as a file.
import ./coil { Coil, band_width, sheet_radius }
import ./digits { max_words }
import ./poem { Poem }
import ./verse

// Some empty places trail after the last word, so that even a short poem makes a spiral.
const fewest_places = 22
const trailing_places = 4

pub view Spiral(poem: Poem) {
  live places = (poem.slots.size + trailing_places).clamp(fewest_places, max_words)
  live wound = coil.wind(List.filled_by(@places, at => Int(poem.source.letters(at))))

  <svg
    id="spiral"
    viewBox="{-sheet_radius} {-sheet_radius} {2.0 * sheet_radius} {2.0 * sheet_radius}"
    role="img"
    aria-label="The poem, wound into a spiral"
    font-family="Palatino, 'Palatino Linotype', Georgia, 'Liberation Serif', serif"
    text-anchor="middle"
  >
    <text dy="0.24em" font-size={4.6 * @wound.scale} fill="#b5482f">
      if poem.source is :pi { "π" } else { "✷" }
    </text>
    for at in 0..@places { <Segment poem={poem} wound={@wound} at={at}/> }
  </svg>
}

view Segment(poem: Poem, wound: Coil, at: Int) {
  span = wound.spans.get(at) else return
  word = poem.word_at(at)
  spot = wound.digit_point(span)

  <path
    id="arc-{at}"
    d={wound.path(span)}
    fill="none"
    stroke={word?.part().paint else "#f0e8d5"}
    stroke-width={band_width * wound.scale}
  />
  <text
    class="spiral-digit"
    x={spot.x}
    y={spot.y}
    dy="0.33em"
    font-size={1.05 * wound.scale}
    fill={if word is none { "#b3a385" } else { "#8a4a32" }}
  >
    "{poem.source.digit(at)}"
  </text>

  // A gap is left blank, unless it has a mark to show other than the page's own full stop.
  if word is not none or poem.mark(at) is not none | some(:full_stop) {
    text = verse.written(poem, at)
    <text dy="0.27em" font-size={wound.font_size(span, text)} fill="#2b2118">
      <textPath href="#arc-{at}" startOffset="50%">{text}</textPath>
    </text>
  }
}
