// Draws a pair as each kind of vision sees it. Every verdict has a mark or a word as well as a
// color, since the tester may not see the color either.
import extra/term_ui as ui
import extra/tui { Run, Style }
import ./check { Layers, Metric, Score, Vision }
import ./color { Rgb }
import ./labels { short_name }
import ./palette { Pair, Palette, Sample }
import ./preview { Preview }
import ./repair { Repair }
import ./scored_scene { ScoredScene }

pub const good = Style { color: :cyan }
pub const bad = Style { color: :yellow, bold: true }
pub const muted = Style { dim: true }

// Room for two swatches with "✓ 21.00" below each, the arrow between them and the gap after.
const min_tile_width = 17

table sample_rows(sample: Sample) -> [Str; 3] {
  :text    => ["", "Aa 12", ""]
  :markers => ["▄▄▄▄", "████", "▀▀▀▀"]
}

// A pair as it is, and as it's proposed. A flat swatch has only the middle row of its sample.
pub data Comparison { pair: Size, proposed: read Preview?, is_flat: Bool }

// One tile for each vision. If they don't all fit, they're split into pages, the worst first.
pub fn Comparison.show(self, current: Palette, edit page: Size) {
  ui.with_size(height: :fit, (columns, _) => {
    per_page = max(1, (columns + 2) / min_tile_width)
    var order = palette.positions(current.visions.size)
    pages = order.size.ceil_div(per_page)
    (metric, values) = (current.pairs[@pair].target.metric, current.values(@pair))
    if pages > 1 {
      order.sort_by(vision => lowest(metric, current.visions[vision], values).score)
    }

    ui.row(gap: 2, () => {
      for vision in order[page % pages * per_page..].first_items(per_page) {
        @tile(current, current.visions[vision])
      }
    })

    if pages > 1 {
      ui.label("v: more visions ({page % pages + 1} of {pages})", style: muted, align: :right)
      if ui.is_pressed(:char('v')) { page += 1 }
    }
  })
}

fn Comparison.tile(self, current: Palette, vision: Vision) {
  ui.column(width: :fill, () => {
    ui.with_size(
      height: :fit,
      (columns, _) => ui.label(short_name(vision.name, columns), align: :center),
    )
    ui.row(() => {
      @swatch(current, vision, current.values(@pair), none)
      if @proposed is some(offer) {
        ui.column(padding: (0, if @is_flat { 0 } else { 1 }), () => ui.label("→"))
        @swatch(current, vision, offer.own.values, offer.repair)
      }
    })
  })
}

data Lowest { scene: Size, score: Score }

// The scene that scores lowest under this vision, and the first on a tie.
fn lowest(metric: Metric, vision: Vision, values: [Layers]) -> Lowest {
  scores = values.map(layers => metric.score_blend(vision, layers))
  scene = scores.find_min_by(score => score) else panic("a pair is checked at least once")
  Lowest { scene, score: scores[scene] }
}

// `repair` is the one that gives the pair these values, if they aren't its present ones.
fn Comparison.swatch(self, current: Palette, vision: Vision, values: [Layers], repair: Repair?) {
  pair = current.pairs[@pair]
  worst = lowest(pair.target.metric, vision, values)
  (rows, style) = (sample_rows(pair.sample), seen_style(pair, vision, values[worst.scene]))
  verdict = marked("{worst.score}", worst.score >= pair.target.minimum)
  ui.column(width: :fill, () => {
    ui.column(style: style, () => {
      for at, row in rows {
        if at == 1 or not @is_flat { ui.label(row, style: style, align: :center) }
      }
    })

    ui.styled_text([verdict], wraps: false, align: :center)
    if ScoredScene.of(current, @pair, worst.scene, repair) is some(scene) {
      ui.with_size(height: :fit, (columns, _) => {
        ui.label(scene.fitted_after(current, columns), align: :center)
      })
    }
  })
}

// A swatch that fits in a line of text.
pub fn small(pair: Pair, vision: Vision, layers: Layers) -> Run {
  Run {
    text: if pair.sample is :text { " Aa " } else { " ▐▌ " },
    style: seen_style(pair, vision, layers),
  }
}

// It's the same color in front and behind, so that a selected row's reverse video leaves it alone.
pub fn chip(value: Rgb) -> Run {
  Run { text: "  ", style: Style { color: ink(value), background: ink(value) } }
}

pub fn marked(text: Str, is_good: Bool) -> Run {
  if is_good { Run { text: "✓ {text}", style: good } } else { Run { text: "✗ {text}", style: bad } }
}

fn seen_style(pair: Pair, vision: Vision, layers: Layers) -> Style {
  (front, back) = pair.target.metric.blend(layers)
  Style { color: ink(vision.sees(front).rounded()), background: ink(vision.sees(back).rounded()) }
}

fn ink(value: Rgb) -> tui.Color { :rgb(value.red, value.green, value.blue) }
