// The labels that make the bargaining readable: a price tag over each caterpillar, and a question
// mark over each guard who is thinking of leaving.
import graphics { Fragment }
import shading { Quad, Rgba, Vec2, clamp, rgb, round, transparent, vec2, white }
import ../life/ants { Ant }
import ../life/caterpillars { Caterpillar }
import ../life/tick
import ../life/trends { Trend }
import ../life/vine
import ../rules/market { Market }
import ./air { Air }
import ./figure { Figure }
import ./shapes { coat, limb, local }
import ./syrup

// The top row has a drop for each that a guard is paid. The bottom row has a dot for each guard,
// and a ring for each that's still wanted. A dot is orange if she's steady, blue if she's on
// notice, and white if she's walking away. `trend` is positive just after the rate has risen,
// and negative just after it has fallen.
pub data PriceTag {
  at: Vec2,
  rate: F32,
  steady: F32,
  on_notice: F32,
  walking_away: F32,
  places: F32,
  trend: F32,
}

const reach = vec2(8, 2.4)
const drop_spacing: F32 = 1.35
const dot_spacing: F32 = 1.05
const most_full_size_dots: F32 = 9
const arrow_ticks = 2 * tick.per_second
const slate = rgb(0.008, 0.022, 0.026)

// A tag goes below a leaf that hangs down, or it would hide the ants that come by the stalk.
pub fn place_on(leaf: vine.Leaf) -> Vec2 {
  leaf.center + vec2(0, if leaf.facing.y > 0.3 { 9.2 } else { -9.2 })
}

pub fn PriceTag.of(caterpillar: Caterpillar, market: Market, trend: Trend) -> PriceTag {
  leaf = caterpillar.leaf
  steady = market.guards_who_are(leaf, :steady)
  on_notice = market.guards_who_are(leaf, :on_notice)
  walking_away = market.guards_who_are(leaf, :tempted) + market.guards_who_are(leaf, :departing)
  wanted = caterpillar.guards_wanted(market)
  PriceTag {
    at: place_on(vine.leaves[leaf]),
    rate: F32(market.purses[leaf].rate),
    steady: F32(steady),
    on_notice: F32(on_notice),
    walking_away: F32(walking_away),
    places: F32(max(wanted, steady + walking_away) + on_notice),
    trend: if trend.ticks_since_change < arrow_ticks { F32(trend.direction) } else { 0 },
  }
}

// A crowd of dots is drawn smaller, so that the tag stays within its reach.
fn PriceTag.dot_scale(self) -> F32 { most_full_size_dots / max(@places, most_full_size_dots) }

fn PriceTag.half_width(self) -> F32 {
  max(@rate * drop_spacing, max(@places, 1) * dot_spacing * @dot_scale()) / 2 + 0.6
}

pub PriceTag is Figure {
  fn quad(self, air: Air) -> Quad { air.breeze.quad(@at, vec2(1, 0), reach) }

  fn color_at(self, pixel: Fragment, air: Air) -> Rgba? {
    at = local(pixel, reach)
    half_width = @half_width()
    plate = (at.abs() - vec2(half_width - 1, 0.85)).max(Vec2.zero()).length() - 1
    var paint = coat(transparent, slate, air.cover(plate) * 0.95)

    (_, on_drop) = in_row(at + vec2(0, 0.45), @rate, drop_spacing)
    drop = limb(on_drop, vec2(0, -0.85), Vec2.zero(), 0, 0.52)
    if @rate > 0 { paint = coat(paint, syrup.gold, air.cover(drop)) }

    (place, on_dot) = in_row(at - vec2(0, 0.95), @places, dot_spacing * @dot_scale())
    dot = on_dot.length() - 0.38 * @dot_scale()
    paint = if place < @steady {
      coat(paint, rgb(1, 0.24, 0.08), air.cover(dot))
    } else if place < @steady + @on_notice {
      coat(paint, rgb(0.06, 0.45, 1), air.cover(dot))
    } else if place < @steady + @on_notice + @walking_away {
      coat(paint, white, air.cover(dot))
    } else if place < @places {
      coat(paint, rgb(0.5, 0.55, 0.55), air.cover((dot + 0.07).abs() - 0.07))
    } else {
      paint
    }

    if @trend == 0 { paint } else { @coat_arrow(paint, at - vec2(half_width + 1.2, 0), air) }
  }
}

fn PriceTag.coat_arrow(self, under: Rgba, at: Vec2, air: Air) -> Rgba {
  across = vec2(at.x.abs(), at.y * @trend)
  arrow = limb(across, vec2(0, -0.4), vec2(0.55, 0.3), 0.22, 0.22)
  color = if @trend > 0 { rgb(1, 0.5, 0.1) } else { rgb(0.45, 1, 0.75) }
  coat(coat(under, slate, air.cover(arrow - 0.22) * 0.95), color, air.cover(arrow))
}

// Finds the nearest item of a centered row, and returns its number and the offset from it.
fn in_row(at: Vec2, count: F32, spacing: F32) -> (F32, Vec2) {
  middle = (count - 1) / 2
  number = clamp(round(at.x / spacing + middle), 0, max(count - 1, 0))
  (number, at - vec2((number - middle) * spacing, 0))
}

pub data Query { at: Vec2 }

pub fn Query.over(ant: Ant) -> Query { Query { at: ant.seen_at() + vec2(1.2, -2.4) } }

pub Query is Figure {
  fn quad(self, air: Air) -> Quad { Quad.square(air.breeze.sway(@at), 1.7) }

  fn color_at(self, pixel: Fragment, air: Air) -> Rgba? {
    at = local(pixel, vec2(1.7, 1.7))
    bubble = min(at.length() - 1.15, limb(at, Vec2.zero(), vec2(-0.9, 1.4), 0.7, 0))
    curl = at + vec2(0, 0.36)
    hook = if curl.x < 0 and curl.y > 0 { 1 } else { (curl.length() - 0.34).abs() - 0.12 }
    stalk = limb(at, vec2(0, -0.02), vec2(0, 0.2), 0.12, 0.12)
    mark = min(min(hook, stalk), (at - vec2(0, 0.62)).length() - 0.15)
    coat(coat(transparent, white, air.cover(bubble)), slate, air.cover(mark))
  }
}
