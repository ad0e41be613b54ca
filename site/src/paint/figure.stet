// Everything in the picture is a figure: a quad, and a shader that cuts a shape out of it.
import gpu { Buffer }
import graphics { Fragment, RenderPass }
import shading { Quad, Rgba, Vec2, vec2 }
import ./air { Air }
import ./breeze { Breeze }

pub trait Figure {
  quad(self, air: Air) -> Quad
  color_at(self, pixel: Fragment, air: Air) -> Rgba?
}

// A creature that can be tapped. Only the breeze moves its quad, and `spot` runs from -1 to 1 each
// way across that. Its legs, feelers and shadow don't count.
pub trait Solid {
  quad_in(self, breeze: Breeze) -> Quad
  is_solid_at(self, spot: Vec2) -> Bool
}

// Whether its body is drawn over this place.
pub fn covers<T: Solid>(figure: T, place: Vec2, breeze: Breeze) -> Bool {
  quad = figure.quad_in(breeze)
  offset = vec2((place - quad.center).dot(quad.across), (place - quad.center).dot(quad.down))
  limit = vec2(quad.across.length_squared(), quad.down.length_squared())
  offset.x.abs() < limit.x and offset.y.abs() < limit.y and figure.is_solid_at(offset / limit)
}

pub fn draw_buffer<T: Figure + Plain>(edit pass: RenderPass, figures: Buffer<T>, air: Air) {
  pass.draw_quads(
    figures,
    :premultiplied,
    figure => figure.quad(air),
    (pixel, figure) => figure.color_at(pixel, air),
  )
}

pub fn draw<T: Figure + Plain>(edit pass: RenderPass, figures: [T], air: Air) {
  draw_buffer(edit pass, Buffer.of(figures), air)
}
