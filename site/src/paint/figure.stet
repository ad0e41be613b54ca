// Everything in the picture is a figure: a quad, and a shader that cuts a shape out of it.
import gpu { Buffer }
import graphics { Fragment, RenderPass }
import shading { Quad, Rgba }
import ./air { Air }

pub trait Figure {
  quad(self, air: Air) -> Quad
  color_at(self, pixel: Fragment, air: Air) -> Rgba?
}

pub fn draw_buffer<T: Figure + Plain>(edit pass: RenderPass, figures: Buffer<T>, air: Air) {
  pass.draw_quads(
    figures,
    :premultiplied,
    figure => figure.quad(air),
    (pixel, figure) => figure.color_at(pixel, air),
  )
}

pub fn draw<T: Figure + Plain>(edit pass: RenderPass, figures: [T], air: Air) {
  draw_buffer(edit pass, Buffer.of(figures), air)
}
