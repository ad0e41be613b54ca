// The part of the garden that the window shows, which the viewer can pan and zoom.
import shading { Camera2d, Vec2, vec2 }
import extra/gestures { Motion }
import extra/zoomable/zoom { Extent, Zoom }
import ../life/vine { garden_size }

const most_zoom = 7.0

// `width` and `height` are the window's, in the pixels that pointer events use.
pub type Camera { zoom: Zoom, width: F64, height: F64 }

// A tall window starts zoomed in, or the ants would be specks.
pub fn Camera.new(width: F64, height: F64) -> Camera {
  Camera { zoom: Zoom(scale: height / max(width, 1.0) * 1.2), width, height }
}

pub fn Camera.resize(edit self, width: F64, height: F64) {
  if (width, height) == (@width, @height) { return }
  (@width, @height) = (width, height)

  // Following an empty motion pulls the garden back to the window's new edges.
  @follow(Motion { x: 0.0, y: 0.0 })
}

pub fn Camera.follow(edit self, motion: Motion) {
  (across, down) = @extents()
  @zoom.follow(motion, across, down, most_zoom)
}

fn Camera.extents(self) -> (Extent, Extent) {
  garden = garden_size.to_f64()
  fit = min(@width / garden.x, @height / garden.y)
  (Extent(@width, garden.x * fit), Extent(@height, garden.y * fit))
}

// The place in the garden that's under this pixel of the window.
pub fn Camera.place_at(self, x: F64, y: F64) -> Vec2 {
  (across, down) = @extents()
  garden_size * vec2(
    F32(zoom.point_at(x, @zoom.x, @zoom.scale, across)),
    F32(zoom.point_at(y, @zoom.y, @zoom.scale, down)),
  )
}

pub fn Camera.view(self) -> Camera2d {
  top_left = @place_at(0.0, 0.0)
  Camera2d { top_left, size: @place_at(max(@width, 1.0), max(@height, 1.0)) - top_left }
}

// How far across and down the window a place is, from 0 to 1 if it's in view.
pub fn Camera.share_at(self, place: Vec2) -> Vec2 {
  view = @view()
  (place - view.top_left) / view.size
}
