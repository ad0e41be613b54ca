// The page's state: the world, and what the viewer is doing with it.
import shading { Vec2 }
import extra/gestures { Motion }
import widgets/toasts
import ../life/subjects { Subject }
import ../life/tick
import ../life/world { World }
import ../paint/foliage
import ../paint/marks { Marks }
import ../paint/scene
import ../rules/haggling { Orders }
import ./camera { Camera }
import ./messages
import ./ward_facts

pub type Tool = wasp | sugar | look | adopt

const tick_seconds = 1.0 / F64(tick.per_second)
const fast_speed = 3.0

pub var world = World()
pub var camera = fit_window()
pub var tool = Tool.wasp
pub var subject: Subject? = none
pub var waved = Marks()

// The card goes on the other side of the window from where the viewer tapped.
pub var is_subject_on_right = false
pub var is_paused = false
pub var is_fast = false

// This starts part of the way to a tick, so that rounding doesn't make the steps uneven.
var unspent_seconds = tick_seconds / 4.0

fn fit_window() -> Camera {
  (width, height) = Window.size()
  Camera(F64(width), F64(height))
}

// Takes as many ticks as fit in the time since the last frame.
pub fn advance(seconds: F64) {
  (width, height) = Window.size()
  @camera.resize(F64(width), F64(height))

  // A hidden tab gets no frames, so the gap is limited.
  gap = min(seconds, 0.25)
  @waved.pass(F32(gap))
  if @is_paused { return }
  @unspent_seconds += gap * (if @is_fast { fast_speed } else { 1.0 })
  while @unspent_seconds >= tick_seconds {
    @world.step()
    @unspent_seconds -= tick_seconds
  }
}

pub fn choose(chosen: Tool) { @tool = chosen }

pub fn stop_following() { @subject = none }

pub fn toggle_pause() { @is_paused = not @is_paused }

pub fn toggle_speed() { @is_fast = not @is_fast }

pub fn move_camera(motion: Motion) { @camera.follow(motion) }

pub fn order(orders: Orders) { @world.order(orders) }

pub fn let_go() { @world.let_go() }

pub fn use_tool(at: Vec2) {
  match @tool {
    :look => {
      view = @camera.view()
      @subject = scene.subject_at(at, @world)
      @is_subject_on_right = at.x > view.top_left.x + view.size.x / 2
    }
    :wasp => if not @world.release_wasp(at) { toasts.show(messages.too_many_wasps) }
    :sugar => if not @world.spill_sugar(at) { toasts.show(messages.too_much_sugar) }
    :adopt => if not wave(at) { adopt(at) }
  }
}

// Returns false if there's no ant there, or no feeding ward to wave her over to.
fn wave(at: Vec2) -> Bool {
  some(:ant(ant)) = scene.subject_at(at, @world) else return false
  answer = @world.wave(ant) else return false
  if answer is not :refused(_) { @waved.add(ant) }
  if messages.for_wave(ant, answer) is some(message) { toasts.show(message) }
  true
}

fn adopt(at: Vec2) {
  leaf = foliage.leaf_at(at) else return toasts.show(messages.nothing_to_adopt)
  if not @world.adopt(leaf) { toasts.show(messages.for_adoption(@world.adoption.charge)) }
}
