// These look at where the panels are, in windows of every size.
import shading { Camera2d, Vec2, vec2 }
import test_tabs { BoundingBox, BrowserTab, css, open_blank_tab }
import ./life/caterpillars { Body, Caterpillar }
import ./life/vine
import ./life/waving { Answer }
import ./page/camera { Camera }
import ./page/messages
import ./paint/air { Air }
import ./paint/tags { PriceTag }
import ./rules/haggling { Orders }
import ./tabs { Visit, is_inside }

with test_tabs

// Each layout is at its tightest just above the width where the style sheet changes to the next.
const widths: List<Int> = [
  320, 340, 360, 381, 411, 414, 491, 500, 600, 601, 620, 640, 667, 701, 768, 811, 900, 1020, 1021,
  1100, 1240, 1241, 1920,
]

fn faults_at(tab: BrowserTab, width: Int, height: Int) -> List<Text> {
  tab.resize(width, height)
  names = [".title", ".controls", ".news", ".ledger", ".inspector"]
  boxes = names.map(name => tab.bounding_box(css(name)))
  var faults = List<Text>()
  if tab.overflows_horizontally(css(".controls")) { faults.push("the buttons overflow") }
  for k, name in names {
    if not is_inside(boxes[k], F64(width), F64(height)) { faults.push("{name} is cut off") }
    for j, under in names[..k] {
      // A phone has no room for both, so the card takes the ledger's place until it's closed.
      is_meant = name == ".inspector" and under == ".ledger" and boxes[k].width == boxes[j].width
      if boxes[k].overlaps(boxes[j]) and not is_meant { faults.push("{name} meets {under}") }
    }
  }

  faults.map(fault => "{width}x{height}: {fault}")
}

fn under_attack() -> Visit {
  var visit = Visit()
  for leaf in [0, 1, 2, 3, 4, 5, 7, 9, 10, 12] { visit.release_wasp(vine.leaves[leaf].center) }

  visit
}

test "every panel is in the window and clear of the others, whatever its size" {
  set_time_limit(12m)
  var visit = under_attack()

  // An unguarded catch makes the longest news, a feeding caterpillar has the tallest card, and the
  // wasp tool has the longest hint.
  visit.pass_until(world => world.chronicle.news?.outcome is some(:taken(0)))
  visit.toggle_pause()
  feeding = visit.twin.caterpillars.filter(it => it.stage == :feeding and it.at().y < 70)
  var faults = List<Text>()
  for followed in [feeding.min_by(it => it.at().x), feeding.max_by(it => it.at().x)] {
    visit.tab.resize(960, 600)
    visit.look_at((followed else panic("none is feeding")).at())
    visit.tab.click("Wasp")
    expect visit.tab.count(css(".inspector dd")) == 3
    for width in widths {
      for height in [360, 568] { faults.append(faults_at(visit.tab, width, height)) }
    }
  }

  expect faults.join("\n") == ""
}

test "the card of a caterpillar that's hunted, overdue and nervous says so, and still fits" {
  set_time_limit(12m)
  var visit = under_attack()
  visit.pass_until(world => world.caterpillars.any(it => it.is_overdue(world.market)))
  leaf = visit.twin.caterpillars.filter(it => it.is_overdue(visit.twin.market))[0].leaf
  place = vine.leaves[leaf].center
  visit.spill_sugar(place)
  visit.pass_until(world => world.market.guards(leaf) == 0)
  visit.look_at(visit.twin.caterpillars[leaf].at())
  visit.release_wasp(place)
  visit.pass(250ms)
  visit.toggle_pause()
  expect visit.tab.texts(css(".inspector p"))
    == ["A wasp! Bidding for more guards. Overdue, so economizing. Too nervous to eat well."]
  expect widths.flat_map(width => faults_at(visit.tab, width, 360)).join("\n") == ""
}

// All of the window that a leaf's tag can draw on, however the breeze blows.
fn room_for_tag(leaf: vine.Leaf, view: Camera2d, width: Int, height: Int) -> BoundingBox {
  tag = PriceTag {
    at: tags.place_on(leaf),
    rate: 6,
    steady: 5,
    on_notice: 0,
    walking_away: 0,
    places: 5,
    trend: 1,
  }

  var first = tag.at, last = tag.at
  for tenths in 0..100 {
    quad = tag.quad(Air.new(F64(tenths) / 10.0, view, height))
    reach = quad.across.abs() + quad.down.abs()
    (first, last) = (first.min(quad.center - reach), last.max(quad.center + reach))
  }

  box_between(first, last, view, width)
}

fn box_between(first: Vec2, last: Vec2, view: Camera2d, width: Int) -> BoundingBox {
  scale = F32(width) / view.size.x
  (corner, size) = (((first - view.top_left) * scale).to_f64(), ((last - first) * scale).to_f64())
  BoundingBox { x: corner.x, y: corner.y, width: size.x, height: size.y }
}

fn hidden_tags(tab: BrowserTab, width: Int, height: Int) -> List<Text> {
  panels = [".title", ".controls", ".ledger"].map(name => (name, tab.bounding_box(css(name))))
  var faults = List<Text>()
  for k, leaf in vine.leaves {
    room = room_for_tag(leaf, Camera(F64(width), F64(height)).view(), width, height)
    if not is_inside(room, F64(width), F64(height)) { faults.push("tag {k} is cut off") }
    for (name, box) in panels {
      if room.overlaps(box) { faults.push("{name} meets tag {k}") }
    }
  }

  faults.map(fault => "{width}x{height}: {fault}")
}

test "the page opens with all thirteen tags in view, in some common windows" {
  set_time_limit(6m)
  tab = open_blank_tab()
  var faults = List<Text>()
  for (width, height) in [(960, 600), (1024, 768), (1280, 720), (1366, 650), (1920, 1080)] {
    tab.resize(width, height)
    tab.visit("/")
    faults.append(hidden_tags(tab, width, height))
  }

  expect faults.join("\n") == ""
}

// A tag draws nothing outside its room, so this holds at any rate and number of guards. The heights
// are just above round numbers, where the style sheet would change to a roomier layout.
test "no panel covers a tag in any window from 960x600 up, and from 4:3 to 21:9" {
  set_time_limit(12m)
  tab = open_blank_tab()
  tab.visit("/")
  var faults = List<Text>()
  for height in [600] + List.filled_by(20, k => 601 + k * 20) + [1200, 1440, 2160] {
    for (across, down) in [(4, 3), (3, 2), (16, 10), (16, 9), (21, 9)] {
      width = max(height * across / down, 960)
      tab.resize(width, height)
      faults.append(hidden_tags(tab, width, height))
    }
  }

  expect faults.join("\n") == ""
}

// All of the window that the longest caterpillar can roam over, with its girth and the breeze.
fn room_for_ward(leaf: Int, view: Camera2d, width: Int) -> BoundingBox {
  var first = vine.leaves[leaf].center, last = vine.leaves[leaf].center
  for seconds in 0..400 {
    ward = Caterpillar { leaf, number: leaf, temper: :wary, body: Body { roamed: F32(seconds) } }
    half = (ward.facing() * 5.75).abs() + vec2(2, 2)
    (first, last) = (first.min(ward.at() - half), last.max(ward.at() + half))
  }

  box_between(first, last, view, width)
}

// Adopts each leaf in turn, and then looks at its ward too.
fn faults_of_wards(
  width: Int,
  height: Int,
  is_touch: Bool,
  may_scroll: Bool = false,
) -> List<Text> {
  var visit = Visit.open(width, height, is_touch: is_touch), faults = List<Text>()
  visit.toggle_pause()
  tab = visit.tab
  for leaf, blade in vine.leaves {
    for tool in ["Adopt", "Look"] {
      visit.choose(tool)
      visit.tap_leaf(leaf)
      (panel, last) = (tab.bounding_box(css(".ward")), tab.bounding_box("Guards wanted"))
      names = [".title", ".controls", if tool == "Adopt" { ".ledger" } else { ".inspector" }]
      others = names.map(name => (name, tab.bounding_box(css(name)))) + [
        ("its ward", room_for_ward(leaf, visit.camera.view(), width)),
        ("its tag", room_for_tag(blade, visit.camera.view(), width, height)),
      ]
      is_whole = may_scroll or last.y + last.height <= panel.y + panel.height
      if not is_inside(panel, F64(width), F64(height))
          or not is_whole
          or tab.overflows_horizontally(css(".ward")) {
        faults.push("panel {leaf} is cut off")
      }

      for (name, box) in others {
        if panel.overlaps(box) { faults.push("panel {leaf} meets {name}") }
      }
    }

    tab.click("Stop following")
    visit.let_go()
  }

  faults.map(fault => "{width}x{height}: {fault}")
}

test "each leaf's panel is whole, and clear of its ward, its tag and the other panels" {
  set_time_limit(12m)
  (width, height) = each((390, 800), (960, 600), (1920, 1080), (667, 375), (601, 1200))
  expect faults_of_wards(width, height, false).join("\n") == ""
}

test "the same holds on a touch screen, and a small phone scrolls the panel to keep it so" {
  set_time_limit(12m)
  (width, height) = each((390, 800), (960, 600), (320, 568))
  expect faults_of_wards(width, height, true, may_scroll: height < 600).join("\n") == ""
}

test "the four tools fit a touch screen's toolbar, and leave room for the ledger" {
  set_time_limit(3m)
  tab = open_blank_tab()
  tab.add_touch_screen()
  tab.visit("/")
  var faults = List<Int>()
  for width in widths {
    tab.resize(width, 568)
    if tab.overflows_horizontally(css(".controls"))
        or tab.bounding_box(css(".controls")).overlaps(tab.bounding_box(css(".ledger"))) {
      faults.push(width)
    }
  }

  expect faults == []
}

test "on a small phone that's on its side, the ward's panel takes the ledger's place" {
  set_time_limit(3m)
  var visit = Visit.open(568, 320, is_touch: true)
  visit.toggle_pause()
  tab = visit.tab
  for leaf in [3, 5] {
    visit.adopt(leaf)
    panel = tab.bounding_box(css(".ward"))
    expect not panel.overlaps(room_for_tag(vine.leaves[leaf], visit.camera.view(), 568, 320))
    expect not panel.overlaps(tab.bounding_box(css(".controls")))
    expect not tab.is_visible(css(".ledger"))
    visit.let_go()
    expect tab.is_visible(css(".ledger"))
  }
}

fn tap_right_end(visit: Visit, slider: Str) {
  box = visit.tab.bounding_box(slider)
  visit.tap_on(slider, box.width - 4.0, box.height / 2.0)
}

test "on a phone, more guards can be ordered straight after three waves are refused" {
  set_time_limit(3m)
  var visit = Visit.open(390, 800, is_touch: true)
  visit.skip(250ms)
  visit.toggle_pause()
  visit.choose("Adopt")
  for (x, y) in [(290.0, 530.0), (105.0, 461.0), (197.0, 472.0), (180.0, 613.0)] {
    visit.tap_pixel(x, y)
  }

  // The first was about Ant 1, and the newest is about Ant 37.
  expect visit.messages()
    == [37, 43, 1].map(ant => "Ant {ant} isn't needed. Your ward has all the guards that it wants.")
  list = visit.tab.bounding_box(css(".toasts"))
  oldest = visit.tab.bounding_boxes(css(".toast"))[2]
  expect oldest.y + oldest.height <= list.y + list.height
  tap_right_end(visit, "Guards wanted")
  expect visit.tab.value("Guards wanted") == "5"
}

test "three messages show, but only the newest while Look's card is up" {
  set_time_limit(3m)
  var visit = Visit.open(960, 600)
  visit.skip(250ms)
  visit.toggle_pause()
  visit.choose("Adopt")
  for _ in 0..4 { visit.tap_pixel(480.0, 60.0) }
  expect visit.messages().size == 3
  visit.choose("Look")
  visit.tap_pixel(98.0, 308.0)
  expect visit.messages().size == 1
  visit.tab.click("Stop following")
  expect visit.messages().size == 3
}

// No message may meet the ward's panel or the toolbar, and the newest has to be whole.
fn faults_of_messages(visit: Visit, newest: Str, width: Int, height: Int) -> List<Text> {
  tab = visit.tab
  var faults = List<Text>()
  boxes = tab.bounding_boxes(css(".toasts, .toast"))
  for name in [".ward", ".controls"] {
    panel = tab.bounding_box(css(name))
    if boxes.any(box => box.overlaps(panel)) { faults.push("a message meets {name}") }
  }

  // The list comes first, and cuts off whatever doesn't fit. The newest is at its top.
  if visit.messages()[0] != newest
      or boxes[1].y + boxes[1].height > boxes[0].y + boxes[0].height
      or not boxes.all(box => is_inside(box, F64(width), F64(height)))
      or tab.overflows_horizontally(css(".toasts, .toast")) {
    faults.push("the newest message is cut off")
  }

  faults.map(fault => "{width}x{height}: {fault}")
}

// Waves some number of times to an ant who gives a wanted answer, and returns her message.
fn wave_often(edit visit: Visit, times: Size, is_wanted: fn(Answer) -> Bool) -> Text {
  ant = visit.clearing().find_ant(visit.twin, is_wanted) else panic("no such ant is in the open")
  answers = List.filled_by(times, _ => visit.wave(ant.id))
  messages.for_wave(ant.id, answers[times - 1]) else panic("no message")
}

// Every leaf has a feeding caterpillar after two seconds.
test "after ten refused waves, each leaf's sliders and its Let go are clear and take a touch" {
  set_time_limit(12m)
  (width, height) = each((390, 800), (320, 568), (667, 375), (844, 390), (960, 600))
  var visit = Visit.open(width, height, is_touch: true)
  visit.skip(2s)
  visit.toggle_pause()
  for leaf in 0..vine.leaves.size {
    visit.adopt(leaf)
    newest = wave_often(edit visit, 10, answer => answer is :refused(_))
    expect faults_of_messages(visit, newest, width, height) == []
    for slider in ["Rate", "Guards wanted"] { tap_right_end(visit, slider) }
    expect visit.tab.texts(css(".orders b")) == ["6", "5"]
    visit.let_go()
    expect visit.tab.count(css(".ward")) == 0
  }
}

// A guard's message is the longest. Leaf 7 is high on the left, and leaf 8 low on the right.
test "the longest messages keep off the ward's panel and the toolbar, whatever the window's size" {
  set_time_limit(12m)
  leaf = each(7, 8)
  var visit = Visit.open(960, 600, is_touch: true), faults = List<Text>()
  visit.skip(2s)
  visit.adopt(leaf)
  visit.order(Orders { rate: 3, guards: 5 })
  visit.skip(1s)
  visit.toggle_pause()
  newest = wave_often(edit visit, 3, answer => answer == :on_guard)

  // On a phone, Look's card pushes the panel up as far as it ever goes.
  if each(false, true) {
    visit.look_at(vine.leaves[leaf].center)
    expect visit.tab.is_visible(css(".inspector"))
  }

  for width in [320, 390, 568, 600, 601, 844, 1241, 1920] {
    for height in [320, 568, 600, 1080] {
      visit.tab.resize(width, height)
      faults.append(faults_of_messages(visit, newest, width, height))
    }
  }

  expect faults.join("\n") == ""
}
