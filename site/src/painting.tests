// Reads back the pixels of every shape. A canvas remembers its colors, opacity and line width from
// one drawing to the next, which is how one particle could change the look of another.
import math { tau }
import test_tabs { BrowserTab, TestColor }
import ./page_helpers { alive, colors, enter, open_effect }
import ./rules/bake { bake }
import ./rules/effect { Effect, Emitter, Source }
import ./rules/helpers { effect_of, plain_burst, plain_emitter }
import ./rules/spray { Shape, Speeds }
import ./rules/swarm { Look }

with test_tabs

// One large particle, which moves 10 pixels to the right on each frame. So on frame 30 it's at
// 400, 100, and a spark's tail reaches back to 360.
fn subject(shape: Shape, life: Int = 120) -> Emitter {
  var emitter = plain_emitter(0, end: 1, life: life, importance: 5)
  emitter.source = Source { x: 100, y: 100, direction: 90, spread: 0 }
  emitter.spray.shape = shape
  emitter.spray.palette = :rose
  emitter.spray.size = 40
  emitter.spray.speed = Speeds { low: 600, high: 600 }
  emitter
}

// One of each shape, well away from the subject, and unlike it in color, size and opacity.
fn bystanders() -> List<Emitter> {
  List.filled_by(Shape.all.size, place => {
    var emitter = plain_emitter(place + 1, end: 1, life: 33, importance: 1)
    emitter.source = Source { x: 60 + 80 * place, y: 300 }
    emitter.spray.shape = Shape.all[place]
    emitter.spray.palette = :mint
    emitter.spray.size = 24
    emitter
  })
}

fn open_on_frame_30(emitters: List<Emitter>, limit: Int = 100) -> BrowserTab {
  tab = open_effect(Effect { ..effect_of(emitters), limit })
  enter(tab, "Frame", "30")
  tab
}

// A row through the subject, which is closer on one side to find thin lines, and a column down a
// spark's tail.
fn across_the_subject() -> List<(F64, F64)> {
  List.filled_by(6, step => (345.0 + 10.0 * F64(step), 100.0))
    + List.filled_by(18, step => (400.0 + 1.5 * F64(step), 100.0))
    + List.filled_by(4, step => (362.0, 104.0 + 3.0 * F64(step)))
}

fn hex(color: TestColor) -> Text { "#{color.r.hex(2)}{color.g.hex(2)}{color.b.hex(2)}" }

fn look_of(emitter: Emitter) -> Look { bake(effect_of([emitter])).particles[0].look }

test "a survivor looks the same whether the particles before it are drawn, removed or outlined" {
  set_time_limit(120s)
  tab = open_on_frame_30([subject(each(Shape.all), life: 40)] + bystanders(), limit: 1)
  expect alive(tab) == ["8", "1"]
  alone = colors(tab, "lighter", across_the_subject())
  expect alone.any(color => color.a > 0)
  expect colors(tab, "original", across_the_subject()) == alone
  tab.click("Show removed")
  expect colors(tab, "lighter", across_the_subject()) == alone
}

test "a spark's tail has its own color, and reaches back to where it was" {
  spark = subject(:spark)
  tab = open_on_frame_30([spark] + bystanders())
  tail = colors(tab, "original", [(362.0, 100.0), (340.0, 100.0), (445.0, 100.0)])
  expect hex(tail[0]) == look_of(spark).color and tail.map(color => color.a) == [255, 0, 0]
}

// One particle of each shape, standing still in a row.
fn lineup() -> List<Emitter> {
  List.filled_by(Shape.all.size, id => {
    var emitter = Emitter { ..subject(Shape.all[id]), id, seed: id }
    emitter.source.x = 50 + 90 * id
    emitter.spray.speed = Speeds { low: 0, high: 0 }
    emitter
  })
}

// The colors on a circle around a particle that's standing still, so many of its radii away.
fn ring(tab: BrowserTab, emitter: Emitter, radii: F64, count: Int) -> List<TestColor> {
  reach = radii * look_of(emitter).size / 2.0
  spots = List.filled_by(count, step => {
    turn = tau * F64(step) / F64(count)
    (F64(emitter.source.x) + reach * turn.cos(), 100.0 + reach * turn.sin())
  })

  colors(tab, "lighter", spots)
}

// How far from its middle a shape has its plain color, clear of its trimmings.
table plain_part(shape: Shape) -> F64 {
  :bubble => 1.0
  :spark  => 0.48
  :coin   => 0.46
  else    => 0.37
}

test "each shape has its particle's color and size, and fades at the end of its life" {
  set_time_limit(120s)
  tab = open_on_frame_30(lineup())
  for emitter in lineup() {
    seen = ring(tab, emitter, plain_part(emitter.spray.shape), 12)
    expect seen.any(color => hex(color) == look_of(emitter).color and color.a == 255)
    expect ring(tab, emitter, 1.8, 4).all(color => color.a == 0)
  }

  // Its opacity is now a tenth, and no spot has more than four layers.
  enter(tab, "Frame", "116")
  for emitter in lineup() {
    seen = ring(tab, emitter, plain_part(emitter.spray.shape), 6)
    expect seen.any(color => color.a >= 25) and seen.all(color => color.a <= 88)
  }
}

test "no two shapes look alike" {
  set_time_limit(120s)
  emitter = lineup()[0]
  tab = open_on_frame_30([emitter])
  tab.click("Particle")
  var pictures = Set<List<TestColor>>()
  for shape in Shape.all {
    tab.click(shape.label)

    // A spark that stands still is just a wider glow, which only the outer spot tells apart.
    pictures.add(ring(tab, emitter, 0.75, 12) + ring(tab, emitter, 1.3, 1))
  }

  expect pictures.size == Shape.all.size
}

test "the first and the last of over 5,000 particles are both painted" {
  set_time_limit(120s)
  var crowd =
    plain_emitter(1, end: 5, rate: 1200, life: 20, importance: 1, bursts: [plain_burst(60, 20)])
  crowd.source.y = 300
  var first = Emitter { ..subject(:confetti), id: 2 }
  first.source.x = 0
  tab = open_on_frame_30([subject(:confetti), crowd, first], limit: 5000)
  expect alive(tab) == ["6,002", "5,000"]
  for phone in ["original", "lighter"] {
    expect colors(tab, phone, [(300.0, 100.0), (400.0, 100.0)]).map(color => color.a) == [255, 255]
  }
}

test "the first emitter is painted over the others" {
  front = subject(:confetti)
  var behind = Emitter { ..subject(:confetti), id: 1 }
  behind.spray.palette = :ice
  tab = open_on_frame_30([front, behind])
  expect hex(colors(tab, "original", [(400.0, 100.0)])[0]) == look_of(front).color
}
