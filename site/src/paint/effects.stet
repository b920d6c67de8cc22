// Things that are only for show: falling leaves, the flash of a hit, the trail of the last throw
// and what the kid says. None of it affects the round.
import browser
import math { tau }

import ../rules/events { Event }
import ../rules/round { Round }
import ../rules/things { Thing }
import ../rules/vector { Vector, leaning, xy }
import ./camera { Camera }
import ./pen { Pen, ink, lettering, paper, scatter }
import ./seasons { Season }

const most_leaves = 160
const flash_seconds = 0.3
const speech_seconds = 2.8
const trail_spacing = 22.0

data Leaf { number: Int, position: Vector, velocity: Vector, age: F64 = 0.0 }
data Flash { position: Vector, age: F64 = 0.0 }
data Speech { words: Text, age: F64 = 0.0 }

pub type Effects {
  leaves: List<Leaf> = [],
  leaves_shed: Int = 0,
  flashes: List<Flash> = [],
  speech: Speech? = none,
  trail: List<Vector> = [],
  trailing: Thing? = none,
}

pub fn Effects.new() -> Effects { Effects {} }

pub fn Effects.say(edit self, take words: Text) { @speech = Speech { words } }

pub fn Effects.show(edit self, event: Event) {
  match event {
    :thrown(thing) => (@trailing, @trail) = (thing, [])
    :struck_branch(at, force) => @shed(at, (force / 40.0).to_int_clamped(1, 6))
    :knocked(_, at, _) => {
      @flashes.push(Flash { position: at })
      @shed(at, 6)
    }
    :freed(_) => @speech = none
    else => {}
  }
}

// Fallen leaves stay on the lawn, until there are too many.
fn Effects.shed(edit self, at: Vector, count: Int) {
  for _ in 0..count {
    @leaves_shed += 1
    number = @leaves_shed
    way = leaning(scatter(number, 1) * tau)
    velocity = way * (60.0 + 200.0 * scatter(number, 2))
    @leaves.push(Leaf { number, position: at + way * 14.0, velocity })
  }

  if @leaves.size > most_leaves { @leaves.remove_range(0, @leaves.size - most_leaves) }
}

pub fn Effects.advance(edit self, seconds: F64, round: Round) {
  for edit leaf in @leaves { leaf.flutter(seconds) }
  for edit flash in @flashes { flash.age += seconds }
  @flashes.retain(flash => flash.age < flash_seconds)
  if edit @speech is some(speech) { speech.age += seconds }
  @extend_trail(round)
}

fn Leaf.flutter(edit self, seconds: F64) {
  if @position.y >= 30.0 * scatter(@number, 3) - 14.0 { return }
  @age += seconds
  drift = xy(70.0 * (@age * 3.5 + F64(@number)).sin(), 85.0 + 50.0 * scatter(@number, 4))
  @velocity = @velocity.toward(drift, min(seconds * 3.0, 1.0))
  @position += @velocity * seconds
}

fn Effects.extend_trail(edit self, round: Round) {
  item = round.item(@trailing else return)
  at = item.body.position
  if not item.is_in_flight() {
    @trailing = none
  } else if at.distance_to(@trail.last() else round.kid.hand()) >= trail_spacing {
    @trail.push(at)
  }
}

// These go behind the kid and her things.
pub fn Effects.paint_behind(self, pen: Pen, season: Season) {
  pen.fill("rgb(53 40 58 / 0.3)", () => {
    for dot in @trail { pen.trace_oval(dot, 2.6, 2.6) }
  })

  for tone, color in season.leaves {
    pen.fill(color, () => {
      for leaf in @leaves {
        if leaf.number % season.leaves.size != tone { continue }
        turn = leaf.age * 2.0 + F64(leaf.number)
        length = if season.canopy.is_empty() { 4.0 } else { 8.5 }
        pen.trace_oval(leaf.position, length, 3.0 + 1.5 * (turn * 2.0).sin().abs(), angle: turn)
      }
    })
  }
}

pub fn Effects.paint_in_front(self, pen: Pen, camera: Camera, round: Round) {
  for flash in @flashes { paint_flash(pen, flash) }
  if @speech is some(speech) and speech.age < speech_seconds {
    opacity = min(speech.age + 0.05, speech_seconds - speech.age) * 6.0
    pen.faded(opacity, () => paint_speech(pen, camera, speech.words, round.kid.x))
  }
}

fn paint_flash(pen: Pen, flash: Flash) {
  done = flash.age / flash_seconds
  pen.stroke(ink, 8.0 * (1.0 - done), () => {
    for ray in 0..8 {
      way = leaning(F64(ray) * tau / 8.0) * (22.0 + 34.0 * done)
      pen.trace_line([flash.position + way, flash.position + way * 1.35])
    }
  })

  pen.outline("#ffe45c", 4.5 * (1.0 - done))
}

// The bubble is beside her head, on whichever side has more room.
fn paint_speech(pen: Pen, camera: Camera, words: Str, kid_x: F64) {
  side = if camera.to_pixel(xy(kid_x, 0.0)).x < camera.size.x / 2.0 { 1.0 } else { -1.0 }
  pen.context.font = "italic 700 26px {lettering}"
  width = pen.context.measure_text(words).width + 36.0
  near = kid_x + side * 72.0
  left = min(near, near + side * width)
  pen.box(paper, xy(left, -172.0), xy(width, 52.0), rounding: 20.0)
  pen.outline(ink, 2.6)
  tail = [
    xy(near + side * 2.0, -150.0),
    xy(near - side * 24.0, -120.0),
    xy(near + side * 12.0, -123.0),
  ]
  pen.shape(paper, tail + [xy(near + side * 14.0, -140.0)])
  pen.line(ink, 2.6, tail)
  pen.context.fill_style = ink
  pen.context.text_align = :left
  pen.context.fill_text(words, left + 18.0, -137)
}
