// Draws each garden's gauge on the map, the string that ties it to the tarp, and their labels.
import browser
import ../rules/spot { Spot }
import ./camera { Camera, Point }
import ./cloth { Cloth, height_of }
import ./labels { Label }
import ./pen { Pen, disc, ink, line, stroke }
import ./scale { Scale }
import ./scene { Pin, Tag, Tone }

pub const flag_color = "#c9480c"
const gauge_color = "#1f66a8"

fn color_of(pin: Pin) -> Str {
  tag = pin.reading() else return "#ffffff"
  if tag.tone == :flagged { flag_color } else { gauge_color }
}

// A gauge that wasn't read is hollow, and has no string.
pub fn draw_gauges(pen: Pen, eye: Camera, sheet: Cloth, pins: [Pin], selected: Int?) {
  for pin in pins {
    foot = eye.over(pin.spot, 0.0)
    is_selected = pin.id == selected
    if pin.tag is not none and pin.loose is none {
      color = if is_selected { ink } else { "rgb(39 52 63 / 0.45)" }
      line(pen, [foot, sheet.point_over(pin.spot, eye)], color, if is_selected { 1.6 } else { 1.0 })
    }

    draw_dot(pen, foot, pin, eye, is_selected)
  }
}

pub fn draw_hooks(pen: Pen, eye: Camera, sheet: Cloth, pins: [Pin], selected: Int?) {
  for pin in pins {
    if eye.pose.relief() < 0.1 {
      draw_dot(pen, eye.over(pin.spot, 0.0), pin, eye, pin.id == selected)
    } else if pin.tag is not none {
      disc(pen, sheet.point_over(pin.spot, eye), 3.2, "#fff4d0")
      stroke(pen, ink, 1.4)
    }
  }
}

// An unhooked gauge's string ends where its reading would hold the tarp. A dashed line shows how
// far that is from where the tarp has settled.
pub fn draw_loose_hooks(pen: Pen, eye: Camera, sheet: Cloth, measure: Scale, pins: [Pin]) {
  if eye.pose.relief() < 0.1 { return }
  for pin in pins {
    hook = point_for(pin.loose else continue, pin, eye, measure)
    line(pen, [eye.over(pin.spot, 0.0), hook], ink, 1.6)
    gap = [hook, sheet.point_over(pin.spot, eye)]
    line(pen, gap, "#ffffff", 5.0)
    line(pen, gap, color_of(pin), 2.5, dashes: [2.0, 5.0])
    disc(pen, hook, 5.0, color_of(pin))
    stroke(pen, "#ffffff", 1.6)
  }
}

// A plumb line from the tarp to the map, at the spot that's pointed at.
pub fn draw_probe(pen: Pen, eye: Camera, sheet: Cloth, spot: Spot) {
  ends = [eye.over(spot, 0.0), sheet.point_over(spot, eye)]
  line(pen, ends, ink, 1.2, dashes: [3.0, 4.0])
  for end in ends {
    disc(pen, end, 4.0, "#ffd666")
    stroke(pen, ink, 1.2)
  }
}

fn point_for(tag: Tag, pin: Pin, eye: Camera, measure: Scale) -> Point {
  eye.over(pin.spot, height_of(measure.level(tag.depth)))
}

fn draw_dot(pen: Pen, at: Point, pin: Pin, eye: Camera, is_selected: Bool) {
  radius = (eye.scale * 0.8).clamp(4.0, 7.0)
  if is_selected { disc(pen, at, radius + 6.0, "rgb(255 200 60 / 0.85)") }
  disc(pen, at, radius, color_of(pin))
  stroke(pen, if pin.tag is none { "#6b7780" } else { "#ffffff" }, 1.6)
}

// The most important labels come first, since one that would cover another is left out.
pub fn labels_for(
  eye: Camera,
  sheet: Cloth,
  measure: Scale,
  pins: [Pin],
  selected: Int?,
) -> List<Label> {
  ranked = pins.sorted_by(pin => (pin.id != selected, pin.tag?.tone != :flagged))
  tags = ranked.filter_map(pin => {
    tag = try pin.tag
    text = if tag.tone == :flagged { "{tag.text} ?" } else { tag.text }
    style = tag_style(tag.tone, pin.id == selected)

    // A tag only appears as the cloth arrives, so that it's never seen on the wrong sag.
    still_to_go = (sheet.level_at(pin.spot) - measure.level(tag.depth)).abs()
    opacity = max(1.0 - still_to_go * 12.0, 0.0)
    is_below = pin.loose is some(reading) and reading.depth <= tag.depth
    Label { text, at: sheet.point_over(pin.spot, eye), style, opacity, is_below }
  })

  loose = pins.filter_map(pin => {
    tag = try pin.loose
    style = tag_style(tag.tone, false)
    is_below = tag.depth > (pin.tag?.depth else 0)
    Label { text: "read {tag.text}", at: point_for(tag, pin, eye, measure), style, is_below }
  })

  loose + tags + ranked.map(pin => Label {
    text: pin.name,
    at: eye.over(pin.spot, 0.0),
    style: :name,
    is_below: true,
  })
}

table tag_style(tone: Tone, is_selected: Bool) -> labels.Style {
  :flagged   | _     => :warning
  _          | true  => :chosen
  :measured  | false => :plain
  :estimated | false => :guess
}
