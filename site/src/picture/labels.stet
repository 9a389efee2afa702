// Writes labels on the canvas, so that none covers another or runs off the edge.
import browser
import ./camera { Point }
import ./pen { Pen, fill }

pub table Style | font: Str    | color: Str | background: Str {
  name          | "600"        | "#27343f"  | "rgb(251 246 233 / 0.82)"
  plain         | "700"        | "#17324a"  | "rgb(255 255 255 / 0.94)"
  guess         | "italic 500" | "#17324a"  | "rgb(255 255 255 / 0.78)"
  chosen        | "700"        | "#27343f"  | "#ffd666"
  warning       | "700"        | "#ffffff"  | "#c9480c"
}

pub data Label { text: Text, at: Point, style: Style, opacity: F64 = 1.0, is_below: Bool = false }

type Plate { left: F64, top: F64, width: F64, height: F64 }

fn Plate.overlaps(self, other: Plate) -> Bool {
  @left < other.left + other.width
    and other.left < @left + @width
    and @top < other.top + other.height
    and other.top < @top + @height
}

// The places for a label of this size, with the best first.
fn places_for(label: Label, width: F64, height: F64, canvas_width: F64) -> List<Plate> {
  left = max(min(label.at.x - width / 2.0, canvas_width - width), 0.0)
  over = Plate { left, top: max(label.at.y - height - 8.0, 0.0), width, height }
  under = Plate { ..over, top: label.at.y + 8.0 }
  if label.is_below { [under, over] } else { [over, under] }
}

pub fn draw_labels(pen: Pen, labels: [Label], canvas_width: F64) {
  size = if canvas_width < 520.0 { 10.0 } else { 12.5 }
  pen.text_align = :center
  pen.text_baseline = :middle

  var taken = List<Plate>()
  for label in labels {
    pen.font = "{label.style.font} {size}px system-ui, sans-serif"
    width = pen.measure_text(label.text).width + size * 0.8
    plate = places_for(label, width, size * 1.45, canvas_width)
        .first_where(place => not taken.any(other => other.overlaps(place)))
      else continue
    taken.push(plate)

    pen.global_alpha = label.opacity
    pen.begin_path()
    pen.round_rect(plate.left, plate.top, plate.width, plate.height, size * 0.45)
    fill(pen, label.style.background)
    pen.fill_style = label.style.color
    pen.fill_text(label.text, plate.left + width / 2.0, plate.top + plate.height / 2.0 + 0.5)
  }

  pen.global_alpha = 1
}
