// The few strokes that the rest of the picture is made of.
import browser
import math { tau }
import ./camera { Point }

pub type Pen = CanvasRenderingContext2D

pub const ink = "#27343f"
pub const paper = "#fbf6e9"

pub fn outline(pen: Pen, points: [Point]) {
  pen.begin_path()
  for point in points { pen.line_to(point.x, point.y) }
}

pub fn line(pen: Pen, points: [Point], color: Str, width: F64, dashes: [F64] = []) {
  outline(pen, points)
  stroke(pen, color, width, dashes)
}

pub fn stroke(pen: Pen, color: Str, width: F64, dashes: [F64] = []) {
  pen.stroke_style = color
  pen.line_width = width
  pen.set_line_dash(dashes)
  pen.stroke()
}

pub fn fill(pen: Pen, color: Str) {
  pen.fill_style = color
  pen.fill()
}

pub fn polygon(pen: Pen, points: [Point], color: Str) {
  outline(pen, points)
  pen.close_path()
  fill(pen, color)
}

// The circle stays as the current path, so a `stroke` outlines it.
pub fn disc(pen: Pen, center: Point, radius: F64, color: Str) {
  pen.begin_path()
  pen.arc(center.x, center.y, radius, 0, tau)
  fill(pen, color)
}
