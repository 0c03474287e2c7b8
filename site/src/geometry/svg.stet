// Writes outlines as SVG's path data.
import ./point { Bounds, Point }
import ./shape { Shape }

pub fn line(points: [Point]) -> Text {
  "M" + points.map(point => "{number(point.x)} {number(point.y)}").join("L")
}

pub fn ring(points: [Point]) -> Text { line(points) + "Z" }
pub fn shape(shape: Shape) -> Text { shape.rings.map(points => ring(points)).join("") }

pub fn view_box(bounds: Bounds) -> Text {
  [bounds.low.x, bounds.low.y, bounds.size().x, bounds.size().y]
    .map(value => number(value))
    .join(" ")
}

fn number(millimeters: F64) -> Text { "{millimeters.round_to(2)}" }

expect ring([Point { x: 1.0, y: 2.504 }, Point { x: -3.126 }]) == "M1 2.5L-3.13 0Z"
