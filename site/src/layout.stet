// Where things stand on the bench. The shaders and the page's labels both go by this, so they line
// up. The origin is the trap's center, and y runs down.
import shading { Camera2d, Vec2, vec2 }
import ./kinds { Kind }

pub data Area { left: F32, top: F32, width: F32, height: F32 }

pub fn area(left: F32, top: F32, width: F32, height: F32) -> Area {
  Area { left, top, width, height }
}

pub fn Area.size(self) -> Vec2 { vec2(@width, @height) }

pub fn Area.center(self) -> Vec2 { vec2(@left, @top) + @size() / 2 }

// `stage` is the part of the world that has to be in view. The pipe leaves the trap to the right,
// turns down at `elbow.x`, and then runs over the jars at `elbow.y`.
pub data Layout {
  stage: Area,
  title: Area,
  toolbar: Area,
  tabs: Area,
  chart: Area,
  elbow: Vec2,
  jars: Area,
  jar_labels: Area,
  accounts: Area,
  actions: Area,
}

// What can be shown in the chart's area.
pub table Sheet | title: Str {
  chart         | "Chart"
  spectrum      | "Spectrum"
}

// The style sheet has a class for each of these.
pub type Shape = wide | short | tall

// In less than 960 by 600 pixels, the wide layout has no room for text that can be read.
pub fn Shape.for_window(width: Int, height: Int) -> Shape {
  if width < min(height, 900) { return :tall }
  if width < 960 or height < 600 { :short } else { :wide }
}

pub table layout_for(shape: Shape) -> Layout {
  :wide  => wide
  :short => short
  :tall  => tall
}

const wide = Layout {
  stage: area(-1.65, -2.05, 6.4, 4),
  title: area(-1.55, -1.96, 1.3, 0.5),
  toolbar: area(1.86, -2.01, 2.76, 0.18),
  tabs: area(1.86, -1.83, 2.76, 0.165),
  chart: area(1.86, -1.66, 2.76, 1.62),
  elbow: vec2(1.56, 0.3),
  jars: area(1.62, 0.41, 3, 0.52),
  jar_labels: area(1.62, 1, 3, 0.48),
  accounts: area(1.86, 1.56, 2.52, 0.36),
  actions: area(-1.4, 1.47, 2.8, 0.44),
}

// For a phone that's held sideways. The page scrolls down to the jars, and all else is in its top
// 3.6 units.
const short = Layout {
  stage: area(-1.6, -2.05, 6.4, 5.95),
  title: area(-1.5, -1.98, 1.2, 0.5),
  toolbar: area(0.86, -1.99, 3.86, 0.3),
  tabs: area(2, -1.67, 2.72, 0.28),
  chart: area(2, -1.38, 2.72, 1.84),
  elbow: vec2(1.6, 1.62),
  jars: area(-1.48, 1.73, 6.16, 0.52),
  jar_labels: area(-1.48, 2.32, 6.16, 0.85),
  accounts: area(-0.6, 3.26, 4.4, 0.52),
  actions: area(1.68, 0.72, 3.08, 0.82),
}

// For a phone that's held upright, where the page scrolls.
const tall = Layout {
  stage: area(-1.58, -2.42, 3.25, 8.9),
  title: area(-1.48, -1.98, 1.3, 0.5),
  toolbar: area(-1.5, -2.35, 3.09, 0.27),
  tabs: area(-1.22, 2.16, 2.62, 0.25),
  chart: area(-1.22, 2.42, 2.62, 1.6),
  elbow: vec2(1.54, 4.28),
  jars: area(-1.52, 4.39, 3.05, 0.52),
  jar_labels: area(-1.52, 4.99, 3.05, 0.9),
  accounts: area(-1.48, 5.96, 3.05, 0.45),
  actions: area(-1.5, 1.46, 2.96, 0.7),
}

// The middle of the bottom of a jar, which is one of `kinds` in a row.
pub fn Layout.jar_base(self, jar: Kind, kinds: [Kind]) -> Vec2 {
  position = kinds.find(jar) else panic("the shelf has no jar for this kind")
  vec2(@jars.left + @jars.width * (F32(position) + 0.5) / F32(kinds.size), @jars.top + @jars.height)
}

// Shows the whole stage in the middle of a picture, whose width over its height is `aspect`.
pub fn Layout.camera(self, aspect: F32) -> Camera2d {
  height = max(@stage.height, @stage.width / aspect)
  size = vec2(height * aspect, height)
  Camera2d { top_left: @stage.center() - size / 2, size }
}
