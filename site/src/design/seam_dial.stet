// The dials that place a seam of the maker's. They go by the window, whatever the seam follows.
import ../geometry/cut { Course }
import ../geometry/point { at }
import ./frame { Frame }

// The bend's dial is straight at 0. Either side of that, each step takes a millimeter off the
// radius.
const least_radius = 10
const most_radius = 2000
const tightest = most_radius + 1 - least_radius

pub table SeamDial | label: Str {
  across           | "Spot across"
  down             | "Spot down"
  direction        | "Direction"
  bend             | "Bend"
}

pub fn SeamDial.stops(self, frame: Frame) -> (Int, Int) {
  match self {
    :across => (0, frame.width)
    :down => (0, whole(frame.size().y))
    :direction => (-180, 180)
    :bend => (-tightest, tightest)
  }
}

// In millimeters from the top left, in degrees from straight up, or as the radius.
fn SeamDial.measure(self, course: Course, frame: Frame) -> F64 {
  exactly = match self {
    :across => course.from.x + frame.size().x / 2.0
    :down => course.from.y + frame.size().y / 2.0
    :direction => at(0.0, -1.0).turn_to(course.heading).to_degrees()
    :bend => 1.0 / course.bend.abs()
  }

  exactly.round_to(2)
}

fn whole(measure: F64) -> Int {
  (measure + 0.5).floor().to_int_clamped(-1_000_000, 1_000_000)
}

pub fn SeamDial.setting(self, course: Course, frame: Frame) -> Int {
  if self != :bend { return whole(@measure(course, frame)) }
  if course.is_straight() { return 0 }

  // A seam that was kept, or that has grown with its motif, may be beyond the dial's stops.
  tightness = (most_radius + 1 - whole(@measure(course, frame))).clamp(1, tightest)
  if course.bend > 0.0 { tightness } else { -tightness }
}

// The spot and the direction move by whole steps, so a spot can step off a corner and back onto it.
pub fn SeamDial.turned(self, course: Course, frame: Frame, wanted: Int) -> Course {
  (low, high) = @stops(frame)
  setting = wanted.clamp(low, high)
  steps = F64(setting - @setting(course, frame))
  match self {
    :across => Course { ..course, from: course.from + at(steps, 0.0) }
    :down => Course { ..course, from: course.from + at(0.0, steps) }
    :direction => Course { ..course, heading: course.heading.rotated(steps.to_radians()) }
    :bend if setting == 0 => Course { ..course, bend: 0.0 }
    :bend => Course { ..course, bend: F64(setting).sign() / F64(most_radius + 1 - setting.abs()) }
  }
}

pub fn SeamDial.reading(self, course: Course, frame: Frame) -> Text {
  // Adding zero takes the sign off a zero.
  measure = @measure(course, frame).round_to(1) + 0.0
  match self {
    :across | :down => "{measure} mm"
    :direction => "{measure}°"
    :bend if course.is_straight() => "Straight"
    :bend => "{measure.to_fixed(0)} mm {if course.bend > 0.0 { "right" } else { "left" }}"
  }
}
