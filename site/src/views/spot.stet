// Shows where a seam of the maker's sets off, and which way.
import ../geometry/cut { Course }

pub view Spot(course: Course, unit: F64) {
  live degrees = course.heading.angle().to_degrees()

  <g
    class="spot"
    transform="translate({course.from.x} {course.from.y}) rotate({@degrees}) scale({unit})"
  >
    <path d="M8 -5L16 0L8 5Z"/>
    <circle r="4.5"/>
  </g>
}
