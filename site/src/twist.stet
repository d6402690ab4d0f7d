// A drag round the flower, which changes the angle so that the seed in hand follows the pointer.
import ./angles { Angle }
import ./seeds { Point }

// A press that strays less than this is still a click.
const click_slack = 0.7

// The innermost seeds would swing the angle wildly, so they're geared as this one is.
const innermost_handle = 40.0

pub type Twist {
  pub readonly angle_before: Angle,
  pub readonly is_drag: Bool = false,
  start: Point,
  last: Point,
  swept_degrees: F64 = 0.0,
}

pub fn Twist.new(angle: Angle, start: Point) -> Twist {
  Twist { angle_before: angle, start, last: start }
}

pub fn Twist.move_to(edit self, point: Point) {
  cross = @last.x * point.y - @last.y * point.x
  dot = @last.x * point.x + @last.y * point.y
  @swept_degrees += cross.atan2(dot).to_degrees()
  @last = point
  if point.distance_squared(@start) > click_slack * click_slack { @is_drag = true }
}

// Seed n moves n times as far as the angle does, and it lies about √n from the center.
pub fn Twist.angle(self) -> Angle {
  seed = max(innermost_handle, @start.distance_squared(Point { x: 0.0, y: 0.0 }))
  change = (@swept_degrees / seed * F64(angles.degree)).round()
  angles.nudged(@angle_before, change.to_int_clamped(-angles.widest, angles.widest))
}
