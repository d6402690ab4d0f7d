// A drag round the flower, which changes the angle so that the seed in hand follows the pointer.
import ./angles { Angle }
import ./seeds { Point }

// A press that strays less than this is still a click.
const click_slack = 0.7

// The innermost seeds would swing the angle wildly, so they're geared as this one is.
const innermost_handle = 40.0

pub type Twist {
  pub readonly angle_before: Angle,
  pub readonly angle: Angle,
  pub readonly is_drag: Bool = false,
  start: Point,
  last: Point,
  swept_degrees: F64 = 0.0,
  // This is how much of the sweep is in the angle already. It's less at the end of the range.
  turned: Int = 0,
}

pub fn Twist.new(angle: Angle, start: Point) -> Twist {
  Twist { angle_before: angle, angle, start, last: start }
}

// A drift or a key may have turned the flower since the last move, so this goes on from `shown`.
pub fn Twist.move_to(edit self, point: Point, shown: Angle) {
  if not @is_drag { @angle_before = shown }
  cross = @last.x * point.y - @last.y * point.x
  dot = @last.x * point.x + @last.y * point.y
  @swept_degrees += cross.atan2(dot).to_degrees()
  @last = point
  if point.distance_squared(@start) > click_slack * click_slack { @is_drag = true }
  @angle = if @is_drag { angles.nudged(shown, @wanted_change() - @turned) } else { shown }
  @turned += @angle - shown
}

// Seed n moves n times as far as the angle does, and it lies about √n from the center.
fn Twist.wanted_change(self) -> Int {
  seed = max(innermost_handle, @start.distance_squared(Point { x: 0.0, y: 0.0 }))
  change = (@swept_degrees / seed * F64(angles.degree)).round()
  change.to_int_clamped(-angles.widest, angles.widest)
}
