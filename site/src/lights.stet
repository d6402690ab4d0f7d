// What's being heard at this moment. Notes are sent to the speaker early, so each one is held
// back here until it's due.
import ./arms { Arm }
import ./band
import ./ensemble { Part, Seat }
import ./garden
import ./performance { Pluck }
import ./spans { Span }
import ./speaker

// `at` is when the pluck sounds, and `seconds` is how long it is until that player's next one.
pub data Flash { pluck: Pluck, at: F64, seconds: F64 }

pub const glow_seconds = 1.6

var waiting = List<Flash>()
var latest = Map<Seat, Flash>()
pub var glowing = List<Flash>()
pub var now = 0.0

pub fn add(flash: Flash) {
  // A hidden tab gets no frames, so without this its flashes would pile up.
  catch_up()
  @waiting.push(flash)
}

pub fn clear() {
  @waiting.clear()
  @latest.clear()
}

pub fn forget_all_but(seats: [Seat]) {
  @latest.retain((seat, _) => seats.has(seat))
  @waiting.retain(flash => seats.has(flash.pluck.part.seat))
}

// What a part last played, unless it has moved to another arm or path since.
fn last_heard(part: Part) -> Flash? {
  flash = try @latest.get(part.seat)
  if part.has_arm_and_path_of(flash.pluck.part) { flash } else { none }
}

// The phrase that a part is on, as it is at the present angle and length.
pub fn phrase_of(part: Part) -> Span? {
  seed = last_heard(part)?.pluck.seed else part.arm.first
  arm = Arm.through(seed, part.arm.family)
  band.phrase_length.phrase_of(try part.path.span(garden.flower, arm))
}

// What a part last played, unless a new angle or length has left that seed out of its phrase.
pub fn last_heard_in(part: Part, phrase: Span) -> Flash? {
  flash = try last_heard(part)
  if phrase.has(flash.pluck.seed) { flash } else { none }
}

fn catch_up() {
  time = speaker.now()
  for flash in @waiting.filter(it => it.at <= time) {
    @latest[flash.pluck.part.seat] = flash
    if flash.pluck.note is not :rest { @glowing.push(flash) }
  }

  @waiting.retain(flash => flash.at > time)
  @glowing.retain(flash => flash.at > time - glow_seconds)
  @now = time
}

live is_anything_moving = not @waiting.is_empty()
  or not @glowing.is_empty()
  or @latest.any((_, flash) => @now < flash.at + flash.seconds)

task animate {
  run while @is_anything_moving

  loop {
    _ = await Window.next_frame()
    catch_up()
  }
}
