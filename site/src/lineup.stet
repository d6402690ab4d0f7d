// An ensemble as it's written in a link, such as "sky.harp.1.8.round_mint.bass.4.13". A part that
// names no path plays its whole arm.
import ./arms { Arm }
import ./ensemble { Ensemble, Part, Seat }
import ./paths { Path }
import ./spirals { Family }
import ./strings { Instrument }

pub fn written(chosen: Ensemble) -> Text { chosen.choices.map(written_part).join("_") }

fn written_part(part: Part) -> Text {
  path = if part.path is :whole { "" } else { ".{part.path.name}" }
  "{part.seat.name}.{part.instrument.name}.{part.arm.first + 1}.{part.arm.family}{path}"
}

// A link may have been cut short or edited, so this skips any part that it can't read.
pub fn parse(text: Str) -> Ensemble {
  var chosen = Ensemble()
  for word in text.split('_') {
    if parse_part(word) is some(part) { chosen.put(part) }
  }

  chosen
}

fn parse_part(word: Str) -> Part? {
  fields = word.split('.').list()
  [seat, instrument, number_text, family_text, ..] = fields else return none
  family = try Family.of(try family_text.to_int())
  number = try number_text.to_int()
  if not (1 <= number <= family) { return none }
  Part {
    seat: try Seat.from_name(seat),
    instrument: try Instrument.from_name(instrument),
    arm: Arm { family, first: number - 1 },
    path: Path.from_name(fields[4..].join(".")) else :whole,
  }
}
