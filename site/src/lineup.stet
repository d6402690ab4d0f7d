// An ensemble as it's written in a link, such as "sky.harp.1.8_mint.bass.4.13".
import ./arms { Arm }
import ./ensemble { Ensemble, Part, Seat }
import ./spirals { Family }
import ./strings { Instrument }

pub fn written(chosen: Ensemble) -> Text { chosen.choices.map(written_part).join("_") }

fn written_part(part: Part) -> Text {
  "{part.seat.name}.{part.instrument.name}.{part.arm.first + 1}.{part.arm.family}"
}

// A link may have been cut short or edited, so this skips any part that it can't read.
pub fn parse(text: Str) -> Ensemble {
  var chosen = Ensemble()
  for word in text.split('_') {
    if parse_part(word) is some(part) { chosen.put(part) }
  }

  chosen
}

fn parse_part(word: Str) -> Part? {
  [seat, instrument, number_text, family_text] = word.split('.').list() else return none
  family = try Family.of(try family_text.to_int())
  number = try number_text.to_int()
  if not (1 <= number <= family) { return none }
  Part {
    seat: try Seat.from_name(seat),
    instrument: try Instrument.from_name(instrument),
    arm: Arm { family, first: number - 1 },
  }
}
