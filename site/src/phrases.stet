// How much of an arm or a stretch is played, before the player starts it again or moves on.
import ./seeds { Seed }
import ./spans { Span, innermost }

pub table PhraseLength | title: Str | most_seeds: Int? {
  full                 | "Full"     | none
  four                 | "4"        | 4
  six                  | "6"        | 6
  eight                | "8"        | 8
}

// Whether a phrase that begins at the seed `start` is long enough to get as far out as `seed`.
pub spec fn reaches(length: PhraseLength, family: Int, start: Int, seed: Int) -> Bool {
  match length {
    :full => true
    :four => seed <= start + 3 * family
    :six => seed <= start + 5 * family
    :eight => seed <= start + 7 * family
  }
}

// A phrase never outruns its span, so it ends early at the rim or at the end of a stretch.
pub fn PhraseLength.phrase_of(self, span: Span) -> Span {
  claim result.arm == span.arm and result.inner == span.inner
  claim if self is :full { result == span }
  claim every seed: Seed {
    result.has(seed) == (span.has(seed) and reaches(self, span.arm.family, innermost(span), seed))
  }

  most = @most_seeds else return span
  Span { ..span, outer: min(span.outer, span.inner + most - 1) }
}

// The length as it's written in a link.
pub fn PhraseLength.word(self) -> Text { @title.lower_ascii() }

// A link may have been cut short or edited, and then it gets Full.
pub fn parse(word: Str) -> PhraseLength {
  PhraseLength.all.first_where(length => length.word() == word) else :full
}
