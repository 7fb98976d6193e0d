// Describes where a term was found.

import ./phrases { Phrase }

// The bytes of a text from `start` up to but not including `end`.
pub data Span { start: Size, end: Size } where start <= end

pub data Occurrence {
  start: Size,
  end: Size,
  phrase: Size,  // Its position among the phrases of the Index.
  word_count: Size,  // How many words the phrase has, even if the text runs them together.
  gaps: List<Span>,  // Where the text shows that one of those words ends and the next begins.
  joins_numbers: Bool = false,  // As "Android44" does those of "Android 4.4".
} where start < end

// Whether the occurrence and its gaps can be cut from the text, one after another.
pub spec fn Occurrence.is_in(self, text: [u8]) -> Bool {
  text.is_boundary(@start)
    and text.is_boundary(@end)
    and @gaps.size < @word_count
    and are_in(@gaps, text, @start, @end)
}

pub spec fn Occurrence.is_of(self, all: [Phrase]) -> Bool {
  @phrase < all.size and @word_count == all[@phrase].words.size
}

pub spec fn are_in(gaps: [Span], text: [u8], start: Int, end: Int) -> Bool {
  every at, gap in gaps {
    gap.is_in(text)
      and start <= gap.start
      and gap.end <= end
      and (at == 0 or gaps[at - 1].end <= gap.start)
  }
}

pub spec fn Span.is_in(self, text: [u8]) -> Bool {
  text.is_boundary(@start) and text.is_boundary(@end)
}
