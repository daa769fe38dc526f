// What an article reads as, once its broken words are whole. These are only for the claims.
part of articles

pub spec fn Article.shown(self, from: Int, to: Int) -> [u8] {
  decreases max(to - from, 0)

  if to <= from { [] } else { @shown(from, to - 1) + @shown_for(to - 1) }
}

// Outside a break each byte is shown as it is, and a break is shown as its joint.
pub spec fn Article.shown_for(self, at: Int) -> [u8] {
  byte = @text.bytes.get(at) else return []
  gap = @breaks.first_where(gap => gap.start <= at < gap.end) else return [byte]
  if at == gap.start { gap.joint.bytes } else { [] }
}

// A place in the shown text is as far past the last break before it as it is in the printed one.
pub spec fn Article.place_in_print(self, at: Int) -> Int {
  gap = @breaks.last_where(gap => @shown(0, gap.end).size <= at) else return at
  gap.end + at - @shown(0, gap.end).size
}

pub spec fn Article.has_whole_ends(self, ends: [Size]) -> Bool {
  ends.size == @breaks.size and every at, end in ends { end == @shown(0, @breaks[at].end).size }
}

// No phrase lands on other words: whatever is printed outside a break is placed just where it was.
pub proof fn Article.place_is_kept(self, place: Size) {
  require place <= @text.size and every gap in @breaks { place < gap.start or gap.end <= place }

  claim @place_in_print(@shown(0, place).size) == place

  prove every gap in @breaks {
    if place < gap.start { @shown(0, place).size < @shown(0, gap.end).size }
  } by {
    @shown_grows(place + 1, gap.end)
  }

  @plain_part(0, @breaks.last_where(gap => gap.end <= place)?.end else 0, place)
}

proof fn Article.shown_grows(self, start: Int, end: Int) {
  claim if start <= end { @shown(0, start).size <= @shown(0, end).size }
  decreases max(end - start, 0)

  if start < end { @shown_grows(start, end - 1) }
}

proof fn Article.plain_part(self, from: Int, start: Int, end: Int) {
  require 0 <= from <= start <= end <= @text.size
  require start == end or every gap in @breaks { gap.end <= start or end <= gap.start }

  claim @shown(from, end) == @shown(from, start) + @text.bytes[start..end]
  decreases end - start

  if start < end { @plain_part(from, start, end - 1) }
}

proof fn Article.broken_part(self, from: Int, at: Size, end: Int) {
  require at < @breaks.size and 0 <= from <= end <= @text.size
  require @breaks[at].start < end <= @breaks[at].end

  claim @shown(from, end)
    == if from <= @breaks[at].start {
      @shown(from, @breaks[at].start) + @breaks[at].joint.bytes
    } else {
      []
    }

  decreases end

  if max(from, @breaks[at].start + 1) < end { @broken_part(from, at, end - 1) }
}
