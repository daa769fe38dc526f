// What an article reads as, once its broken words are whole. These are only for the claims.
part of articles

pub spec fn Article.shown(self, from: Int, to: Int) -> [u8] {
  decreases max(to - from, 0)

  if to <= from { [] } else { @shown(from, to - 1) + @shown_for(to - 1) }
}

// Outside a break each byte is shown as it is, and a break is shown as its joint.
pub spec fn Article.shown_for(self, at: Int) -> [u8] {
  byte = @text.bytes.get(at) else return []
  gap = @breaks.first_where(gap => gap.start <= at < gap.end) else return [byte]
  if at == gap.start { gap.joint.bytes } else { [] }
}

proof fn Article.plain_part(self, from: Int, start: Int, end: Int) {
  require 0 <= from <= start <= end <= @text.size
  require start == end or every gap in @breaks { gap.end <= start or end <= gap.start }

  claim @shown(from, end) == @shown(from, start) + @text.bytes[start..end]
  decreases end - start

  if start < end { @plain_part(from, start, end - 1) }
}

proof fn Article.broken_part(self, from: Int, at: Size, end: Int) {
  require at < @breaks.size and 0 <= from <= end <= @text.size
  require @breaks[at].start < end <= @breaks[at].end

  claim @shown(from, end)
    == if from <= @breaks[at].start {
      @shown(from, @breaks[at].start) + @breaks[at].joint.bytes
    } else {
      []
    }

  decreases end

  if max(from, @breaks[at].start + 1) < end { @broken_part(from, at, end - 1) }
}
