// A field sheet is a pit, and the ruler that its positions are typed and shown on.
import json { Json }
import ./measure { Datum, Length, Span, plain }
import ./pit { Pit }

pub data Sheet { datum: Datum = :surface, pit: Pit }

pub Sheet is Json {
  is_saved = true
  datum as "shown_from"
}

pub fn Sheet.switch_datum(edit self) {
  claim @pit == old @pit and @datum != old @datum

  @datum = @datum.other()
}

pub fn Sheet.position(self, depth: Length) -> Length {
  claim result == if @datum is :surface { depth } else { @pit.depth - depth }

  @datum.position(depth, @pit.depth)
}

pub fn Sheet.near_edge(self, span: Span) -> Length {
  claim result == if @datum is :surface { span.top } else { @pit.depth - span.bottom }

  @datum.near_edge(span, @pit.depth)
}

// Writes a span as the ruler reads it, with the smaller number first.
pub fn Sheet.span_text(self, span: Span) -> Text {
  near_edge = @near_edge(span)
  "{plain(near_edge)}–{plain(near_edge + span.thickness())}"
}
