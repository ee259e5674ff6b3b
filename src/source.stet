// A source file's text, and how a report refers to a part of it.
import scan
import ./span { Span }
import ./tokens

pub type Source { pub readonly name: Str, pub readonly text: Str, lines: scan.LineIndex }

pub fn Source.new(name: Str, text: Str) -> Source {
  Source { name, text, lines: scan.LineIndex.new(text) }
}

pub fn Source.line_at(self, offset: Size) -> Int { @lines.line_at(offset) }

// Returns some code on one line, without its comments or its closing semicolon.
pub fn Source.quote(self, span: Span) -> Text {
  tokens.on_one_line(@text[span.start..span.end].trim_suffix(";"))
}
