// What the tests of several modules share.
import ./clearing { StoreLimit }
import ./finder { Outcome, Settings }
import ./layout { Alignment }
import ./source { Source }

// These two do what the command does with this text as its standard input.
pub fn check_text(text: Str, max_alignment: Alignment = 8, max_stores: StoreLimit = 3) -> Outcome {
  finder.check(Source.new("<stdin>", text), Settings { max_alignment, max_stores })
}

pub fn fix_text(text: Str, max_alignment: Alignment = 8, max_stores: StoreLimit = 3) -> Outcome {
  finder.fix(Source.new("<stdin>", text), Settings { max_alignment, max_stores })
}

// Returns each text of up to `count` pieces.
pub fn texts_of(pieces: [Str], count: Int) -> List<Text> {
  if count == 0 { return [""] }
  longer = texts_of(pieces, count - 1).flat_map(start => pieces.map(piece => start + piece))
  [""] + longer
}
