// What a scanner made of one page.

// Higher is more plausible. A record's score is the sum of its characters' scores, and 32 bits for
// each leave room for that sum.
pub type Score = Int where -(1 << 31) <= it < 1 << 31

pub data Alternative { char: Char, score: Score }

pub fn Alternative.new(char: Char, score: Score) -> Alternative { Alternative { char, score } }

// The index counts a field's characters from 0.
pub data Position { field: Text, index: Size }

Position is Shown {
  fn text(self) -> Text { "character {@index + 1} of {@field}" }
}

// For each field, the alternatives at each of its positions, in any order.
pub type Scan { pub readonly fields: Map<Text, List<List<Alternative>>> }

pub type ScanError = missing_field(Text) | unknown_field(Text) | unknown_position(Position)

ScanError is Shown {
  fn text(self) -> Text {
    match self {
      :missing_field(name) => "the scan lacks the field {name}"
      :unknown_field(name) => "the scan has a field {name}, and the form doesn't"
      :unknown_position(position) => "the scan has no {position}"
    }
  }
}

pub fn Scan.new() -> Scan { Scan { fields: Map() } }

pub fn Scan.set(edit self, field: Str, take positions: List<List<Alternative>>) {
  @fields[field] = positions
}

// Gives a field one alternative at each position, with a score of 0.
pub fn Scan.set_text(edit self, field: Str, text: Str) {
  @set(field, text.chars.map(char => certainly(char)))
}

// Adds an alternative to a position that the scan already has.
pub fn Scan.offer(edit self, field: Str, index: Size, char: Char, score: Score) fails ScanError {
  edit alternatives = @at(field, index) else fail :unknown_position(Position { field, index })
  alternatives.push(Alternative { char, score })
}

// Records what a person saw, in place of all that the scanner offered there.
pub fn Scan.confirm(edit self, position: Position, char: Char) fails ScanError {
  edit alternatives = @at(position.field, position.index) else fail :unknown_position(position)
  alternatives = certainly(char)
}

pub fn Scan.at(self, field: Str, index: Size) -> edit List<Alternative>? {
  edit positions = try @fields.get(field)
  positions.get(index)
}

fn certainly(char: Char) -> List<Alternative> { [Alternative { char, score: 0 }] }
