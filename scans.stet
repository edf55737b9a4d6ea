// What a scanner made of one page.

import ./marks { Marks }

// Higher is more plausible. A record's score is the sum of its characters' scores, and 32 bits for
// each leave room for that sum.
pub type Score = Int where -(1 << 31) <= it < 1 << 31

pub data Alternative { char: Char, score: Score }

pub fn Alternative.new(char: Char, score: Score) -> Alternative { Alternative { char, score } }

// The index counts a field's characters from 0.
pub data Position { field: Text, index: Size }

Position is Shown {
  fn text(self) -> Text { "character {@index + 1} of {@field}" }
}

pub type Scan {
  // For each field, the alternatives at each of its positions, in any order.
  pub readonly fields: Map<Text, List<List<Alternative>>>,
  marks: Marks,
}

Scan is Equal

pub type ScanError =
  | missing_field(Text)
  | unknown_field(Text)
  | unknown_position(Position)
  | limit_on_unknown_field(Text)

ScanError is Shown {
  fn text(self) -> Text {
    match self {
      :missing_field(name) => "the scan lacks the field {name}"
      :unknown_field(name) => "the scan has a field {name}, and the form doesn't"
      :unknown_position(position) => "the scan has no {position}"
      :limit_on_unknown_field(name) => "there's a limit for {name}, which isn't a field"
    }
  }
}

pub fn Scan.new() -> Scan {
  claim every position: Position { not result.is_illegible(position) }

  Scan { fields: Map(), marks: Marks() }
}

pub fn Scan.set(edit self, field: Str, take positions: List<List<Alternative>>) {
  claim @fields.get(field) == old positions and @differs_only_in(old self, field)
  claim @has_lost_the_marks_in(old self, field)

  @fields[field] = positions
  @marks.clear_field(field)
}

// Gives a field one alternative at each position, with a score of 0.
pub fn Scan.set_text(edit self, field: Str, text: Str) {
  claim @differs_only_in(old self, field) and @has_lost_the_marks_in(old self, field)
  claim @fields.get(field) is some(positions)
    and positions.size == text.char_count()
    and every index, char in text.chars.remaining() { is_certain(positions[index], char) }

  @set(field, text.char_list().map(certainly))
}

// Adds an alternative to a position that the scan already has.
pub fn Scan.offer(edit self, field: Str, index: Size, char: Char, score: Score) fails ScanError {
  claim succeeds == ((old self).at(field, index) is not none)
  claim if fails { @fields == old @fields } else { @differs_only_at(old self, field, index) }
  claim if (old self).at(field, index) is some(earlier) {
    @at(field, index) is some(now) and now == earlier + [Alternative { char, score }]
  }

  claim identical(@marks, old @marks)

  edit alternatives = @at(field, index) else fail :unknown_position(Position { field, index })
  alternatives.push(Alternative { char, score })
}

// Records what a person saw, in place of all that the scanner offered there.
pub fn Scan.confirm(edit self, position: Position, char: Char) fails ScanError {
  claim succeeds == ((old self).at(position.field, position.index) is not none)
  claim if fails {
    @fields == old @fields
  } else {
    @differs_only_at(old self, position.field, position.index)
  }

  claim if succeeds {
    @at(position.field, position.index) is some(now) and is_certain(now, char)
  }

  claim every other: Position {
    @is_illegible(other) == ((old self).is_illegible(other) and (fails or other != position))
  }

  edit alternatives = @at(position.field, position.index) else fail :unknown_position(position)
  alternatives = certainly(char)
  @marks.clear_at(position)
}

// Records that a person couldn't read the character either, so that they're sent elsewhere. The
// mark stays until the position is confirmed or its field is set anew.
pub fn Scan.mark_illegible(edit self, position: Position) fails ScanError {
  claim succeeds == ((old self).at(position.field, position.index) is not none)
  claim identical(@fields, old @fields)
  claim every other: Position {
    @is_illegible(other) == ((old self).is_illegible(other) or (succeeds and other == position))
  }

  if @at(position.field, position.index) is none { fail :unknown_position(position) }
  @marks.add(position)
}

pub fn Scan.is_illegible(self, position: Position) -> Bool { @marks.has(position) }

// This isn't a method, so that the package's users don't see it.
pub fn marks_of(scan: Scan) -> read Marks { scan.marks }

pub fn Scan.at(self, field: Str, index: Size) -> edit List<Alternative>? {
  edit positions = try @fields.get(field)
  positions.get(index)
}

fn certainly(char: Char) -> List<Alternative> { [Alternative { char, score: 0 }] }

spec fn is_certain(offered: [Alternative], char: Char) -> Bool {
  offered is [only] and only.char == char and only.score == 0
}

spec fn Scan.differs_only_in(self, before: Scan, field: Str) -> Bool {
  every other: Text {
    other == field or @fields.get(other) == before.fields.get(other)
  }
}

spec fn Scan.has_lost_the_marks_in(self, before: Scan, field: Str) -> Bool {
  every position: Position {
    @is_illegible(position) == (before.is_illegible(position) and position.field != field)
  }
}

spec fn Scan.differs_only_at(self, before: Scan, field: Str, index: Size) -> Bool {
  @differs_only_in(before, field)
    and @fields.get(field) is some(now)
    and before.fields.get(field) is some(earlier)
    and now.size == earlier.size
    and every other in 0..now.size { other == index or now[other] == earlier[other] }
}
