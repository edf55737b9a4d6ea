// A group of fields that checks connect, and what its combinations spell and score.
//
// A combination is written as `ranks`: for each of a group's slots, the index of one of its
// options.

import ../pages { chars_of, same_chars_same_text }
import ../rules/checks { code_in }
import ../rules/forms { Constraint }
import ../scans { Alternative }
import ./slots { Slot }

// The slots that one field takes up.
pub data Span { start: Size, end: Size } where start <= end

// A constraint, with the span of each of its fields. The scope lists the slots in those spans.
pub type Link {
  pub readonly constraint: Constraint,
  pub readonly spans: List<Span>,
  pub readonly scope: List<Size>,
}
  claim every span in @spans {
    every slot in span.start..span.end { @scope.has(slot) }
  }
  claim @scope.map(slot => Int(slot)) == slots_in(@spans)

// The spans are keyed by a field's index in the form.
pub data Group { slots: List<Slot> = [], spans: Map<Size, Span> = Map(), links: List<Link> = [] }

pub fn Link.new(constraint: Constraint, spans: Map<Size, Span>) -> Link {
  claim identical(result.constraint, constraint) and result.is_placed_by(spans)

  var own = List<Span>(), scope = List<Size>()
  for field in constraint.fields {
    span = spans.get(field) else panic("a check's fields are in one group")
    own.push(span)
    for slot in span.start..span.end { scope.push(slot) }
  }

  Link { constraint, spans: own, scope }
}

pub fn Group.all_slots(self) -> List<Size> {
  claim result.size == @slots.size and every index, slot in result { slot == index }

  List.filled_by(@slots.size, slot => Size(slot))
}

pub fn Group.first_choices(self) -> List<Size> { List.filled(@slots.size, Size(0)) }

pub fn Group.score(self, ranks: [Size]) -> Int {
  claim result == @exact_score(ranks)

  var total = 0
  for index, slot in @slots { total += slot.options[ranks[index]].score }

  total
}

pub fn Group.char(self, slot: Size, ranks: [Size]) -> Char {
  @slots[slot].options[ranks[slot]].char
}

pub fn Group.text(self, span: Span, ranks: [Size]) -> Text {
  claim chars_of(result) == @spelling(span, ranks)

  var text = ""
  for slot in span.start..span.end {
    invariant chars_of(text) == range_list(span.start, slot).map(at => @option_at(at, ranks).char)

    text.push_char(@char(slot, ranks))
  }

  text
}

// The index of the first link that a combination fails, or none if it's valid.
pub fn Group.conflict(self, ranks: [Size]) -> Size? {
  proved require @has(ranks)
  claim match result {
    some(index) => index < @links.size and not @satisfies(@links[index], ranks)
    none => @is_valid(ranks)
  }

  for index, link in @links {
    if not @passes(link, ranks) { return index }
  }

  none
}

fn Group.passes(self, link: Link, ranks: [Size]) -> Bool {
  claim result == @satisfies(link, ranks)

  texts = link.spans.map(span => @text(span, ranks))
  proof verdict_on_spelling(self, link, ranks, texts)
  link.constraint.passes(texts)
}

// Claims about a search are written in these terms.

spec fn slots_in(spans: [Span]) -> [Int] {
  spans.flat_map(span => range_list(span.start, span.end))
}

pub spec fn Link.is_placed_by(self, spans: Map<Size, Span>) -> Bool {
  @spans.size == @constraint.fields.size
    and every at, field in @constraint.fields { spans.get(field) == @spans[at] }
}

// Whether the ranks pick one option for each slot.
pub spec fn Group.has(self, ranks: [Size]) -> Bool {
  ranks.size == @slots.size
    and every slot in 0..ranks.size { ranks[slot] < @slots[slot].options.size }
}

pub spec fn Group.is_valid(self, ranks: [Size]) -> Bool {
  @has(ranks) and every link in @links { @satisfies(link, ranks) }
}

pub spec fn Group.satisfies(self, link: Link, ranks: [Size]) -> Bool {
  opaque
  any texts: List<Text> {
    @spells(link, ranks, texts) and link.constraint.accepts(texts)
  }
}

// Whether these are the texts that the combination gives to the link's fields.
pub spec fn Group.spells(self, link: Link, ranks: [Size], texts: [Text]) -> Bool {
  texts.size == link.spans.size
    and every at, span in link.spans { chars_of(texts[at]) == @spelling(span, ranks) }
}

pub spec fn Group.spelling(self, span: Span, ranks: [Size]) -> [Char] {
  range_list(span.start, span.end).map(slot => @option_at(slot, ranks).char)
}

pub spec fn Group.exact_score(self, ranks: [Size]) -> Int {
  range_list(0, @slots.size).sum(at => @score_at(at, ranks))
}

pub spec fn Group.score_at(self, slot: Int, ranks: [Size]) -> Int { @option_at(slot, ranks).score }

// A definition needs a value for every input, but no valid combination gets the stand-in.
pub spec fn Group.option_at(self, slot: Int, ranks: [Size]) -> Alternative {
  if 0 <= slot < min(@slots.size, ranks.size) and ranks[slot] < @slots[slot].options.size {
    @slots[slot].options[ranks[slot]]
  } else {
    Alternative { char: ' ', score: 0 }
  }
}

pub proof fn verdict_on_spelling(group: Group, link: Link, ranks: [Size], texts: [Text]) {
  require group.spells(link, ranks, texts)
  claim group.satisfies(link, ranks) == link.constraint.accepts(texts)

  prove every other: List<Text> {
    if group.spells(link, ranks, other) { other == texts }
  } by {
    prove every at in 0..texts.size { other[at] == texts[at] } by {
      same_chars_same_text(other[at], texts[at])
    }
  }
}

// Joined together, a link's texts have a character for each slot of its scope.
pub proof fn the_scope_spells_the_code(group: Group, link: Link, ranks: [Size], texts: [Text]) {
  require group.spells(link, ranks, texts)
  claim code_in(texts) == link.scope.map(slot => group.option_at(slot, ranks).char)

  spans_spell_the_code(group, link.spans, ranks, texts)
}

proof fn spans_spell_the_code(group: Group, spans: [Span], ranks: [Size], texts: [Text]) {
  require texts.size == spans.size
  require every at, span in spans { chars_of(texts[at]) == group.spelling(span, ranks) }
  claim code_in(texts) == slots_in(spans).map(slot => group.option_at(slot, ranks).char)

  if spans.size > 0 {
    spans_spell_the_code(group, spans[..spans.size - 1], ranks, texts[..spans.size - 1])
  }
}

// A check can't tell two combinations apart if they agree on the slots that it reads.
pub proof fn only_scope_matters(group: Group, link: Link, a: [Size], b: [Size]) {
  require group.has(a), group.has(b)

  spec agree = every slot in link.scope { slot >= a.size or a[slot] == b[slot] }
  claim if agree { group.satisfies(link, a) == group.satisfies(link, b) }

  prove if agree {
    every span in link.spans { group.spelling(span, a) == group.spelling(span, b) }
  } by {
    prove every span in link.spans { group.spelling(span, a) == group.spelling(span, b) } by {
      prove every slot in span.start..span.end {
        group.option_at(slot, a) == group.option_at(slot, b)
      }
    }
  }
}

// A combination that's nowhere ahead of a corner loses at least what it loses at any one slot.
pub proof fn later_ranks_score_less(group: Group, corner: [Size], ranks: [Size], slot: Size) {
  require group.has(corner), group.has(ranks), slot < ranks.size
  require every at in 0..ranks.size { corner[at] <= ranks[at] }
  claim group.exact_score(corner) - group.exact_score(ranks)
    >= group.score_at(slot, corner) - group.score_at(slot, ranks)

  prove every at in 0..ranks.size { group.score_at(at, ranks) <= group.score_at(at, corner) }
}

pub proof fn one_change_in_score(group: Group, a: [Size], b: [Size], slot: Size) {
  require group.has(a), group.has(b), slot < a.size
  require every at in 0..a.size { at == slot or a[at] == b[at] }
  claim group.exact_score(a) - group.exact_score(b)
    == group.score_at(slot, a) - group.score_at(slot, b)
}
