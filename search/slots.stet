// Narrows what was offered at each position to the characters that are worth trying, in order.

import ../pages { Page, best_score, offers }
import ../rules/formats { Matcher }
import ../rules/forms { Form, matchers_of }
import ../scans { Alternative, Position }

// A position, with the characters that it could hold, from the most plausible to the least. The
// field is an index into the form's fields.
pub type Slot {
  pub readonly field: Size,
  pub readonly position: Position,
  pub readonly options: List<Alternative>,
} where options.size > 0
  // As a `where`, this would compare each pair of options on every page.
  claim is_ranked(@options)

// A position where nothing that was offered suits its field's format. It can be mended if some
// other character would, which isn't so when the field has the wrong length.
pub data Hopeless { position: Position, can_be_mended: Bool }

pub spec fn Hopeless.is_true_to(self, form: Form, page: Page) -> Bool {
  any index, field in form.fields {
    @position.field == field.name
      and is_hopeless(form, page, index, @position.index)
      and (not @can_be_mended
        or matchers_of(form)[index].is_suited_by_something(@position.index, page[index].size))
  }
}

pub fn slots_of(form: Form, page: Page, field: Size) -> List<Slot> fails Hopeless {
  require field < page.size == form.fields.size
  claim if succeeds {
    result.size == page[field].size and every index, slot in result {
      slot.field == field and slot.position.index == index and slot.is_true_to(form, page)
    }
  }

  claim if fails Hopeless(hopeless) { hopeless.is_true_to(form, page) }

  (name, matcher) = (form.fields[field].name, matchers_of(form)[field])
  var slots = List<Slot>()
  for index, offered in page[field] {
    position = Position { field: name, index }
    options = options_among(offered, matcher.value, index, page[field].size)
    if options.is_empty() {
      fail Hopeless { position, can_be_mended: matcher.something_suits(index, page[field].size) }
    }

    slots.push(Slot { field, position, options })
  }

  slots
}

fn options_among(
  offered: [Alternative],
  matcher: Matcher,
  index: Size,
  width: Size,
) -> List<Alternative> {
  require index < width <= 1 << 48
  claim are_options_among(result, offered, matcher, index, width) and is_ranked(result)

  ranked(offered.filter(each => matcher.suits(each.char, index, width)))
}

// A character that's offered twice keeps only its higher score, or a record would be its own rival.
fn ranked(take alternatives: List<Alternative>) -> List<Alternative> {
  claim every option in result { (old alternatives).has(option) }
  claim every offered in old alternatives {
    any option in result {
      option.char == offered.char and option.score >= offered.score
    }
  }

  claim has_no_repeats(result) and is_ranked(result)

  alternatives.sort_by(each => (each.char, -each.score))
  alternatives.dedup_by(each => each.char)
  alternatives.sort_by(each => -each.score)
  alternatives
}

// The slot names a position of the page, and has that position's options.
pub spec fn Slot.is_true_to(self, form: Form, page: Page) -> Bool {
  index = @position.index
  @field < page.size == form.fields.size
    and index < page[@field].size
    and @position.field == form.fields[@field].name
    and are_options_among(
      @options,
      page[@field][index],
      matchers_of(form)[@field].value,
      index,
      page[@field].size,
    )
}

// The options have each offered character that suits the format, once, and with its best score.
// They have nothing that wasn't offered.
pub spec fn are_options_among(
  options: [Alternative],
  offered: [Alternative],
  matcher: Matcher,
  index: Int,
  width: Int,
) -> Bool {
  opaque
  has_no_repeats(options)
    and (every option in options {
      offers(offered, option.char) and option.score == best_score(offered, option.char)
    })
    and every each in offered {
      if matcher.is_suited_by(each.char, index, width) { offers(options, each.char) }
    }
}

spec fn is_ranked(options: [Alternative]) -> Bool {
  every j in 0..options.size {
    every i in 0..j { options[i].score >= options[j].score }
  }
}

pub spec fn has_no_repeats(options: [Alternative]) -> Bool {
  every j in 0..options.size {
    every i in 0..j { options[i].char != options[j].char }
  }
}

pub spec fn is_hopeless(form: Form, page: Page, field: Int, index: Int) -> Bool {
  0 <= field < page.size == form.fields.size
    and 0 <= index < page[field].size
    and every each in page[field][index] {
      not matchers_of(form)[field].is_suited_by(each.char, index, page[field].size)
    }
}
