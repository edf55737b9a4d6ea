// A kind of page: its fields, and the checks that connect them.

import ./checks { Check, Mistake, Rule, format_check }
import ./formats { Format, Matcher }

pub data Field { name: Text, format: Format }

pub fn Field.new(name: Str, take format: Format) -> Field { Field { name, format } }

// The constraints begin with one for each field's format, so a caller who stops at the first that
// fails never gives a check a field that doesn't fit.
pub type Form {
  pub readonly fields: List<Field>,
  // They're shared, since each page takes a copy of the constraints, and a format can be large.
  matchers: List<Frozen<Matcher>>,
  constraints: List<Constraint>,
}
  claim @matchers.size == @fields.size
    and every index, field in @fields { @matchers[index].format == field.format }
  claim every j in 0..@fields.size {
    every i in 0..j { @fields[i].name != @fields[j].name }
  }
  claim every constraint in @constraints { constraint.is_looked_up_in(@fields, @matchers) }
  claim @fields.size <= @constraints.size and every index in 0..@fields.size {
    @constraints[index].check.is_format() and @constraints[index].fields == [index]
  }

// A check whose fields have been looked up. They're indexes into the form's fields.
pub type Constraint {
  pub readonly check: Check,
  pub readonly fields: List<Size>,
  matchers: List<Frozen<Matcher>>,
  rule: Frozen<Rule>,
}
  claim @check.has_rule(@rule.value)

// Each case has the name of the field or the check that's at fault.
pub type FormError =
  | duplicate_field(Text)
  | unknown_field(Text)
  | bad_date_layout(Text)
  | bad_pattern(Text)
  | bad_check(Text, Mistake)

FormError is Shown {
  fn text(self) -> Text {
    match self {
      :duplicate_field(name) => "two fields are named {name}"
      :unknown_field(name) => "a check names {name}, which isn't a field"
      :bad_date_layout(name) => "the layout of {name} needs one YYYY or YY, one MM and one DD"
      :bad_pattern(name) => "the pattern of {name} ends in a backslash that has nothing to escape"
      :bad_check(name, mistake) => "the check \"{name}\" {mistake.message}"
    }
  }
}

// A mistake in a form is refused here, since it would otherwise look like a page that can't be
// read.
pub fn Form.new(take fields: List<Field>, take checks: List<Check> = []) -> Form fails FormError {
  // No field or check is lost.
  claim if succeeds {
    identical(result.fields, old fields)
      and result.constraints.size == (old fields).size + (old checks).size
      and every index, check in old checks {
        identical(result.constraints[(old fields).size + index].check, check)
      }
  }

  var indexes = Map<Text, Size>()
  for index, field in fields {
    invariant every name, at in indexes { at < index and fields[at].name == name }
    invariant every at in 0..index { indexes.get(fields[at].name) == at }

    if indexes.has(field.name) { fail :duplicate_field(field.name) }
    match field.format.flaw() {
      some(:bad_pattern) => fail :bad_pattern(field.name)
      some(:bad_date_layout) => fail :bad_date_layout(field.name)
      none => {}
    }

    indexes[field.name] = index
  }

  matchers = fields.map(field => Frozen.of(Matcher(field.format)))
  var constraints = List<Constraint>()
  all = fields.map(field => format_check(field.name)) + checks
  for done, check in all {
    invariant constraints.size == done and every at, constraint in constraints {
      identical(constraint.check, all[at]) and constraint.is_looked_up_in(fields, matchers)
    }

    used = check.fields.map(name => indexes.get(name) else fail FormError.unknown_field(name))
    own = used.map(index => matchers[index])
    rule = check.rule_for(own) catch mistake { fail :bad_check(check.name, mistake) }
    constraints.push(Constraint { check, fields: used, matchers: own, rule })
  }

  Form { fields, matchers, constraints }
}

// These aren't methods, so that the package's users don't see them.
pub fn constraints_of(form: Form) -> [Constraint] { form.constraints }
pub fn matchers_of(form: Form) -> [Frozen<Matcher>] { form.matchers }

// Takes the texts of the constraint's own fields.
pub fn Constraint.passes(self, texts: [Text]) -> Bool { @rule.passes(@matchers, texts) }

// Whether a record, with a text for each field in the form's order, fits every format and passes
// every check.
pub fn Form.passes(self, texts: [Text]) -> Bool {
  claim result == @accepts(texts)

  texts.size == @fields.size and @constraints.all(constraint => constraint.passes_in(texts))
}

fn Constraint.passes_in(self, texts: [Text]) -> Bool {
  claim result == @holds_of(texts)

  @passes(@fields.map(field => texts[field]))
}

// Claims are written in these terms, which are false where a custom check would panic.

pub spec fn Form.accepts(self, texts: [Text]) -> Bool {
  texts.size == @fields.size and every constraint in @constraints { constraint.holds_of(texts) }
}

// Takes a whole record.
pub spec fn Constraint.holds_of(self, texts: [Text]) -> Bool {
  any own: List<Text> { @reads(texts, own) and @accepts(own) }
}

// Whether `own` has the texts of the constraint's fields.
pub spec fn Constraint.reads(self, texts: [Text], own: [Text]) -> Bool {
  own.size == @fields.size
    and every at, field in @fields { field < texts.size and own[at] == texts[field] }
}

pub spec fn Constraint.accepts(self, texts: [Text]) -> Bool {
  opaque
  @passes(texts) returns _ and @passes(texts)
}

// It reads the fields that its check names, in that order, and in their own formats.
pub spec fn Constraint.is_looked_up_in(self, fields: [Field], matchers: [Frozen<Matcher>]) -> Bool {
  @fields.size == @check.fields.size == @matchers.size and every at, index in @fields {
    index < fields.size == matchers.size
      and fields[index].name == @check.fields[at]
      and identical(matchers[index], @matchers[at])
  }
}

pub proof fn accepted_fields_fit(form: Form, texts: [Text], index: Size) {
  require form.accepts(texts), index < texts.size
  claim form.matchers[index].accepts(texts[index])
}

// A code that passes its check digit has a length that such a code can have.
pub proof fn accepted_codes_have_right_lengths(constraint: Constraint, texts: [Text]) {
  require constraint.accepts(texts)
  claim constraint.check.gets_right_length_from(texts)
}
