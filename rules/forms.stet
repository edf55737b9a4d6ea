// A kind of page: its fields, and the checks that connect them.

import ./checks { Check, Mistake, format_check }
import ./formats { Format }

pub data Field { name: Text, format: Format }

pub fn Field.new(name: Str, take format: Format) -> Field { Field { name, format } }

// The constraints begin with one for each field's format, so a caller who stops at the first that
// fails never gives a check a field that doesn't fit.
pub type Form { pub readonly fields: List<Field>, constraints: List<Constraint> }

// A check whose fields have been looked up. They're indexes into the form's fields.
pub type Constraint {
  pub readonly check: Check,
  pub readonly fields: List<Size>,
  formats: List<Format>,
}

// Each case has the name of the field or the check that's at fault.
pub type FormError =
  | duplicate_field(Text)
  | unknown_field(Text)
  | bad_date_layout(Text)
  | bad_check(Text, Mistake)

FormError is Shown {
  fn text(self) -> Text {
    match self {
      :duplicate_field(name) => "two fields are named {name}"
      :unknown_field(name) => "a check names {name}, which isn't a field"
      :bad_date_layout(name) => "the layout of {name} needs one YYYY or YY, one MM and one DD"
      :bad_check(name, mistake) => "the check \"{name}\" {mistake.message}"
    }
  }
}

// A mistake in a form is refused here, since it would otherwise look like a page that can't be
// read.
pub fn Form.new(take fields: List<Field>, take checks: List<Check> = []) -> Form fails FormError {
  var indexes = Map<Text, Size>()
  for index, field in fields {
    if indexes.has(field.name) { fail :duplicate_field(field.name) }
    if not field.format.is_well_formed() { fail :bad_date_layout(field.name) }
    indexes[field.name] = index
  }

  var constraints = List<Constraint>()
  for check in fields.map(field => format_check(field.name)) + checks {
    used = check.fields.map(name => indexes.get(name) else fail FormError.unknown_field(name))
    formats = used.map(index => fields[index].format)
    if check.mistake(formats) is some(mistake) { fail :bad_check(check.name, mistake) }
    constraints.push(Constraint { check, fields: used, formats })
  }

  Form { fields, constraints }
}

// This isn't a method, so that the package's users don't see it.
pub fn constraints_of(form: Form) -> [Constraint] { form.constraints }

// Takes the texts of the constraint's own fields.
pub fn Constraint.passes(self, texts: [Text]) -> Bool { @check.passes(@formats, texts) }

// Whether a record, with a text for each field in the form's order, fits every format and passes
// every check.
pub fn Form.passes(self, texts: [Text]) -> Bool {
  texts.size == @fields.size
    and @constraints.all(
      constraint => constraint.passes(constraint.fields.map(field => texts[field]))
    )
}
