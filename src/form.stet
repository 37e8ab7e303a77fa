// A form is a few fields of text that are typed in and then read together.
import ./measure { Cm, Length, Thickness, max_length, plain }

// A field that's left empty stands for its `default`, which is shown dimmed in its place.
pub data Field { label: Text, hint: Text, default: Text = "", typed: Text = "" }

// Why an entry wasn't accepted, and the field to go back to.
pub data Refusal { field: Size, message: Text }

pub data Form { title: Text, fields: List<Field>, refusal: Refusal? = none }

pub fn Form.answer(self, field: Size) -> Str {
  typed = @fields[field].typed.trim()
  if typed.is_empty() { @fields[field].default } else { typed }
}

// Refuses a field, with a message that carries on from its label.
pub fn Form.refuse(self, field: Size, reason: Str) -> Refusal {
  Refusal { field, message: "{@fields[field].label} {reason}." }
}

// A number that has too many places is refused, and never rounded.
pub fn Form.number<D: Decimal>(self, field: Size) -> D {
  answer = @answer(field)
  if answer.is_empty() { fail @refuse(field, "is needed") }
  D.read(answer) else fail @refuse(field, "must be a number, in steps of {D.units(1).text()}")
}

pub fn Form.length(self, field: Size) -> Length {
  claim if succeeds { result == @number<Cm>(field) }

  Length.of(@number<Cm>(field)) else fail @refuse(field, "must be 0 to {plain(max_length)} cm")
}

pub fn Form.thickness(self, field: Size) -> Thickness {
  claim if succeeds { result == @number<Cm>(field) }

  Thickness.of(@number<Cm>(field)) else fail @refuse(field, "must be 0.1 to {plain(max_length)} cm")
}
