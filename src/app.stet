// The state of the interface, and what the user can do to it.
import ./form { Field, Form }
import ./measure { Datum, Thickness }

pub data App { depth: Thickness, datum: Datum = :surface }

// A new sheet begins by asking how deep the pit is.
pub type Stage = opening(Form) | recording(App)

pub fn Stage.new() -> Stage {
  depth = Field { label: "Pit depth", hint: "In cm, from the surface to the floor." }
  :opening(Form { title: "New pit", fields: [depth] })
}

pub fn App.switch_datum(edit self) { @datum = @datum.other() }
