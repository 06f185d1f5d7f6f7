// Why a request was refused. A refused request changes nothing.
pub type Refusal = unknown_command | usage(form: Text) | bad_value(expected: Text)

// One word for programs, and then a sentence for people.
pub fn Refusal.explain(self) -> Text {
  match self {
    :unknown_command => "unknown that isn't a command"
    :usage(form) => "usage {form}"
    :bad_value(expected) => "value expected {expected}"
  }
}
