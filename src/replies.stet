// Words the replies. Each is one line: fields for a program, and then, after ` -- `, any
// explanation for a person.
import ./protocol { BadLine }
import ./refusal { Refusal }

pub fn bad_line(bad: BadLine) -> Text {
  match bad {
    :unknown_command => "refused unknown_command -- that isn't a command"
    :usage(form) => "refused usage -- write: {form}"
  }
}

pub fn refused(refusal: Refusal) -> Text {
  "refused " + match refusal {
    :arm_taken(side) => "arm_taken -- the {side.name} arm has another caller"
    :has_arm(side) => "has_arm -- you already command the {side.name} arm"
  }
}
