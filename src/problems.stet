// What the author has to settle, and how it's worded.
import ./marks { Flaw, Part }
import ./runs { Label }
import ./tokens { Place }

// A mark's word that a part belongs to `owner`. `place` is that of the member's number.
pub data Tie { owner: Label, place: Place }

pub type Trouble =
  | bad_mark(Flaw)
  | two_names(label: Label, name: Text, marked: Part)
  | two_numbers(label: Label, marked: Part)
  | two_owners(label: Label, owner: Label, marked: Tie)
  | unmarked(label: Label, name: Text)
  | bad_range(from: Label, to: Label)
  | unclear(label: Label, marked: Part)
  | clash(Label)  // Renumbering would give a stray's number to a part.
  | misread       // The renumbered draft wouldn't refer to the same parts.

pub data Problem { place: Place, trouble: Trouble }

pub spec fn Problem.is_bad_range_at(self, end: Label) -> Bool {
  @trouble is :bad_range(from, to) and (end == from or end == to)
}

fn locate(file: Str, place: Place) -> Text { "{file}:{place.line}:{place.column}" }

pub fn Problem.message(self, file: Str) -> Text {
  explanation: Text = match @trouble {
    :bad_mark(flaw) => flaw.advice
    :two_names(label, name, marked) =>
      "{label} is \"{name}\" here, but \"{marked.name}\" at {locate(file, marked.place)}"
    :bad_range(from, to) => "can't tell which parts {from} to {to} are; list each of them"
    :clash(label) =>
      "a part would be given this number; mark {label} if it's a part too, or write \{={label}}"
    :misread => "this would read differently once it's renumbered; "
      + `mark its parts, put other numbers in {=…}, or reword it`
    :unclear(label, marked) => "{label} may be \"{marked.name}\" at {locate(file, marked.place)}; "
      + "write \{{marked.name} {label}} if it is, or \{={label}} if it isn't"
    :unmarked(label, name) =>
      "{label} is never marked; write \{{name} {label}} if it's a part, or \{={label}} if it isn't"
    :two_numbers(label, marked) =>
      "\"{marked.name}\" is {label} here, but {marked.label} at {locate(file, marked.place)}"
    :two_owners(label, owner, marked) =>
      "{label} belongs to {owner} here, but to {marked.owner} at {locate(file, marked.place)}"
  }

  "{locate(file, @place)}: {explanation}"
}
