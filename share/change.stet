// What a draft asks for.
import ./rule { Rule, Wording }

pub type Change = add(wording: Wording) | reword(rule: Rule) | retire(number: Int)

// The number of the approved rule that it's about. A new rule doesn't have one yet.
pub fn Change.number(self) -> Int? {
  match self {
    :add(_) => none
    :reword(rule) => rule.number
    :retire(number) => number
  }
}

// What the rule would say afterward.
pub fn Change.wording(self) -> Wording? {
  match self {
    :add(wording) => wording
    :reword(rule) => rule.wording
    :retire(_) => none
  }
}

// Asks for this wording, in a new rule or in the one that has this number.
pub fn Change.to(wording: Wording, number: Int?) -> Change {
  if number is some(existing) { :reword(Rule { number: existing, wording }) } else { :add(wording) }
}
