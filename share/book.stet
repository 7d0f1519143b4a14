// The answer book, which is all that an attendant's page knows.
import ./choice { Choice, Kind }
import ./rule { Rule }

pub data Book { choices: List<Choice>, rules: List<Rule> }

pub fn Book.list(self, kind: Kind) -> List<Choice> { @choices.filter(it => it.kind == kind) }
