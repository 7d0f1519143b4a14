// How the rules answer a situation. Every screen gets its answers from here.
import ./rule { Rule, Situation, Wording }

pub type Verdict = gap | go(lot: Int) | conflict

// `deciding` has the matching rules that name the most conditions, in the book's order.
pub data Answer { verdict: Verdict, deciding: List<Rule> }

pub fn answer(rules: [Rule], situation: Situation) -> Answer {
  // The answer comes with the rules that win, and no others.
  claim every rule in result.deciding { rules.has(rule) and wins(rule, rules, situation) }
  claim every rule in rules {
    if wins(rule, rules, situation) { result.deciding.has(rule) }
  }

  claim (result.verdict is :gap) == (every rule in rules { not applies(rule.wording, situation) })

  claim (result.verdict is :conflict) == (any one in rules {
    any other in rules {
      wins(one, rules, situation)
        and wins(other, rules, situation)
        and one.wording.lot != other.wording.lot
    }
  })

  claim if result.verdict is :go(lot) {
    any rule in rules { wins(rule, rules, situation) and rule.wording.lot == lot }
  }

  deciding = most_specific(rules, situation)
  Answer { verdict: verdict_of(deciding), deciding }
}

fn most_specific(rules: [Rule], situation: Situation) -> List<Rule> {
  matching = rules.filter(rule => rule.wording.matches(situation))
  most = matching.map(rule => rule.wording.condition_count()).max()
  matching.filter(rule => rule.wording.condition_count() == most)
}

fn verdict_of(deciding: [Rule]) -> Verdict {
  lot = deciding.first()?.wording.lot else return :gap
  if deciding.all(rule => rule.wording.lot == lot) { :go(lot) } else { :conflict }
}

// The rules that match, but lose to one that names more conditions. The closest comes first.
pub fn outranked(rules: [Rule], situation: Situation) -> List<Rule> {
  deciding = most_specific(rules, situation)
  rules
    .filter(rule => rule.wording.matches(situation) and not deciding.has(rule))
    .sorted_by(rule => -rule.wording.condition_count())
}

// ## The brief's words
// These share no code with what they check, so that one slip can't change both.

spec fn applies(wording: Wording, situation: Situation) -> Bool {
  (wording.pass else situation.pass) == situation.pass
    and (wording.vehicle else situation.vehicle) == situation.vehicle
    and (wording.event else situation.event) == situation.event
}

spec fn left_open(wording: Wording) -> Int {
  (if wording.pass is none { 1 } else { 0 })
    + (if wording.vehicle is none { 1 } else { 0 })
    + (if wording.event is none { 1 } else { 0 })
}

spec fn wins(rule: Rule, rules: [Rule], situation: Situation) -> Bool {
  applies(rule.wording, situation) and every other in rules {
    if applies(other.wording, situation) { left_open(rule.wording) <= left_open(other.wording) }
  }
}

// ## The harm that mustn't happen

// A driver whom a rule sends to one lot is only sent to another if a more specific rule says so.
pub proof fn nobody_is_sent_against_a_rule(rules: [Rule], situation: Situation, theirs: Rule) {
  require rules.has(theirs) and applies(theirs.wording, situation)
  claim if answer(rules, situation).verdict is :go(lot) and lot != theirs.wording.lot {
    any rule in rules {
      rule.wording.lot == lot
        and applies(rule.wording, situation)
        and left_open(rule.wording) < left_open(theirs.wording)
    }
  }
}

// Only what the rules say counts, and not their numbers, their age or their order.
pub proof fn only_wordings_count(these: [Rule], those: [Rule], situation: Situation) {
  require every one in these {
    any other in those { other.wording == one.wording }
  }

  require every other in those {
    any one in these { one.wording == other.wording }
  }

  claim answer(these, situation).verdict == answer(those, situation).verdict
}

// A rule that doesn't match makes no difference.
pub proof fn only_matching_rules_count(these: [Rule], those: [Rule], situation: Situation) {
  claim if every rule: Rule {
    if rule.wording.matches(situation) { these.has(rule) == those.has(rule) }
  } {
    answer(these, situation).verdict == answer(those, situation).verdict
  }
}
