// The lists and the approved rules.
part of state

// A list is shown in the order of `position`.
pub data SavedChoice { kind: Kind, label: Label, position: Int }

pub data ChoiceIndexes { name: store.Index<(Text, Text)> }

pub ChoiceIndexes is store.Indexes<Int, SavedChoice> {
  fn add_keys(edit self, _id: Int, saved: SavedChoice) {
    @name.add_unique((saved.kind.name, unicode.name_key(saved.label.name)))
  }
}

// A retired rule has no wording. Its row stays, so that its number is never used again. `draft_id`
// is the draft that was last approved for it.
pub data SavedRule { wording: Wording?, draft_id: Text }

pub data RuleIndexes { choice: store.Index<Int> }

pub RuleIndexes is store.Indexes<Int, SavedRule> {
  fn add_keys(edit self, _number: Int, saved: SavedRule) {
    wording = saved.wording else return
    if wording.pass is some(id) { @choice.add(id) }
    if wording.vehicle is some(id) { @choice.add(id) }
    if wording.event is some(id) { @choice.add(id) }
    @choice.add(wording.lot)
  }
}

// This is the only way to change an approved rule, and a claim in main.stet says who may call it.
// Returns the rule's number.
pub fn State.publish(edit self, draft_id: Str, asked: Change) -> Int {
  number = asked.number() else (@approved.size() + 1)
  saved = SavedRule { wording: asked.wording(), draft_id }
  if asked is :add(_) { @approved.insert(number, saved) } else { @approved.put(number, saved) }
  number
}

pub fn State.label_of(self, choice_id: Int) -> Label {
  claim @choices.row(choice_id)?.label == result

  @choices.get(choice_id)?.label else panic("a mark only names listed choices")
}

pub fn State.lists_all_of(self, wording: Wording) -> Bool {
  // The invariant and the mutations both call this, so only this claim would notice a slip in it.
  claim result
    == ((if wording.pass is some(id) { @choices.row(id)?.kind == :pass })
      and (if wording.vehicle is some(id) { @choices.row(id)?.kind == :vehicle })
      and (if wording.event is some(id) { @choices.row(id)?.kind == :event })
      and @choices.row(wording.lot)?.kind == :lot)

  @is_open_or_listed(wording.pass, :pass)
    and @is_open_or_listed(wording.vehicle, :vehicle)
    and @is_open_or_listed(wording.event, :event)
    and @is_open_or_listed(wording.lot, :lot)
}

fn State.is_open_or_listed(self, choice_id: Int?, kind: Kind) -> Bool {
  id = choice_id else return true
  @choices.get(id)?.kind == kind
}

// ## Rules

fn check_approved_rules(before: State, after: State, edit tx: saved_state.Tx) {
  State { approved, drafts, .. } = after

  is_as_drafted = approved.all_changes(before.approved, (number, old_rule, new_rule) => {
    saved = new_rule else return false
    stored = before.drafts.get(saved.draft_id) else return false
    draft = opened(stored)
    says_that = match draft.change {
      :add(wording) => old_rule is none and saved.wording == wording
      :reword(rule) => rule.number == number and saved.wording == rule.wording
      :retire(retired) => retired == number and saved.wording is none
    }

    says_that and draft.is_waiting and not drafts.has(saved.draft_id)
  })

  kept_wording = tx.keeps_rule("a rule changes only as a waiting draft says", is_as_drafted)
  proved require kept_wording

  stays_retired = approved.all_old_rows(before.approved, saved => saved.wording is not none)
  tx.guard_rule("a retired rule's number is never used again", stays_retired)

  // A preview gives new rules numbers below zero, and its proof needs those to be free.
  is_numbered = approved.all_changes(before.approved, (number, _, _) => number >= 1)
  tx.guard_rule("rules are numbered from 1", is_numbered)
}

fn check_listed_choices(before: State, after: State, edit checks: saved_state.Checks) {
  State { choices, approved, .. } = after
  names_listed_choices = approved.all_new_values(
    before.approved,
    saved => saved.wording,
    said => { after.lists_all_of(said else return true) },
  )
  kept_names = checks.keeps_rule("a rule names choices from the right lists", names_listed_choices)
  proved require kept_names

  keeps_named_choices = choices.all_changes(before.choices, (id, old_choice, new_choice) => {
    old_choice is none
      or new_choice?.kind == old_choice?.kind
      or approved.count_by(it => it.choice, id) == 0
  })

  kept_choices =
    checks.keeps_rule("a choice stays listed while a rule names it", keeps_named_choices)
  proved require kept_choices
}

pub spec fn State.is_valid(self) -> Bool {
  every number: Int {
    if @approved.row(number)?.wording is some(wording) { @lists_all_of(wording) }
  }
}
