// How choices, rules and marks are shown, wherever they're named.
import icons { Icon }
import locale
import ../../share/book { Book, Phrase }
import ../../share/choice { Color, Kind, Label }
import ../../share/mark { PlanPhrase, ReplacementPhrase }
import ../../share/rule { Rule }

pub view LabelText(label: Label) {
  <span class="label-text"><Swatch color={label.color}/>{label.name}</span>
}

pub view Swatch(color: Color?) {
  if color is some(chosen) {
    <span class="swatch paint-{chosen.name}" aria-hidden="true"></span>
  }
}

pub view KindIcon(kind: Kind) {
  match kind {
    :pass => <Icon name={icons.ticket}/>
    :vehicle => <Icon name={icons.car}/>
    :event => <Icon name={icons.calendar}/>
    :lot => <Icon name={icons.square_parking}/>
  }
}

// A rule's whole wording.
pub view PhraseText(phrase: Phrase) {
  <div class="phrase">
    <p class="terms">
      <Condition kind={:pass} label={phrase.pass}/>
      <Condition kind={:vehicle} label={phrase.vehicle}/>
      <Condition kind={:event} label={phrase.event}/>
      <strong>" → " <LabelText label={phrase.lot}/></strong>
    </p>
    if not phrase.note.is_blank() { <p class="note">"“{phrase.note}”"</p> }
  </div>
}

view Condition(kind: Kind, label: Label?) {
  <span class="term" class.open={label is none}>
    <KindIcon kind={kind}/>
    if label is some(named) { {named.name} } else { "Any {kind.name}" }
  </span>
}

// A new rule has no number of its own while it's only being previewed.
pub fn rule_title(rule: Rule) -> Text {
  if rule.number > 0 { "Rule {rule.number}" } else { "Draft" }
}

// `extra` is drawn at the end of each rule's row.
pub view RuleList(book: Book, rules: List<Rule>, extra: view(Rule), ...ul) {
  <ul class="rule-list" ...>
    for listed in rules {
      <li>
        <b class="rule-number">{rule_title(listed)}</b>
        <PhraseText phrase={book.phrase(listed.wording)}/>
        extra(listed)
      </li>
    }
  </ul>
}

// A rule on each side of a change. A new one has no `before`, and a retired one has no `after`.
pub view BeforeAndAfter(before: Phrase?, after: Phrase?) {
  if before is some(was) {
    <dl class="sides">
      <dt>"Before"</dt>
      <dd><PhraseText phrase={was}/></dd>
      <dt>"After"</dt>
      <dd>
        if after is some(now) { <PhraseText phrase={now}/> } else { <b>"Out of the book"</b> }
      </dd>
    </dl>
  } else if after is some(now) {
    <PhraseText phrase={now}/>
  }
}

// All that a mark says.
pub view PlanText(plan: PlanPhrase) {
  <div class="phrase">
    for at, own in plan.own key at {
      <ReplacementText drivers={own.vehicle.name} replacement={own.replacement}/>
    }
    <ReplacementText
      drivers={if plan.own.is_empty() { "Any vehicle" } else { "Any other vehicle" }}
      replacement={plan.usual}
    />
  </div>
}

view ReplacementText(drivers: Str, replacement: ReplacementPhrase) {
  <div>
    "{drivers} → "
    <strong>
      if replacement.lot is some(lot) { <LabelText label={lot}/> } else { "No replacement" }
    </strong>
    if not replacement.note.is_blank() { <span class="muted">" “{replacement.note}”"</span> }
  </div>
}

pub fn full_text(book: Book, lots: [Int]) -> Text {
  names = lots.map(id => Text(book.label(id).name))
  "{locale.list(names)} {if lots.size == 1 { "is" } else { "are" }} full."
}
