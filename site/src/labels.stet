// How a choice is shown, wherever it's named.
import ../../share/choice { Color, Label }

pub view Swatch(color: Color?) {
  if color is some(chosen) {
    <span class="swatch paint-{chosen.name}" aria-hidden="true"></span>
  }
}

pub view LabelText(label: Label) {
  <span class="label-text"><Swatch color={label.color}/>{label.name}</span>
}
