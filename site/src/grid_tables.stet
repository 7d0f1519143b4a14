// The grid of one event's answers, and the list of problems at every event.
import fields
import icons { Icon }
import extra/data_table { DataTable }
import ../../share/book { Book }
import ../../share/coverage { Problem }
import ../../share/matching { Verdict }
import ../../share/rule { Situation }
import ./impact_report { situation_text, verdict_text }
import ./labels { LabelText, rule_title }

data PassRow { id: Int, name: Text }
PassRow is fields.Fields

// There's a row for each pass, and a column for each vehicle, whose field is the vehicle's id.
pub view EventGrid(book: Book, event_id: Int, on.open: Situation) {
  live rows = book.list(:pass).map(pass => PassRow { id: pass.id, name: pass.label.name })
  live columns = [data_table.column("name", "Pass", sortable: false)]
    + book.list(:vehicle).map(it => data_table.column("{it.id}", it.label.name, has_data: false))
  live table = data_table.table(@rows, row => "{row.id}", @columns)

  <data_table.Table table={@table} label="Answers" cards={false} class="matrix pin-first">
    view cell(row, field) {
      if field.to_int() is some(vehicle) {
        situation = Situation { pass: row.id, vehicle, event: event_id }
        <Cell book={book} situation={situation} on.click={on.open(situation)}/>
      } else {
        <b><LabelText label={book.label(row.id)}/></b>
      }
    }
  </data_table.Table>
}

view Cell(book: Book, situation: Situation, on.click) {
  live answer = matching.answer(book.rules, situation)

  <button
    class="plain bay"
    class.conflict={@answer.verdict is :conflict}
    class.gap={@answer.verdict is :gap}
    aria-label="{situation_text(book, situation)}: {verdict_text(book, @answer.verdict)}"
    on.click={on.click()}
  >
    <span class="vehicle">{book.label(situation.vehicle).name}</span>
    <span class="verdict"><VerdictText book={book} verdict={@answer.verdict}/></span>
    <small>{deciding_titles(book, situation)}</small>
  </button>
}

view VerdictText(book: Book, verdict: Verdict) {
  match verdict {
    :go(lot) => <LabelText label={book.label(lot)}/>
    :conflict => { <Icon name={icons.split}/> "Conflict" }
    :gap => { <Icon name={icons.circle_dashed}/> "No answer" }
  }
}

fn deciding_titles(book: Book, situation: Situation) -> Text {
  matching.answer(book.rules, situation).deciding.map(rule_title).join(", ")
}

data ProblemRow {
  situation: Situation,
  is_conflict: Bool,
  problem: Text,
  pass: Text,
  vehicle: Text,
  event: Text,
}

ProblemRow is fields.Fields

pub view ProblemTable(book: Book, problems: List<Problem>, on.open: Situation) {
  live rows = problems.map(found => ProblemRow {
    situation: found.situation,
    is_conflict: found.verdict is :conflict,
    problem: verdict_text(book, found.verdict),
    pass: book.label(found.situation.pass).name,
    vehicle: book.label(found.situation.vehicle).name,
    event: book.label(found.situation.event).name,
  })

  live columns = [
    data_table.column("problem", "Problem", filter: true),
    data_table.column("pass", "Pass", filter: true),
    data_table.column("vehicle", "Vehicle", filter: true),
    data_table.column("event", "Event", filter: true),
    data_table.column("rules", "Rules", cell_class: "wrap", has_data: false),
    data_table.actions_column("Fix", width: 80),
  ]
  live table = data_table.table(
    @rows,
    row => "{row.situation.pass} {row.situation.vehicle} {row.situation.event}",
    @columns,
    default_sort: "problem",
  )

  <DataTable table={@table} label="Gaps and conflicts" class="problems">
    view cell(row, field) {
      match field {
        "problem" => <span
          class="status"
          class.danger={row.is_conflict}
          class.warning={not row.is_conflict}
        >
          {row.problem}
        </span>
        "rules" => "{disagreement(book, row.situation)}"
        "actions" => {
          <button
            class="small"
            aria-label="Fix {situation_text(book, row.situation)}"
            on.click={on.open(row.situation)}
          >
            "Fix"
          </button>
        }
        else => "{@table.cell_text(row, field)}"
      }
    }
  </DataTable>
}

fn disagreement(book: Book, situation: Situation) -> Text {
  tied = matching.answer(book.rules, situation).deciding
  if tied.is_empty() { return "None matches" }
  tied.map(rule => "{rule_title(rule)} says {book.label(rule.wording.lot).name}").join(", ")
}
