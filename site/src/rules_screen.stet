// The approved rules, which the whole crew may read.
import fields
import icons { Icon }
import extra/data_table { DataTable }
import ../../share/book { Book }
import ../../share/choice { Color }
import ../../share/coverage { Reach }
import ../../src/account
import ../../src/answers
import ../../src/marks
import ./endings { marks_now }
import ./labels { Swatch }
import ./layout { Shell }

data RuleRow {
  number: Int,
  title: Text,
  pass: Text,
  vehicle: Text,
  event: Text,
  lot_id: Int,
  lot: Text,
  color: Color?,
  note: Text,
  answers: Int,
  conflicts: Int,
}

RuleRow is fields.Fields

view RulesScreen() at "/rules" in Shell {
  live book = await Server.answers.approved()
  live me = await Server.account.me()
  live heard_marks = await Server.marks.current()
  live full = marks_now(@heard_marks)
  live columns = [
    data_table.column("title", "Rule"),
    data_table.column("pass", "Pass", filter: true),
    data_table.column("vehicle", "Vehicle", filter: true),
    data_table.column("event", "Event", filter: true),
    data_table.column("lot", "Lot", filter: true, cell_class: "wrap", also_shows: ["note"]),
    data_table.column("answers", "Situations answered"),
    data_table.column("conflicts", "Conflicts"),
    data_table.actions_column("Change"),
  ].filter(column => @me.may_draft or not column.is_actions)
  live rows = rows_of(@book)
  live table = data_table.table(@rows, row => row.title, @columns)

  <title>"Rules"</title>
  <header>
    <hgroup>
      <h1>"Rules"</h1>
      <p>"The matching rule that names the most conditions wins."</p>
    </hgroup>
    if @me.may_draft {
      <a class="button primary" href="/rules/new"><Icon name={icons.plus}/>"New rule"</a>
    }
  </header>
  <DataTable table={@table} label="Approved rules" empty="No rule has been approved yet.">
    view cell(row, field) {
      match field {
        "title" => <b>{row.title}</b>
        "lot" => <LotCell row={row} is_full={@full.still_on.has(row.lot_id)}/>
        "answers"
          if row.answers + row.conflicts == 0 and @book.has_every_list() => <span class="badge">
            "Always outranked"
          </span>
        "conflicts" if row.conflicts > 0 => <span class="badge danger">"{row.conflicts}"</span>
        "actions" => {
          <a
            class="button ghost icon small"
            href="/rules/{row.number}/change"
            aria-label="Change rule {row.number}"
          >
            <Icon name={icons.pencil}/>
          </a>
        }
        else => {
          text = @table.cell_text(row, field)
          <span class.muted={text == left_open}>{text}</span>
        }
      }
    }
  </DataTable>
}

const left_open = "Any"

fn rows_of(book: Book) -> List<RuleRow> {
  reaches = coverage.reach_by_number(book)
  book.rules.map(rule => {
    (phrase, reach) = (book.phrase(rule.wording), reaches.get(rule.number) else Reach {})
    RuleRow {
      number: rule.number,
      title: "Rule {rule.number}",
      pass: phrase.pass?.name else left_open,
      vehicle: phrase.vehicle?.name else left_open,
      event: phrase.event?.name else left_open,
      lot_id: rule.wording.lot,
      lot: phrase.lot.name,
      color: phrase.lot.color,
      note: phrase.note,
      answers: reach.answers,
      conflicts: reach.conflicts,
    }
  })
}

view LotCell(row: RuleRow, is_full: Bool) {
  <div>
    <b class="label-text"><Swatch color={row.color}/>{row.lot}</b>
    if is_full { " " <span class="badge danger">"Full"</span> }
    if not row.note.is_blank() { <div><small class="muted">{row.note}</small></div> }
  </div>
}
