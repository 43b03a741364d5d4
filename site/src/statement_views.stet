// The parts that every statement has, whoever it's for.
import fields
import extra/data_table
import ../../share/money { Money }
import ../../src/statements { LineKind, Statement, StatementLine }
import ./words

pub view Totals(statement: Statement, label: Str) {
  live booked = statement.lines.filter(line => line.kind is :day_rate)
  live canceled = statement.lines.filter(line => line.kind is not :day_rate)

  <dl class="stats">
    <Figure
      label={label}
      amount={statement.total}
      note={if statement.is_final { "Final" } else { "May change until the month ends" }}
    />
    <Figure
      label="Day rates"
      amount={@booked.sum(line => line.amount)}
      note={@booked.size.with_noun("booked day", "booked days")}
    />
    <Figure
      label="Cancellation fees"
      amount={@canceled.sum(line => line.amount)}
      note={@canceled.size.with_noun("cancellation", "cancellations")}
    />
    <Figure
      label="Fees waived by rebooking"
      amount={@canceled.sum(line => line.agreed - line.amount)}
      note="Left out of the other figures"
    />
  </dl>
}

view Figure(label: Str, amount: Money, note: Str) {
  <div><dt>{label}</dt><dd>{words.price(amount)}</dd><dd>{note}</dd></div>
}

// The search reads a row's fields and not its cells, so all that a cell words is put here.
data LineRow {
  line: StatementLine,
  date: Text,
  booker: Text,
  kind: Text,
  notice: Text?,
  amount: Text,
  was: Text?,
}

LineRow is fields.Fields

fn LineRow.new(line: StatementLine) -> LineRow {
  LineRow {
    line,
    date: words.date_without_year(line.date),
    booker: "Booked by {line.editor}",
    kind: words.line_kind(line.kind),
    notice: line.notice.map(days => {
      if days == 0 {
        "Canceled on the day"
      } else {
        "Canceled {days.with_noun("day", "days")} before"
      }
    }),
    amount: words.price(line.amount),
    was: if line.amount != line.agreed { "was {words.price(line.agreed)}" } else { none },
  }
}

// `parties` are the columns that say who a line is with.
pub view LineTable(lines: [StatementLine], parties: [data_table.Column]) {
  var query = data_table.Query { page_size: 100 }
  live rows = lines.map(line => LineRow(line))
  live table =
    data_table.table(@rows, row => row.line.id, columns(parties), @query, on.query: @query = value)

  if parties.any(column => column.filter) { <data_table.Toolbar table={@table}/> }
  <data_table.Table
    table={@table}
    class="statement"
    label="Statement"
    empty="Nothing is booked in this month."
  >
    view cell(row, field) {
      match field {
        "line.date" => "{row.date}"
        "line.story" => <div class="lines">
          <span>{row.line.story}</span> <small>{row.booker}</small>
        </div>
        "line.kind" => <KindCell row={row}/>
        "line.amount" => <AmountCell row={row}/>
        else => "{@table.cell_text(row, field)}"
      }
    }
  </data_table.Table>
  if @table.page_count > 1 { <data_table.Footer table={@table}/> }
}

fn columns(parties: [data_table.Column]) -> List<data_table.Column> {
  var all: List<data_table.Column> = [data_table.column("line.date", "Date", also_shows: ["date"])]
  all.extend(parties)
  all.push(data_table.column("line.story", "Assignment", cell_class: "wrap", also_shows: [
    "booker",
  ]))
  all.push(data_table.column("line.kind", "For", also_shows: ["kind", "notice"]))
  all.push(data_table.column("line.amount", "Amount", cell_class: "card-top", also_shows: [
    "amount", "was",
  ]))
  all
}

view KindCell(row: LineRow) {
  <div class="lines">
    <span class="status {tone(row.line.kind)}">{row.kind}</span>
    if row.notice is some(notice) { <small class="notice">{notice}</small> }
  </div>
}

table tone(kind: LineKind) -> Literal {
  :day_rate            => "primary"
  :fee or :reduced_fee => "warning"
  :waived_fee          => "success"
  :no_fee              => "muted"
}

view AmountCell(row: LineRow) {
  <div class="lines amount">
    <strong>{row.amount}</strong>
    if row.was is some(was) { <small>{was}</small> }
  </div>
}
