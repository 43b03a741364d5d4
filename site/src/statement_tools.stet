// The buttons above a statement, which choose its month, download it and print it.
import browser
import csv
import icons { Icon }
import ../../share/money { currency }
import ../../src/statements { Statement }
import ./month_picker { MonthPicker }
import ./words

pub view StatementTools(screen: Str, statement: Statement) {
  <div class="row">
    <MonthPicker screen={screen} month={statement.month}/>
    <button
      class="ghost"
      on.click={Files.download(File([as_csv(statement)], "{screen}-{statement.month}.csv"))}
    >
      <Icon name={icons.download}/>"CSV"
    </button>
    <button class="ghost wide-only" on.click={Window.print()}>
      <Icon name={icons.printer}/>"Print"
    </button>
  </div>
}

fn as_csv(statement: Statement) -> Text {
  var sheet = csv.Writer.for_people(',', [:general, :words, :words, :words, :words])
  sheet.write_row([
    "Date",
    "Desk",
    "Editor",
    "Photographer",
    "Assignment",
    "For",
    "Amount ({currency})",
  ])
  for line in statement.lines {
    sheet.write_row([
      "{line.date}",
      line.desk,
      line.editor,
      line.photographer,
      line.story,
      words.line_kind(line.kind),
      "{line.amount}",
    ])
  }

  // Without this mark, Excel garbles accented names.
  "\u{feff}{sheet.take_text()}"
}
