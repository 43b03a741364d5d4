// Where an editor finds a photographer.
import fields
import icons { Icon }
import locale
import router
import time { Date }
import extra/data_table
import ../../src/access { DayStatus }
import ../../src/board { BoardRow, Opening, Week }
import ./booking_dialog { BookingDialog }
import ./layout { Heading, PersonLabel, Shell }
import ./owed_days { OwedDays }
import ./words

view BoardScreen(start: Date? = none) at "/board" in Shell {
  live week = await Server.board.week(start)
  live owed = await Server.board.owed_days()
  var chosen: Opening? = none

  <main class="flow">
    <Heading
      title="Find a photographer"
      lead="Press an open day to see its terms, and to pick more days."
    />
    if not @owed.is_empty() {
      <OwedDays openings={@owed} today={@week.today} on.choose={@chosen = value}/>
    }
    <WeekTable week={@week} on.choose={@chosen = value}/>
    if @chosen is some(chosen) {
      <BookingDialog
        opening={chosen}
        owed={@owed}
        today={@week.today}
        on.choose={@chosen = value}
        on.close={@chosen = none}
      />
    }
  </main>
}

data TableRow { photographer: BoardRow }

TableRow is fields.Fields

fn columns(dates: [Date]) -> List<data_table.Column> {
  about: List<data_table.Column> = [
    data_table.column("photographer.name", "Photographer", also_shows: ["photographer.specialty"]),
    data_table.column("photographer.day_rate", "Day rate"),
  ]

  about + dates.map(
    date => data_table.column(
      "{date}",
      words.date_without_year(date),
      cell_class: "slot",
      has_data: false,
    )
  )
}

view WeekTable(week: Week, on.choose: Opening) {
  live rows = week.rows.map(photographer => TableRow { photographer })
  live table = data_table.table(@rows, row => row.photographer.id, columns(week.dates))

  <section class="board">
    <header>
      <h2>"Who is free"</h2>
      <div class="search"><data_table.Search table={@table} label="Name or specialty"/></div>
      if week.dates.first() is some(first) { <WeekPicker first={first} today={week.today}/> }
    </header>
    <data_table.Table
      table={@table}
      label="Photographers"
      empty="Nobody has posted any of these dates."
    >
      view cell(row, field) {
        BoardRow { name, specialty, day_rate, days, .. } = row.photographer
        if field == "photographer.name" {
          <PersonLabel name={name} detail={specialty}/>
        } else if field == "photographer.day_rate" {
          {words.price(day_rate)}
        } else if week.dates.find_where(date => "{date}" == field) is some(i)
            and days.get(i) is some(status) {
          date = week.dates[i]
          <div class="day" data-weekday={locale.date(date, :short_weekday)} data-day={date.day}>
            <DayCell
              row={row.photographer}
              date={date}
              status={status}
              on.choose={on.choose(value)}
            />
          </div>
        }
      }
    </data_table.Table>
    if @table.page_count > 1 { <data_table.Footer table={@table}/> }
  </section>
}

view WeekPicker(first: Date, today: Date) {
  fn show(start: Date?) {
    if start is some(date) { router.push("/board?start={date}") }
  }

  <div class="row week-picker">
    <button
      class="icon"
      aria-label="Previous week"
      disabled={first <= today}
      on.click={show(first.plus_days(-7))}
    >
      <Icon name={icons.chevron_left}/>
    </button>
    <input
      type="date"
      aria-label="First date"
      value={first}
      on.change={if value >= today { show(value) }}
    />
    <button class="icon" aria-label="Next week" on.click={show(first.plus_days(7))}>
      <Icon name={icons.chevron_right}/>
    </button>
  </div>
}

view DayCell(row: BoardRow, date: Date, status: DayStatus, on.choose: Opening) {
  match status {
    :not_offered => <span class="muted" role="img" aria-label="Not offered">"–"</span>
    :taken => <span class="muted">"Taken"</span>
    :ours => <a class="button small ours" href="/bookings">"Your desk"</a>
    :free(day) => <button
      class="small open"
      class.owed={day.owed > 0}
      aria-label="Book {row.name} on {words.date_without_year(date)}"
      on.click={on.choose(Opening {
        date,
        photographer_id: row.id,
        photographer: row.name,
        specialty: row.specialty,
        day,
      })}
    >
      if day.owed > 0 { "Take over" } else { "Book" }
    </button>
  }
}
