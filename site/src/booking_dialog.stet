// Lets an editor pick an assignment's days, shows all that they're agreeing to, and books it.
import locale
import time { Date }
import widgets/dialog
import widgets/toasts
import ../../share/money { Money }
import ../../share/plan { Pick }
import ../../src/board { Opening }
import ./day_picker { DayPicker }
import ./layout { Field }
import ./owed_days { extra_cost, Saving }
import ./planning { planning, PlanSummary }
import ./words

// `opening` is the day that was pressed. `owed` is every day that the paper owes a fee for, and
// `on.choose` switches to the photographer of one of them.
pub view BookingDialog(
  opening: Opening,
  owed: [Opening],
  today: Date,
  on.choose: Opening,
  on.close,
) {
  live planned = planning(opening.photographer_id, none, [Pick { date: opening.date, move: :add }])
  live dates = @planned.step.picks.map(pick => pick.date)
  live price = (@planned.plan?.lines else []).sum(line => {
    if line.effect is :adds(day) { Money(day.terms.day_rate) } else { 0 }
  })

  var story = ""

  <dialog.Dialog class="planner" aria-label="New booking" on.close={on.close()}>
    // allow(unchecked-edit): the description is always new, and replaces nothing
    <form
      on.submit={
        await @planned.book(form)
        toasts.show(
          "{opening.photographer} is booked for {words.dates(@dates, today)}.",
          kind: :success,
        )
        on.close()
      }
    >
      <hgroup>
        <h2>{opening.photographer}</h2>
        <p>
          if @dates is [date] { {locale.date(date, :full)} } else { {words.dates(@dates, today)} }
        </p>
      </hgroup>
      <Field
        label="Assignment"
        name="story"
        value={edit @story}
        placeholder="What, where and when"
        required
        autofocus
        autocomplete="off"
      />
      <div class="columns">
        <DayPicker planned={@planned} first_month={opening.date.year_month()}/>
        <div class="stack">
          <OwedForDates
            photographer_id={opening.photographer_id}
            owed={owed.filter(it => @dates.has(it.date))}
            is_one_day={@dates.size == 1}
            today={today}
            on.choose={on.choose(value)}
          />
          <PlanSummary planned={@planned} photographer={opening.photographer}/>
        </div>
      </div>
      <footer>
        <button type="button" on.click={on.close()}>"Close"</button>
        <button class="primary" disabled={not @planned.is_ready}>
          if @price == 0 { "Book" } else { "Book for {words.price(@price)}" }
        </button>
      </footer>
    </form>
  </dialog.Dialog>
}

// Points to whoever else is owed for a picked date, unless this photographer is owed for it too.
view OwedForDates(
  photographer_id: Str,
  owed: [Opening],
  is_one_day: Bool,
  today: Date,
  on.choose: Opening,
) {
  live own = owed.filter(it => it.photographer_id == photographer_id)

  if is_one_day and @own is [only] { <Saving opening={only}/> }
  for other in owed key (other.date, other.photographer_id) {
    if @own.any(it => it.date == other.date) { continue }
    when = if is_one_day { "this date" } else { words.date(other.date, today) }
    <div class="alert warning">
      <p>
        "The paper already owes {other.photographer} {words.price(other.day.owed)} for {when}, "
        "so booking them adds {words.price(extra_cost(other))}. "
        <button type="button" class="link" on.click={on.choose(other)}>
          "Book {other.photographer} instead"
        </button>
      </p>
    </div>
  }
}
