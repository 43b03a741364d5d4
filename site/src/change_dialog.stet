// Lets an editor drop some of an assignment's days and add others, and shows what that costs.
import time { Date }
import widgets/dialog
import widgets/toasts
import ../../share/plan { Pick }
import ../../src/schedule { DeskAssignment }
import ./day_picker { DayPicker }
import ./fee_ladder { DatedFeeLadder, EarlierFeeNote }
import ./planning { planning, PlanSummary }
import ./words

// The days in `first_drops` start out selected.
pub view ChangeDialog(assignment: DeskAssignment, first_drops: [Date], today: Date, on.close) {
  live planned = planning(assignment.photographer_id, assignment.id, first_drops.map(date => Pick {
    date,
    move: :drop,
  }))

  live is_adding = @planned.step.picks.any(pick => pick.move is :add)
  live drops = (@planned.plan?.lines else []).filter_map(line => {
    if line.effect is :drops(drop) { (line.date, copy drop) } else { none }
  })

  live cost = @drops.sum(((_, drop)) => drop.cost())
  live has_moved = @planned.plan?.payer is some(:old_desk)
  live is_canceling = not @is_adding and not @drops.is_empty()

  <dialog.Dialog class="planner" aria-label="Change of days" on.close={on.close()}>
    <form
      on.submit={
        done = if @is_canceling and @drops.size == 1 {
          "The booking is canceled."
        } else {
          if @is_canceling { "{@drops.size} days are canceled." } else { "The days are changed." }
        }

        await @planned.change()
        toasts.show(done, kind: :success)
        on.close()
      }
    >
      <hgroup>
        <h2>{assignment.story}</h2><p>"{assignment.photographer}, for {assignment.desk}"</p>
      </hgroup>
      <div class="columns">
        <div class="stack">
          <DaysToDrop assignment={assignment} planned={@planned} today={today}/>
          if assignment.payer is :own_desk(_) or @is_adding {
            <h3>"Add days"</h3>
            <DayPicker
              planned={@planned}
              first_month={(assignment.days.last()?.date else today).year_month()}
            />
          } else {
            <small>"You've moved desks, so you can't add days for {assignment.desk}."</small>
          }
        </div>
        <div class="stack">
          <PlanSummary planned={@planned} photographer={assignment.photographer}/>
          if @is_canceling {
            <p>
              if @has_moved {
                "{words.own_fee(@cost)}. {words.may_pay_more(assignment.desk)}"
              } else if @cost == 0 {
                "There's no fee for canceling today."
              } else {
                "{assignment.desk} will be charged {words.price(@cost)}. A day's fee is waived if any desk rebooks it and keeps it."
              }
            </p>
            if @drops is [(date, drop)] {
              <DatedFeeLadder
                terms={drop.terms}
                date={date}
                today={@planned.plan?.today else today}
                is_whole_cost={not @has_moved and drop.returning == 0}
              />
              if drop.returning > 0 { <EarlierFeeNote/> }
            }
          }
        </div>
      </div>
      <footer>
        <button type="button" on.click={on.close()}>"Keep it as it is"</button>
        <button
          class={if @is_canceling { "danger" } else { "primary" }}
          disabled={not @planned.is_ready}
        >
          if not @is_canceling {
            "Confirm the change"
          } else if @cost > 0 {
            "Cancel for {words.price(@cost)}"
          } else if @has_moved {
            "Confirm the cancellation"
          } else {
            "Cancel for free"
          }
        </button>
      </footer>
    </form>
  </dialog.Dialog>
}

view DaysToDrop(assignment: DeskAssignment, planned: planning, today: Date) {
  fn select_all() {
    for day in assignment.days {
      if not planned.has(day.date, :drop) { planned.toggle(day.date, :drop) }
    }
  }

  <div class="row">
    <h3>"Drop days"</h3>
    <button type="button" class="small end" on.click={select_all()}>
      "Select all remaining days"
    </button>
  </div>
  <div class="drops" role="group" aria-label="Days to drop">
    for day in assignment.days {
      <label>
        <input
          type="checkbox"
          aria-label="Drop {words.date(day.date, today)}"
          checked={planned.has(day.date, :drop)}
          on.change={planned.toggle(day.date, :drop)}
        />
        {words.date(day.date, today)}
      </label>
    }
  </div>
}
