// Lets an editor drop some of an assignment's days and add others, and shows what that costs.
import time { Date }
import widgets/dialog
import widgets/toasts
import ../../share/plan { Pick }
import ../../src/schedule { DeskAssignment }
import ./canceling { Canceling, CancelingSummary }
import ./day_picker { DayPicker }
import ./planning { planning, PlanSummary }
import ./words

// The days in `first_drops` start out selected.
pub view ChangeDialog(assignment: DeskAssignment, first_drops: [Date], today: Date, on.close) {
  live planned = planning(assignment.photographer_id, assignment.id, first_drops.map(date => Pick {
    date,
    move: :drop,
  }))

  // The plan may still be the one for earlier picks, so this asks the picks whether they add a day.
  live canceling = if @planned.plan is some(shown) and not @planned.is_adding {
    Canceling.of(shown)
  } else {
    none
  }

  fn confirm() {
    done = @canceling?.toast() else "The days are changed."  // Saving changes the plan.
    await @planned.change()
    toasts.show(done, kind: :success)
    on.close()
  }

  <dialog.Dialog class="planner" aria-label="Change of days" on.close={on.close()}>
    <form on.submit={await confirm()}>
      <hgroup>
        <h2>{assignment.story}</h2><p>"{assignment.photographer}, for {assignment.desk}"</p>
      </hgroup>
      <div class="columns">
        <div class="stack">
          <DaysToDrop assignment={assignment} planned={@planned} today={today}/>
          <DaysToAdd assignment={assignment} planned={@planned} today={today}/>
        </div>
        <div class="stack">
          <PlanSummary planned={@planned} photographer={assignment.photographer}/>
          if @canceling is some(canceling) {
            <CancelingSummary canceling={canceling} desk={assignment.desk}/>
          }
        </div>
      </div>
      <footer>
        <button type="button" on.click={on.close()}>"Keep it as it is"</button>
        <button
          class={if @canceling is none { "primary" } else { "danger" }}
          disabled={not @planned.is_ready}
        >
          {@canceling?.button() else "Confirm the change"}
        </button>
      </footer>
    </form>
  </dialog.Dialog>
}

// An editor who moves after picking days to add keeps the picker, so that they can take those out.
view DaysToAdd(assignment: DeskAssignment, planned: planning, today: Date) {
  if assignment.payer is :own_desk(_) or planned.is_adding {
    <h3>"Add days"</h3>
    <DayPicker
      planned={planned}
      first_month={(assignment.days.last()?.date else today).year_month()}
    />
  } else {
    <small>"You've moved desks, so you can't add days for {assignment.desk}."</small>
  }
}

view DaysToDrop(assignment: DeskAssignment, planned: planning, today: Date) {
  fn select_all() {
    for day in assignment.days {
      if not planned.has(day.date, :drop) { planned.toggle(day.date, :drop) }
    }
  }

  <div class="row">
    <h3>"Drop days"</h3>
    <button type="button" class="small end" on.click={select_all()}>
      "Select all remaining days"
    </button>
  </div>
  <div class="drops" role="group" aria-label="Days to drop">
    for day in assignment.days {
      <label>
        <input
          type="checkbox"
          aria-label="Drop {words.date(day.date, today)}"
          checked={planned.has(day.date, :drop)}
          on.change={planned.toggle(day.date, :drop)}
        />
        {words.date(day.date, today)}
      </label>
    }
  </div>
}
