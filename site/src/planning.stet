// Shows an editor what their picks would do, and has them confirm just that.
import calls { Seen }
import time { Date }
import ../../share/money { Money }
import ../../share/plan { FreeDay, Move, Payer, Pick, Plan, PlanLine, stale, Step }
import ../../src/bookings
import ../../src/day { Story }
import ../../src/plans
import ./canceling
import ./fee_ladder { DatedFeeLadder, EarlierFeeNote, FeeLadder }
import ./words

pub helper planning(photographer_id: Str, assignment_id: Text?, first_picks: [Pick]) {
  var picks: List<Pick> = first_picks

  pub live step = Step {
    photographer_id,
    assignment_id,
    picks: @picks.sorted_by(pick => pick.date),
  }

  live latest = Server.plans.preview(@step)
  live previous = calls.keep_previous(@latest)

  // The figures follow other people's changes, which the editor may not notice. So this is the plan
  // as it was when they last picked a day, or were told what had changed.
  var noticed: Plan? = none

  pub live problem: Text? = if @previous.value is some(:refused(reason)) {
    reason
  } else {
    @latest.failure?.message
  }

  pub live plan: Plan? = if @problem is none and @previous.value is some(:planned(shown)) {
    shown
  } else {
    none
  }

  pub live is_ready = @plan?.step == @step
  pub live is_adding = @picks.any(pick => pick.move is :add)

  task notice_picks {
    restart on @plan

    if @plan is some(shown) and @noticed?.step != shown.step { @noticed = shown }
  }

  pub fn has(date: Date, move: Move) -> Bool { @picks.has(Pick { date, move }) }

  pub fn toggle(date: Date, move: Move) {
    was_picked = has(date, move)
    @picks.retain(pick => pick.date != date)
    if not was_picked { @picks.push(Pick { date, move }) }
  }

  pub fn book(story: Story) {
    seen = await agreed()
    await Server.bookings.book(seen, story) catch e { refused(e) }
  }

  pub fn change() {
    seen = await agreed()
    await Server.bookings.change(seen) catch e { refused(e) }
  }

  fn agreed() -> Seen<Plan> {
    shown = copy (@plan else panic("it's only confirmed once it's ready"))
    if @noticed is some(earlier) and not shown.is_as_seen(earlier) {
      message = shown.what_changed(earlier, date => words.date(date, shown.today))
      await sleep(500ms)  // so that the rest of a double click doesn't confirm the new figures
      start_from(shown)
      fail calls.invalid(message)
    }

    // allow(unchecked-edit): the test above does what `deciding_on` would, and names the dates
    Seen.of(shown)
  }

  fn refused(error: calls.CallError) {
    if error.code == stale and @plan is some(current) { start_from(copy current) }
    fail error
  }

  // Once they've been told what changed, the editor keeps every pick that's still possible.
  fn start_from(current: Plan) {
    @noticed = current
    @picks.retain(pick => {
      not current.lines.any(line => line.date == pick.date and line.effect is :blocked(_))
    })
  }
}

pub view PlanSummary(planned: planning, photographer: Str) {
  if planned.problem is some(problem) { <p class="alert">{problem}</p> }
  if planned.plan is some(shown) {
    <dl class="sums plan" aria-busy={not planned.is_ready}>
      for line in shown.lines {
        <PlanRow line={line} today={shown.today} payer={shown.payer}/>
      }
      if shown.payer is :own_desk(_) {
        <div class="sum" role="status">
          <dt>"{shown.desk}'s charges"</dt>
          <dd>{up_or_down(shown.desk_change())}</dd>
        </div>
      }
    </dl>
    <AddedTerms shown={shown} photographer={photographer}/>
  }
}

fn up_or_down(change: Money) -> Text {
  if change == 0 { return "No change" }
  if change > 0 { "Up {words.price(change)}" } else { "Down {words.price(-change)}" }
}

view PlanRow(line: PlanLine, today: Date, payer: Payer) {
  live date = words.date(line.date, today)

  <div>
    match line.effect {
      :adds(day) => {
        <dt>
          "Book {@date}"
          if day.owed > 0 { <small>{waiver(day)}</small> }
        </dt>
        <dd>{words.price(day.terms.day_rate)}</dd>
      }
      :drops(drop) => {
        <dt>
          "Drop {@date}"
          if drop.returning > 0 {
            <small>"{words.price(drop.returning)} of your desk's earlier fee comes back"</small>
          }
        </dt>
        <dd>{canceling.drop_fee(payer, drop)}</dd>
      }
      :blocked(obstacle) => {
        <dt><del>{@date}</del></dt> <dd class="danger">{obstacle.words}</dd>
      }
    }
  </div>
}

fn waiver(day: FreeDay) -> Text {
  fee = words.price(day.owed)
  if day.owed_by_desk == 0 { return "Waives another desk's fee of {fee}" }
  if day.owed_by_desk == day.owed { return "Waives your desk's fee of {fee}" }
  "Waives a fee of {fee}, of which your desk owes {words.price(day.owed_by_desk)}"
}

// The added days all have the same fee steps, but one that has earned a fee may cost more.
view AddedTerms(shown: Plan, photographer: Str) {
  live added = shown.lines.filter_map(line => {
    if line.effect is :adds(day) { (line.date, copy day.terms) } else { none }
  })

  live by_rate = Map.of(@added, ((_, terms)) => (terms.day_rate.units, copy terms))

  // No earlier fee comes back once the booking's own has reached the highest of them.
  live may_come_back = shown.lines.any(line => {
    line.effect is :adds(day)
      and day.owed_by_desk > 0
      and day.terms.fee(time.days_between(shown.today, line.date)) < day.owed
  })

  if shown.usual_rate is some(usual) and @added.any(((_, terms)) => terms.day_rate > usual) {
    <small>
      "{photographer} now charges {words.price(usual)}, but a day isn't sold for less than the fee that it has already earned."
    </small>
  }
  if not @added.is_empty() {
    <div class="stack">
      if @added is [(date, terms)] {
        <h3>
          "If you cancel {if shown.lines.size > 1 { words.date(date, shown.today) } else { "" }}"
        </h3>
        <DatedFeeLadder
          terms={terms}
          date={date}
          today={shown.today}
          is_whole_cost={not @may_come_back}
        />
      } else {
        for _, terms in @by_rate {
          <h3>"If you cancel a day of {words.price(terms.day_rate)}"</h3>
          <FeeLadder terms={terms} is_whole_cost={not @may_come_back}/>
        }
      }
      if @may_come_back { <EarlierFeeNote/> }
      <small>"These terms are fixed once you book, and only you can cancel."</small>
    </div>
  }
}
