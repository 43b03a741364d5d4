// Where a photographer sets their day rate and cancellation fee.
import editing { Draft }
import icons { Icon }
import widgets/toasts
import ../../share/money { currency }
import ../../share/terms { FeeStep, max_steps }
import ../../src/rate_cards
import ./fee_ladder { FeeLadder }
import ./layout { Field, Heading, Shell }

const suggested_steps: List<FeeStep> = [
  FeeStep { days_before: 7, percent: 25 },
  FeeStep { days_before: 3, percent: 50 },
  FeeStep { days_before: 0, percent: 100 },
]

view TermsScreen() at "/terms" in Shell {
  live card = await Server.rate_cards.mine()
  var draft =
    Draft.of(@card).preset((edit new) => if @card is none { new.terms.steps.set(suggested_steps) })

  <main class="flow">
    <Heading
      title="Your terms"
      lead="Changes apply to new bookings. Those already made keep the terms they were made on."
    />
    <div class="with-aside">
      <form
        class="card"
        edits={edit @draft}
        key={1}
        on.submit={
          await Server.rate_cards.save(form)
          toasts.show("Your terms are saved.", kind: :success)
        }
      >
        <Field
          label="Specialty"
          placeholder="Sports, portraits, night work"
          value={edit @draft.specialty}
        />
        <div>
          <label>
            "Day rate"
            <span class="input">
              <input
                aria-label="Day rate"
                inputmode="decimal"
                required
                value={edit @draft.terms.day_rate}
              />
              <span class="muted unit">{currency}</span>
            </span>
          </label>
        </div>
        <StepFields steps={edit @draft.terms.steps}/>
        <footer><button class="primary">"Save terms"</button></footer>
      </form>
      <aside class="stack">
        <h2>"If a desk cancels"</h2>
        if @draft.terms.value() is some(terms) {
          <FeeLadder terms={terms}/>
        } else {
          <p class="empty">"Fill in your terms to see your fees here."</p>
        }
        <p class="muted">
          "A canceled date is offered to every desk again. If one takes it, you earn the day rate in place of the fee."
        </p>
      </aside>
    </div>
  </main>
}

view StepFields(edit steps: Draft<List<FeeStep>>) {
  <fieldset class="stack" tabindex="-1">
    <legend>"Cancellation fee"</legend>
    for i, _ in @steps key i {
      <div class="row step">
        "From"
        <input
          aria-label="Days before, step {i + 1}"
          inputmode="numeric"
          value={edit @steps[i].days_before}
        />
        "days before,"
        <input
          aria-label="Percent, step {i + 1}"
          inputmode="numeric"
          value={edit @steps[i].percent}
        />
        <span>"%" <span class="wide-only">" of the day rate"</span></span>
        // A step has no id, so the next one moves into this row. The key gives it a new button, and
        // the page then drops the rest of a double click.
        <button
          key={@steps.size}
          type="button"
          class="ghost icon"
          aria-label="Remove step {i + 1}"
          on.click={_ = @steps.remove(i)}
        >
          <Icon name={icons.x}/>
        </button>
      </div>
    }
    <div class="row">
      <button
        type="button"
        class="small"
        disabled={@steps.size >= max_steps}
        on.click={_ = @steps.add()}
      >
        "Add a step"
      </button>
      <small>"0 days before is the day itself."</small>
    </div>
  </fieldset>
}
