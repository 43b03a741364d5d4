// The canceled days that the paper is paying for, which editors are shown before any others.
import time { Date }
import ../../share/money { Money }
import ../../src/board { Opening }
import ./date_leaf { DateLeaf }
import ./words

// How much more the paper pays if this day is booked.
pub fn extra_cost(opening: Opening) -> Money {
  Money(opening.day.terms.day_rate) - opening.day.owed
}

pub view OwedDays(openings: [Opening], today: Date, on.choose: Opening) {
  live total = words.price(openings.sum(opening => opening.day.owed))

  <div class="stack owed-days">
    <hgroup>
      <h2>
        "The paper already owes {@total} for {openings.size.with_noun("canceled day", "canceled days")}"
      </h2>
      <p>"Look here first. If you book one, your desk pays the day rate and the fee is waived."</p>
    </hgroup>
    <ul>
      for opening in openings key (opening.date, opening.photographer_id) {
        <OwedDay opening={opening} today={today} on.choose={on.choose(opening)}/>
      }
    </ul>
  </div>
}

view OwedDay(opening: Opening, today: Date, on.choose) {
  <li class="card">
    <div class="row">
      <DateLeaf date={opening.date} today={today}/>
      <div class="who">
        <strong>{opening.photographer}</strong>
        <small>{opening.specialty}</small>
      </div>
    </div>
    <Saving opening={opening}/>
    <button
      aria-label="Take over {opening.photographer} on {words.date(opening.date, today)}"
      on.click={on.choose()}
    >
      "Take over this day"
    </button>
  </li>
}

pub view Saving(opening: Opening) {
  live owed_by_others = opening.day.owed - opening.day.owed_by_desk

  <dl class="sums">
    <div><dt>"Day rate"</dt><dd>{words.price(opening.day.terms.day_rate)}</dd></div>
    if opening.day.owed_by_desk > 0 {
      <div><dt>"Your desk's fee"</dt><dd>"−{words.price(opening.day.owed_by_desk)}"</dd></div>
    }
    if @owed_by_others > 0 {
      <div><dt>"Another desk's fee"</dt><dd>"−{words.price(@owed_by_others)}"</dd></div>
    }
    <div class="sum"><dt>"Extra for the paper"</dt><dd>{words.price(extra_cost(opening))}</dd></div>
  </dl>
}
