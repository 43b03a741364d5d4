import server/scenarios
import ../share/plan { Drop, FreeDay }
import ../share/terms { usual_terms }
import ./cast {
  adding, book, book_and_cancel, Cast, dropping, earnings, move_to_sports, plan_of, post, set_terms,
  step_for,
}
import ./main { play }

test "a plan has each day's rate, the fee that it waives, and what's in the way" with scenarios {
  play(() => {
    cast = Cast()
    post(cast.pia, [2, 3, 4, 5])
    book_and_cancel(cast.cy, "pia", [2])
    book_and_cancel(cast.bo, "pia", [3])
    book(cast.cy, "pia", [4])
    picks = adding([2, 3, 4, 5, 6]) + dropping([7]) + adding([0])
    shown = plan_of(cast.ann, Step { photographer_id: cast.pia_id, picks })

    terms = usual_terms(400)
    expect shown.lines.map(line => copy line.effect) == [
      :adds(FreeDay { terms, owed: 200, owed_by_desk: 0 }),
      :adds(FreeDay { terms, owed: 200, owed_by_desk: 200 }),
      :blocked(:taken),
      :adds(FreeDay { terms, owed: 0, owed_by_desk: 0 }),
      :blocked(:withdrawn),
      :blocked(:not_held),
      :blocked(:passed),
    ]
    expect shown.desk == "Metro" and shown.desk_change() == 1000
  })
}

test "a drop counts the desk's own fee that comes back, unless the editor has moved"
    with scenarios {
  play(() => {
    cast = Cast()
    post(cast.pia, [4])
    is_own_fee = each(true, false)
    book_and_cancel(if is_own_fee { cast.bo } else { cast.cy }, "pia", [4])
    set_terms(cast.pia, usual_terms(150))
    book(cast.ann, "pia", [4])
    step = step_for(cast.ann, dropping([4]))
    expect plan_of(cast.ann, step).desk_change() == if is_own_fee { 0 } else { -100 }

    move_to_sports(cast.manager, "ann")
    shown = plan_of(cast.ann, step)
    expect shown.payer is :old_desk
    booking_id = earnings(cast.pia).lines[1].id
    expect shown.lines[0].effect
      == :drops(Drop { booking_id, terms: usual_terms(200), fee: 100, returning: 0 })
  })
}

test "only its own editor sees a plan for an assignment" with scenarios {
  play(() => {
    cast = Cast()
    post(cast.pia, [4, 5])
    book(cast.ann, "pia", [4])
    step = step_for(cast.ann, each(dropping([4]), adding([5])))
    for other in [cast.bo, cast.cy, cast.pia, cast.manager] {
      expect plan_of(other, step) fails e and e.kind is :forbidden
    }
  })
}

test "a step can't drop a day of the editor's other assignment" with scenarios {
  play(() => {
    cast = Cast()
    post(cast.pia, [4, 5])
    for day in [4, 5] { book(cast.ann, "pia", [day]) }
    expect plan_of(cast.ann, step_for(cast.ann, dropping([4]))).lines[0].effect
      == :blocked(:not_held)
  })
}
