// A photographer's own terms.
import calls { Edit }
import server/backend { Tx, User }
import ../share/terms { max_steps, Terms }
import ./access
import ./state { RateCard, Specialty, State }

// What the page may see and set of a RateCard. That's all of it today, but Stet keeps a saved row
// from being sent or accepted whole, so that a field that's added to it later stays private.
pub data RateCardForm { specialty: Specialty, terms: Terms }

fn shown(saved: RateCard?) -> RateCardForm? {
  saved.map(card => RateCardForm { specialty: card.specialty, terms: card.terms })
}

export query mine(user: User, db: State) -> RateCardForm? {
  shown(access.photographer(user).rate_card(db))
}

// The card is none until it's first saved, and can't be removed after that.
export mutation save(
  user: User,
  edit db: State,
  edit tx: Tx,
  change: Edit<RateCardForm?>,
) -> RateCardForm? {
  photographer = access.still_photographer(user, tx)
  card = change.over(shown(photographer.rate_card(db))) else fail calls.invalid("Enter a day rate.")
  if card.terms.steps.size > max_steps {
    fail calls.invalid("A fee can have up to {max_steps} steps.")
  }

  if not card.terms.has_rising_steps() {
    fail calls.invalid(
      "The fee has to rise as the date approaches. Give each step its own day, and a higher share than the one before."
    )
  }

  db.rate_cards.put(photographer.id, RateCard { specialty: card.specialty, terms: card.terms })

  card
}
