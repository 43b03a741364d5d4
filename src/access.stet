// Who may see and do what. Queries and mutations get their rows from these functions, and don't
// test the user themselves.
import calls
import time { Date }
import server/backend { User }
import ./day { Day }
import ./roles { Role }
import ./state { opened, RateCard, State }

// ## Photographers

// Only this module can make one of these, so an export can't skip the test, or ask as someone else.
pub check Photographer { pub readonly id: Text }

pub fn photographer(user: User) -> Photographer {
  if user.role != Role.photographer.rank() {
    fail calls.forbidden("That's only for photographers.")
  }

  Photographer { id: user.id }
}

pub fn Photographer.rate_card(self, db: State) -> RateCard? { db.rate_cards.get(@id) }
pub fn Photographer.day(self, db: State, date: Date) -> Day { opened(db.days.get((date, @id))) }
