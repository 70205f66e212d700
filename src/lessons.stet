// An owner can put a driver down to learn one round, whose legs the drill then sets her.
import calls { Edit }
import server/backend { Staff }
import ../share/round { Round }
import ./rounds
import ./state { SavedRound, State }

// `round_id` is none if she isn't down to learn any.
pub data Lesson { round_id: Text? }

pub fn Lesson.round_among(self, saved: [SavedRound]) -> Round? {
  saved.first_where(it => it.id == @round_id)?.round
}

// This also changes or cancels it.
export mutation set(_: Staff, edit db: State, driver_id: Text, change: Edit<Lesson>) -> Lesson {
  claim if succeeds {
    db.lessons.row(driver_id) == result.round_id
      and db.lessons.differs_only_at((old db).lessons, driver_id)
  }

  if not db.names.has(driver_id) { fail calls.not_found("There's no such driver.") }
  lesson = change.over(Lesson { round_id: db.lessons.get(driver_id) })
  if lesson.round_id is some(round_id) {
    _ = rounds.find(db, round_id)
    db.lessons.put(driver_id, round_id)
  } else {
    db.lessons.remove(driver_id)
  }

  lesson
}
