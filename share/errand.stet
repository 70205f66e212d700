// What a journey is for: where it goes, and why it was set.
import ./legs { Leg }

// Why a journey was set. Most cases name the junction that it's meant to take her through.
pub type Reason =
  | missed(Text)
  | unseen(Text)
  | learning(Text)
  | refresher(Text)
  | set_by_owner
  | leg_of_a_run
  | leg_to_learn(round_name: Text)

pub spec fn Reason.focus(self) -> Text? {
  match self {
    :missed(id) | :unseen(id) | :learning(id) | :refresher(id) => id
    :set_by_owner | :leg_of_a_run | :leg_to_learn(_) => none
  }
}

// It doesn't hold a `Leg`, since journeys are already saved with these three fields. The two
// functions below convert between them.
pub data Errand { start: Text, destination: Text, reason: Reason }

pub fn Errand.along(leg: Leg, reason: Reason) -> Errand {
  Errand { start: leg.start, destination: leg.destination, reason }
}

pub fn Errand.leg(self) -> Leg { Leg { start: @start, destination: @destination } }
