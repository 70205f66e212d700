// The sample district, whose lanes are listed in sample.stet, with its rounds and their routes.
import server/scenarios { TestClient }
import ../sample
import ./accounts { owner }
import ./drivers { Driver, new_driver }
import ./round_edits { add_round }

pub fn olive_and_ann_in_the_district() -> (TestClient, Driver) {
  olive = owner()
  olive.send(Server.sample.load())
  (olive, new_driver("ann"))
}

// Loads the sample district, and returns its owner, a new driver and the id of the round Morning.
pub fn olive_ann_and_morning() -> (TestClient, Driver, Text) {
  (olive, ann) = olive_and_ann_in_the_district()
  id = add_round(olive, "Morning", morning_stops)
  (olive, ann, id)
}

// ## The round Morning

pub const morning_stops: [Str] = ["Depot", "Surgery", "Windmill Top", "Depot"]

// What `as_saved` gives for it, until it's changed.
pub const morning_as_it_was = "Depot, Surgery, Windmill Top, Depot: 26"

// Morning's legs by quickest routes, and the first of them losing a minute at Lock Cottages.
pub const to_surgery: List<Str> = [
  "Sidings Road", "Wharf Road", "Canal Side", "New Road", "Nursery Lane",
]

pub const to_windmill: List<Str> = ["Doctor's Lane", "Miller's Drift"]
pub const to_depot: List<Str> = ["Ridgeway", "School Lane", "Glebe Lane"]
pub const by_lock_lane: List<Str> = ["Sidings Road", "Wharf Road", "Canal Side", "Lock Lane"]
pub const clean_run: List<Str> = to_surgery + to_windmill + to_depot

// ## The round Farm

pub const farm_stops: [Str] = ["Depot", "Hollow Farm", "Four Oaks", "Depot"]

// A quickest run of it, in two parts. The first passes Four Oaks before its turn.
pub const out_to_the_oaks: List<Str> = ["Glebe Lane", "School Lane", "Ridgeway", "Miller's Drift"]
pub const on_round_the_farm: List<Str> = ["Farm Track", "Farm Track", "Miller's Drift"] + to_depot

// ## Journeys from Canal Bridge to Surgery

// This loses a minute at Lock Cottages.
pub fn miss_lock_cottages(ann: Driver) -> Text {
  ann.set_out("Canal Bridge", "Surgery", ["Canal Side", "Lock Lane"])
}

pub fn get_lock_cottages_right(ann: Driver) -> Text {
  ann.set_out("Canal Bridge", "Surgery", ["Canal Side", "New Road", "Nursery Lane"])
}
