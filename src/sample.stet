// A made-up district, for an owner who wants to try the drill before drawing her own. Some of its
// direct lanes are slower than the long way round, as real ones are.
import calls
import server/backend { Staff, Tx }
import ../share/road_map {
  Junction, JunctionDetails, Landmark, Lane, LaneDetails, Minutes, Name, Point, Traffic,
}
import ./state { State }

table Spot | title: Str      | landmark: Str                                | x: Int | y: Int {
  depot    | "Depot"         | "Our yard, behind the green gates"           | 80     | 380
  market   | "Market Cross"  | "The stone cross outside the bakery"         | 260    | 330
  station  | "Station"       | "The level crossing and the taxi rank"       | 190    | 570
  church   | "St Mary's"     | "The church with the crooked spire"          | 230    | 130
  school   | "School Corner" | "Yellow railings and a zebra crossing"       | 440    | 70
  plough   | "The Plough"    | "A white pub with a thatched roof"           | 450    | 250
  gasworks | "Gasworks Fork" | "The rusty frame of the old gas holder"      | 390    | 470
  canal    | "Canal Bridge"  | "A humpback bridge with traffic lights"      | 450    | 630
  ford     | "Mill Ford"     | "The water wheel and the depth marker"       | 610    | 400
  windmill | "Windmill Top"  | "A black windmill with no sails"             | 660    | 120
  oaks     | "Four Oaks"     | "Three oaks and a stump, by the phone box"   | 760    | 280
  lock     | "Lock Cottages" | "A row of blue doors beside the lock"        | 670    | 590
  surgery  | "Surgery"       | "A low brick building with an ambulance bay" | 820    | 460
  quarry   | "Quarry Gate"   | "The weighbridge and the warning signs"      | 890    | 80
  farm     | "Hollow Farm"   | "Milk churns on a stand at the gate"         | 920    | 340
  nursery  | "Glasshouses"   | "Long greenhouses behind a beech hedge"      | 890    | 625
}

data Road { name: Name, from: Spot, to: Spot, minutes: Minutes, traffic: Traffic }

fn road(name: Name, from: Spot, to: Spot, minutes: Minutes, traffic: Traffic = :both_ways) -> Road {
  Road { name, from, to, minutes, traffic }
}

const roads: List<Road> = [
  road("Carter's Way", :depot, :market, 3),
  road("Sidings Road", :depot, :station, 3),
  road("Glebe Lane", :depot, :church, 5),
  road("Church Street", :church, :market, 2, traffic: :forward),
  road("High Street", :market, :plough, 6),
  road("Gas Street", :market, :gasworks, 2),
  road("Station Road", :station, :gasworks, 3),
  road("Wharf Road", :station, :canal, 3),
  road("School Lane", :church, :school, 2),
  road("Vicarage Walk", :church, :plough, 4),
  road("Back Lane", :school, :plough, 2),
  road("Ridgeway", :school, :windmill, 3),
  road("Tanner's Row", :gasworks, :plough, 3, traffic: :forward),
  road("Mill Lane", :plough, :ford, 3),
  road("Water Lane", :gasworks, :ford, 7),
  road("Coal Road", :gasworks, :canal, 2),
  road("Canal Side", :canal, :lock, 2),
  road("Osier Lane", :lock, :ford, 3),
  road("Breakneck Hill", :plough, :windmill, 7),
  road("Oak Lane", :ford, :oaks, 4),
  road("Miller's Drift", :windmill, :oaks, 2),
  road("Quarry Road", :windmill, :quarry, 3),
  road("Stony Lane", :quarry, :oaks, 6),
  road("Farm Track", :oaks, :farm, 4),
  road("Doctor's Lane", :oaks, :surgery, 2),
  road("Lock Lane", :lock, :surgery, 5),
  road("New Road", :lock, :nursery, 2),
  road("Nursery Lane", :nursery, :surgery, 2),
]

fn Spot.junction(self) -> Junction {
  name = Name.of(@title) else never
  landmark = Landmark.of(@landmark) else never
  Junction { details: JunctionDetails { name, landmark }, place: Point { x: @x, y: @y } }
}

export mutation load(_: Staff, edit db: State, edit tx: Tx) {
  if db.junctions.size() > 0 {
    fail calls.invalid("The sample can only go on an empty map.")
  }

  var ids = Map<Spot, Text>()
  for spot in Spot.all {
    invariant every _, id in ids { db.junctions.row(id) is not none }

    ids[spot] = tx.new_id()
    db.junctions.insert(ids[spot], spot.junction())
  }

  for Road { name, from, to, minutes, traffic } in roads {
    details = LaneDetails { name, minutes, traffic }
    db.lanes.insert(tx.new_id(), Lane { from: ids[from], to: ids[to], details })
  }
}
