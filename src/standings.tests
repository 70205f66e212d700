// What a driver knows, and what she's set next, mostly on the sample district.
import calls
import test_tabs { css }
import server/scenarios
import ../share/road_map { Name, Traffic }
import ../share/standing { Standing }
import ./drill
import ./main { play }
import ./progress
import ./helpers/accounts { owner }
import ./helpers/district {
  get_lock_cottages_right, miss_lock_cottages, olive_and_ann_in_the_district,
}
import ./helpers/drivers { new_driver }
import ./helpers/map_edits { add_junction, add_lane, change_lane, junction_id, remove_junction }

with scenarios, test_tabs

test "a miss is only put right on the way to the same destination" {
  play(() => {
    (_, ann) = olive_and_ann_in_the_district()
    expect ann.review(miss_lock_cottages(ann)).credit == 85
    for _ in 0..2 {
      _ = ann.set_out("Canal Bridge", "Mill Ford", ["Canal Side", "Osier Lane"])
    }

    expect ann.standing_at("Lock Cottages") == :missed
    expect ann.misses_shown() == ["Lock Cottages, for Surgery"]

    _ = get_lock_cottages_right(ann)
    expect ann.standing_at("Lock Cottages") == :known and ann.misses_shown().is_empty()
  })
}

test "after a miss, the app sets a new journey of three to six turns to the same destination" {
  play(() => {
    (olive, ann) = olive_and_ann_in_the_district()
    _ = miss_lock_cottages(ann)
    starts = ["Depot", "Market Cross", "Station", "Gasworks Fork"].map(it => junction_id(olive, it))

    // Giving up before the junction leaves the miss as it was, so she's set each of those in turn.
    errands = starts.map(_ => ann.next_errand())
    expect errands.all(it => it.destination == junction_id(olive, "Surgery"))
    expect Set.of(errands.map(it => it.start)) == Set.of(starts)
  })
}

test "two misses at one junction are put right one at a time, the older first" {
  play(() => {
    (olive, ann) = olive_and_ann_in_the_district()
    _ = miss_lock_cottages(ann)
    lanes: [Str] = ["Canal Side", "Lock Lane", "Doctor's Lane", "Oak Lane"]
    detour = ann.review(ann.set_out("Canal Bridge", "Mill Ford", lanes))
    expect detour.turns.map(turn => turn.lost) == [0, 8, 0, 0]
    expect ann.misses_shown() == ["Lock Cottages, for Surgery and for Mill Ford"]

    lock = junction_id(olive, "Lock Cottages")
    returns: [(Str, Standing, List<Text>)] = [
      ("Surgery", :missed, ["Lock Cottages, for Mill Ford"]),
      ("Mill Ford", :known, []),
    ]

    for (destination, standing, misses_left) in returns {
      review = ann.drive_next()
      expect review.errand.destination == junction_id(olive, destination)
      expect review.errand.reason == :missed(lock) and review.turns.any(it => it.way.from == lock)
      expect ann.standing_at("Lock Cottages") == standing and ann.misses_shown() == misses_left
    }
  })
}

test "a miss is set aside once its destination is removed, and its minutes stay lost" {
  play(() => {
    (olive, ann) = olive_and_ann_in_the_district()
    _ = miss_lock_cottages(ann)
    remove_junction(olive, "Surgery")
    expect ann.standing_at("Lock Cottages") == :learning and ann.misses_shown().is_empty()
    expect ann.client.open_tab("/").texts(css(".legend small")) == [
      "right the last two times, and still right",
      "tried, but not right twice running by today's map",
      "a wrong turn still to put right",
      "no choice made there yet",
    ]

    rows = ann.client.send(Server.progress.mine()).junctions
    expect rows.first_where(it => it.name == "Lock Cottages").map(it => (it.missed, it.lost))
      == (1, 1)
    expect ann.next_errand().reason is not :missed(_)
  })
}

test "closing the lane that she knew a junction by makes it Learning, until it's reopened" {
  play(() => {
    (olive, ann) = olive_and_ann_in_the_district()
    journeys = [get_lock_cottages_right(ann), get_lock_cottages_right(ann)]
    for (traffic, standing) in [
      (Traffic.both_ways, Standing.known),
      (:closed, :learning),
      (:both_ways, :known),
    ] {
      change_lane(olive, "New Road", 2, traffic)
      expect ann.standing_at("Lock Cottages") == standing
      expect ann.standing_at("Canal Bridge") == :known
      expect journeys.all(id => ann.review(id).credit == 100)
    }
  })
}

test "a junction stays Known while her turn ties for quickest, and not once it's slower" {
  play(() => {
    (olive, ann) = olive_and_ann_in_the_district()
    _ = (get_lock_cottages_right(ann), get_lock_cottages_right(ann))
    for (minutes, standing) in [(3, Standing.known), (4, :learning), (2, :known)] {
      change_lane(olive, "Nursery Lane", minutes)
      expect ann.standing_at("Lock Cottages") == standing
    }
  })
}

test "a junction is left out while its ways out lead only to separate dead ends" {
  play(() => {
    (olive, ann) = (owner(), new_driver("ann"))
    for i, name in ["Fork", "Left", "Right"] {
      add_junction(olive, Name.of(name) else never, 100 + 200 * i, 100 + 300 * (i % 2))
    }

    add_lane(olive, "Left Lane", "Fork", "Left", 1, :forward)
    add_lane(olive, "Right Lane", "Fork", "Right", 1, :forward)
    add_lane(olive, "Cross Lane", "Left", "Right", 1, :forward)
    _ = ann.set_out("Fork", "Right", ["Left Lane", "Cross Lane"])
    expect ann.standing_at("Fork") == :missed

    change_lane(olive, "Cross Lane", 1, :closed)
    expect ann.standing_at("Fork") is none and ann.misses_shown().is_empty()
    tab = ann.client.open_tab("/")
    expect tab.texts(css(".stats dd"))[0] == "0 of 0"
    expect tab.texts(css(".up-next h2")) == ["There's nothing to drive yet"]
    expect olive.open_tab("/").texts(css(".known-of")) == ["0 of 0"]
    expect ann.client.send(Server.drill.start()) fails e
      and e.message.contains("nothing to practice")

    change_lane(olive, "Cross Lane", 1, :forward)
    expect ann.standing_at("Fork") == :missed and ann.misses_shown() == ["Fork, for Right"]
  })
}
