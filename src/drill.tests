// The village that these scenes use is drawn in helpers/village.tests.
import calls
import tasks
import server/scenarios { kill, start, wait }
import ./drill
import ./journeys { Review }
import ./main { play }
import ./helpers/accounts { owner }
import ./helpers/drivers { new_driver }
import ./helpers/map_edits { add_lane, change_lane, junction_id, lane_id, remove_junction }
import ./helpers/village { olive_and_ann }

with scenarios

fn figures(review: Review) -> Text {
  costs = review.turns.map(turn => "{turn.lost}").join("+")
  "{review.minutes} against {review.quickest}, lost {costs}, credit {review.credit else 0}"
}

test "either route that ties for quickest earns full credit, and is shown as the quickest" {
  play(() => {
    (_, ann) = olive_and_ann()
    (first, second) = each(("High Street", "Mill Lane"), ("Low Road", "Towpath"))
    review = ann.review(ann.set_out("Depot", "Farm", [first, second, "Farm Track"]))
    expect figures(review) == "7 against 7, lost 0+0+0, credit 100"
    expect review.quickest_route == review.turns.map(turn => turn.way)
  })
}

test "each wrong turn costs what it adds to the best route from there" {
  play(() => {
    (_, ann) = olive_and_ann()
    lanes: [Str] = ["High Street", "Steep Hill", "Towpath", "Mill Lane", "Mill Lane", "Farm Track"]
    expect figures(ann.review(ann.set_out("Depot", "Farm", lanes)))
      == "16 against 7, lost 0+3+0+6+0+0, credit 43"
  })
}

test "a journey keeps the lanes that it began with, and the next one has the new ones" {
  play(() => {
    (olive, ann) = olive_and_ann()
    id = ann.set_out("Depot", "Farm", ["High Street"])
    change_lane(olive, "Farm Track", 20)
    change_lane(olive, "Mill Lane", 3, :closed)
    add_lane(olive, "Short Cut", "Church", "Farm", 1)
    remove_junction(olive, "Bridge")

    expect ann.client.send(Server.drill.turn(id, 1, lane_id(olive, "Short Cut"))) fails e
      and e.message == "You can't take that lane from here."
    ann.take_lanes(id, ["Steep Hill", "Towpath", "Farm Track"])
    expect figures(ann.review(id)) == "10 against 7, lost 0+3+0+0, credit 70"
    expect ann.review(id).has_map_changed

    next = ann.review(ann.set_out("Depot", "Farm", ["High Street", "Short Cut"]))
    expect figures(next) == "3 against 3, lost 0+0, credit 100" and not next.has_map_changed
  })
}

test "a turn is taken once, even if it's sent again after the server is killed" {
  play(() => {
    (olive, ann) = olive_and_ann()
    id = ann.set_out("Depot", "Farm")
    turning = Server.drill.turn(id, 0, lane_id(olive, "High Street"))
    same_call = ann.client.with_header("idempotency-key", "k1")
    same_call.send(turning)
    change_lane(olive, "Mill Lane", 30)
    kill()
    start([])
    same_call.send(turning)
    expect ann.client.send(turning) fails e and e.message.contains("already left that junction")

    wait(72h)
    ann.take_lanes(id, ["Mill Lane", "Farm Track"])
    expect figures(ann.review(id)) == "7 against 7, lost 0+0+0, credit 100"
  })
}

test "starts at the same moment make one journey, and turns at the same moment one turn" {
  play(() => {
    simulate(only: [], () => {
      (_, ann) = olive_and_ann()
      ann.assign("Church", "Farm")
      ids = tasks.map_index(3, _ => ann.client.send(Server.drill.start()))
      expect Set.of(ids).size == 1

      choices = ann.drive(ids[0]).choices
      replies =
        tasks.map_index(3, i => ann.client.post_call(Server.drill.turn(ids[0], 0, choices[i].lane)))
      expect replies.count(reply => reply.status() < 300) == 1
      expect ann.drive(ids[0]).driven.size == 1
    })
  })
}

test "a journey that's given up earns no credit, and can't be carried on" {
  play(() => {
    (olive, ann) = olive_and_ann()
    id = ann.set_out("Church", "Farm", ["Steep Hill"])
    ann.client.send(Server.drill.give_up(id))
    expect ann.review(id).credit is none and ann.review(id).lost == 3
    again = each(Server.drill.give_up(id), Server.drill.turn(id, 1, lane_id(olive, "Towpath")))
    expect ann.client.send(again) fails e and e.message == "This journey has already ended."
  })
}

test "another driver can't find a journey, and an owner can only review it" {
  play(() => {
    ((olive, ann), bo) = (olive_and_ann(), new_driver("bo").client)
    id = ann.set_out("Mill", "Farm")
    driving = each(Server.drill.give_up(id), Server.drill.turn(id, 0, lane_id(bo, "Farm Track")))
    expect bo.send(driving) fails e and e.kind is :not_found
    expect olive.send(driving) fails e and e.message == "Only its driver can drive a journey."
    expect olive.send(Server.journeys.one(id)) fails e and e.message.contains("still under way")

    ann.take_lanes(id, ["Farm Track"])
    expect bo.send(Server.journeys.one(id)) fails e and e.kind is :not_found
    expect olive.send(Server.journeys.one(id)) is :ended(_)
  })
}

test "after a wrong turn, the app sets another journey through that junction, if there is one" {
  play(() => {
    (olive, ann) = olive_and_ann()

    // At 2 minutes, she could get from Depot to Farm just as soon without passing Church.
    (minutes, from) = each((1, "Depot"), (2, "Church"))
    change_lane(olive, "High Street", minutes)
    first = ann.review(ann.set_out("Church", "Farm", ["Steep Hill", "Towpath", "Farm Track"]))
    id = ann.client.send(Server.drill.start())
    ann.client.send(Server.drill.give_up(id))
    (next, church) = (ann.review(id), junction_id(olive, "Church"))
    expect next.errand.reason == :missed(church)
    expect next.quickest_route.any(way => way.from == church)
    expect (next.errand.start, next.errand.destination)
      == (junction_id(olive, from), first.errand.destination)
  })
}

test "there's no journey on an empty map" {
  play(() => {
    expect owner().send(Server.drill.start()) fails e and e.message.contains("nothing to practice")
  })
}
