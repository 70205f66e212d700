import tasks
import server/scenarios
import ./account { owner }
import ./main { play }
import ./people { driver }
import ./village { add_junction, add_lane, draw_village, junction_id }
import ./map

with scenarios

test "two junctions can't share a name, however it's spelled" {
  play(() => {
    olive = owner()
    draw_village(olive)
    expect add_junction(olive, each("Mill", " MILL "), 5, 5) fails e
      and e.message == "There's already a junction with that name."

    was = JunctionDetails { name: "Farm", landmark: "The farm sign" }
    farm = junction_id(olive, "Farm")
    to_mill = Edit.of(was, JunctionDetails { ..was, name: "mill" })
    expect olive.send(Server.junctions.update(farm, to_mill)) fails e and e.field == "name"
    _ = olive.send(Server.junctions.update(farm, Edit.of(was, JunctionDetails {
      ..was,
      name: "FARM",
    })))
  })
}

test "of three calls that add the same junction at once, one succeeds" {
  play(() => {
    simulate(only: [], () => {
      olive = owner()
      adding =
        Server.junctions.add(Point { x: 5, y: 5 }, JunctionDetails { name: "Pond", landmark: "" })
      replies = tasks.map_index(3, _ => olive.post_call(adding))
      expect replies.count(reply => reply.status() == 200) == 1
    })
  })
}

test "removing a junction removes its lanes, but not one that the owner wasn't told about" {
  play(() => {
    olive = owner()
    draw_village(olive)
    seen = Removal { id: junction_id(olive, "Mill"), name: "Mill", lane_count: 3 }
    add_lane(olive, "Bypass", "Depot", "Mill", 9)
    expect olive.send(Server.junctions.remove(Seen.of(seen))) fails e
      and e.code == "changed_elsewhere"

    olive.send(Server.junctions.remove(Seen.of(Removal { ..seen, lane_count: 4 })))
    left = olive.send(Server.map.current()).lanes.values().map(lane => Text(lane.details.name))
    expect left == ["High Street", "Low Road", "Steep Hill"]
    expect olive.send(Server.junctions.move(seen.id, Point { x: 1, y: 1 })) fails e
      and e.message == "That junction has been removed from the map."
  })
}

test "a driver can't add, move or remove a junction" {
  play(() => {
    draw_village(owner())
    ann = driver("ann")
    seen = Removal { id: junction_id(ann, "Farm"), name: "Farm", lane_count: 1 }
    expect add_junction(ann, "Pond", 5, 5) fails e and e.kind is :forbidden
    expect ann.send(Server.junctions.move(seen.id, Point { x: 1, y: 1 })) fails e
      and e.kind is :forbidden
    expect ann.send(Server.junctions.remove(Seen.of(seen))) fails e and e.kind is :forbidden
  })
}
