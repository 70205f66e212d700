import server/scenarios
import ./account { owner }
import ./main { play }
import ./map
import ./people { driver }

test "only an owner loads the sample, and only onto an empty map" with scenarios {
  play(() => {
    olive = owner()
    expect driver("ann").send(Server.sample.load()) fails e and e.kind is :forbidden
    olive.send(Server.sample.load())
    expect olive.send(Server.sample.load()) fails e and e.message.contains("empty map")
    expect olive.send(Server.map.current()).junctions.size == 16
    expect olive.send(Server.map.cut_off()).is_empty()
  })
}
