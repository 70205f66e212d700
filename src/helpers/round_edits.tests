// Changing the rounds and reading them back, by the names of their stops.
import calls { Edit, Seen }
import server/scenarios { TestClient }
import ../../share/road_map { Name }
import ../../share/round { Round, Stops }
import ../drops { Answer }
import ../rounds
import ./map_edits { junction_id }

pub fn round_of(asker: TestClient, name: Name, stops: [Str]) -> Round {
  Round { name, stops: Stops.of(stops.map(it => junction_id(asker, it))) else never }
}

pub fn add_round(owner: TestClient, name: Name, stops: [Str]) -> Text {
  owner.send(Server.rounds.add(round_of(owner, name, stops)))
}

pub fn change_round(owner: TestClient, id: Str, stops: [Str]) {
  was = owner.send(Server.rounds.one(id)).round
  _ = owner.send(Server.rounds.update(id, Edit.of(was, round_of(owner, was.name, stops))))
}

pub fn rename_round(owner: TestClient, id: Str, name: Name) {
  was = owner.send(Server.rounds.one(id)).round
  _ = owner.send(Server.rounds.update(id, Edit.of(was, Round { ..was, name })))
}

pub fn remove_round(owner: TestClient, id: Str) {
  owner.send(Server.rounds.remove(id, Seen.of(owner.send(Server.rounds.one(id)).round)))
}

pub fn round_id(asker: TestClient, name: Str) -> Text {
  asker.send(Server.rounds.list()).first_where(it => it.name == name)?.id else panic("no {name}")
}

// Its stops and its quickest time, as in "Depot, Mill, Depot: 10".
pub fn as_saved(asker: TestClient, id: Str) -> Text {
  summary = asker.send(Server.rounds.one(id)).summary
  "{summary.stops.join(", ")}: {summary.minutes.map(it => "{it}") else "Blocked"}"
}

// ## Fitting in a drop

pub fn ask_about(owner: TestClient, id: Str, name: Str) -> Answer {
  owner.send(Server.drops.ask(id, junction_id(owner, name)))
}

pub fn confirm_seen(owner: TestClient, id: Str, name: Str, seen: Answer) {
  owner.send(Server.drops.confirm(id, junction_id(owner, name), Seen.of(seen)))
}

pub fn fit_in(owner: TestClient, id: Str, name: Str) {
  confirm_seen(owner, id, name, ask_about(owner, id, name))
}
