import ../share/road_map { Way }
import ./journey { Errand }
import ./routing { Sketch, sketched }

// A journey that she gave up, after losing these minutes in turn at one junction.
pub fn turns_at(junction: Str, costs: [Int], had_choice: Bool = true) -> Journey {
  way = Way { lane: "lane", from: junction, to: "elsewhere", minutes: 1 }
  Journey {
    errand: Errand { start: junction, destination: "far away", reason: :set_by_owner },
    edition: 1,
    quickest: 9,
    began: Moment.epoch(),
    turns: costs.map(lost => Turn { way, lost, had_choice }),
    has_given_up: true,
  }
}

// Each cost is from a journey of its own.
fn standing_after(costs: [Int]) -> Standing {
  Knowledge(costs.map(lost => turns_at("mill", [lost]))).of("mill").standing()
}

expect standing_after([]) is :unseen
expect standing_after([0]) is :learning
expect standing_after([0, 0]) is :known
expect standing_after([0, 0, 0, 1]) is :missed
expect standing_after([0, 0, 4, 0]) is :learning
expect standing_after([4, 0, 0]) is :known

test "coming back in the same journey neither mends a miss nor earns a second tick" {
  expect Knowledge([turns_at("mill", [2, 3, 0])]).of("mill")
    == Record { missed: 1, lost: 5, last_journey: 1 }
  expect Knowledge([turns_at("mill", [0, 0])]).of("mill").standing() is :learning
}

test "a forced turn doesn't count, and nor does a journey that's under way" {
  under_way = Journey { ..turns_at("mill", [3]), has_given_up: false }
  expect Knowledge([turns_at("mill", [0], had_choice: false), under_way]).of("mill") == Record {}
}

test "there's nothing to learn at a dead end, or where a one-way lane leaves no choice" {
  roads = sketched([
    Sketch { from: 0, to: 1, minutes: 1 },
    Sketch { from: 1, to: 2, minutes: 1, traffic: :forward },
    Sketch { from: 2, to: 3, minutes: 1 },
  ])
  expect junctions_to_learn(roads) == ["1"]
}
