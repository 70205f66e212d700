import ./journey
import ./helpers/sketches { sketched, straight_road, turns_at }

fn on_the_straight_road(journeys: [Journey]) -> Knowledge {
  var today = Atlas(sketched(straight_road()))
  Knowledge(journeys, edit today)
}

// Each cost is from a journey of its own.
fn standing_after(costs: [Int]) -> Standing {
  on_the_straight_road(costs.map(lost => turns_at("2", [lost]))).standing("2")
}

expect standing_after([]) is :unseen
expect standing_after([0]) is :learning
expect standing_after([0, 0]) is :known
expect standing_after([0, 0, 0, 1]) is :missed
expect standing_after([0, 0, 4, 0]) is :learning
expect standing_after([4, 0, 0]) is :known

test "coming back in the same journey neither mends a miss nor earns a second tick" {
  known = on_the_straight_road([turns_at("2", [2, 3, 0])])
  expect known.of("2") == Record { missed: 1, lost: 5, last_journey: 1 }
  expect known.standing("2") is :missed
  expect on_the_straight_road([turns_at("2", [0, 0])]).standing("2") is :learning
}

test "a forced turn doesn't count, and nor does a journey that's under way" {
  under_way = Journey { ..turns_at("2", [3]), has_given_up: false }
  forced = turns_at("2", [0], had_choice: false)
  expect on_the_straight_road([forced, under_way]).of("2") == Record {}
  expect on_the_straight_road([turns_at("2", [1]), forced]).standing("2") is :missed
}

test "a junction isn't Known if either of her last two turns there is now wrong" {
  (right, now_wrong) = (turns_at("2", [0]), turns_at("2", [0], destination: "0"))
  expect on_the_straight_road([right, now_wrong]).standing("2") is :learning
  expect on_the_straight_road([now_wrong, right]).standing("2") is :learning
  expect on_the_straight_road([now_wrong, right, right]).standing("2") is :known
}

test "a miss that's set aside doesn't keep a junction from being Known, once two are right" {
  (set_aside, right) = (turns_at("2", [1], destination: "gone"), turns_at("2", [0]))
  expect on_the_straight_road([set_aside, right]).standing("2") is :learning
  expect on_the_straight_road([set_aside, right, right]).standing("2") is :known
}

test "a miss that she makes again goes behind her others" {
  (first, second) = (turns_at("2", [1]), turns_at("2", [1], destination: "0"))
  expect on_the_straight_road([first, second]).misses.map(it => it.destination) == ["5", "0"]
  expect on_the_straight_road([first, second, first]).misses.map(it => it.destination) == ["0", "5"]
}
