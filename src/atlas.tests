import ./helpers/history { History }
import ./helpers/sketches { Sketch, sketched, spot }

fn to_learn(sketches: [Sketch]) -> List<Int> {
  var today = Atlas(sketched(sketches))
  today.junctions_to_learn().map(id => Int(spot(id)))
}

fn one_way(from: Int, to: Int) -> Sketch { Sketch { from, to, minutes: 1, traffic: :forward } }

test "there's nothing to learn at a dead end, or where a one-way lane leaves no choice" {
  lanes = [
    Sketch { from: 0, to: 1, minutes: 1 },
    one_way(1, 2),
    Sketch { from: 2, to: 3, minutes: 1 },
  ]
  expect to_learn(lanes) == [1]
}

test "a fork has a choice only if its ways out meet again, however far on" {
  fork: List<Sketch> = [one_way(0, 1), one_way(0, 2), one_way(1, 3), one_way(2, 4), one_way(3, 5)]
  expect to_learn(fork).is_empty()
  expect to_learn(fork + [one_way(4, 5)]) == [0]
}

test "the junctions to learn are just those where some journey would give her a choice" (
  sketches: List<Sketch>,
) {
  expect to_learn(sketches) == History { sketches }.junctions_to_learn().map(it => Int(it))
}
