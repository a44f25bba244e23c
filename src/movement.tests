import ./pitch { Pitch }

fn alone(second: Pitch) -> Voicing { Voicing { second: Grip.single(second), cello: none } }

test "the distance adds up what all four sticks move, up or down" {
  c = Voicing { second: Grip { low: 64, high: 67 }, cello: Grip { low: 48, high: 55 } }
  g7 = Voicing { second: Grip { low: 62, high: 71 }, cello: Grip { low: 47, high: 50 } }
  expect distance(c, g7) == 2 + 4 + 1 + 5 and distance(g7, c) == 12
  expect distance(c, alone(65)) == 1 + 2
}

test "a larger move is made now to save one later" {
  expect smoothest([[alone(60)], [alone(59), alone(63)], [alone(65)]]) == [0, 1, 0]
}

test "a tie goes to the earlier option" {
  expect smoothest([[alone(60), alone(72)], [alone(74), alone(62)]]) == [0, 1]
}

expect smoothest([]).is_empty()
