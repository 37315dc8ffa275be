fn after_two_seconds(take it: Pin) -> Pin {
  for _ in 0..1200 { it.advance(1.0 / 600.0) }
  it
}

fn knocked(position: Vector, velocity: Vector) -> Pin {
  after_two_seconds(Pin { number: 1, position, velocity })
}

test "a pin that's nudged slides and stays up, and one that's knocked harder falls flat" {
  nudged = knocked(spot(1), Vector { x: 13.0 })
  expect nudged.is_still() and nudged.position.x > 0.0 and not nudged.has_fallen
  toppled = knocked(spot(1), Vector { x: 15.0 })
  expect toppled.is_still() and toppled.has_fallen and toppled.tilt == flat
}

test "a pin that slides off the deck falls, however slowly it goes" {
  (position, velocity) = each(
    (Vector { x: 20.6, y: 750.0 }, Vector { x: 10.0 }),
    (Vector { x: -20.6, y: 750.0 }, Vector { x: -10.0 }),
    (Vector { y: 755.9 }, Vector { y: 10.0 }),
  )

  expect knocked(position, velocity).has_fallen
}

test "a pin comes back off either wall at a tenth of its speed" {
  side = each(-1.0, 1.0)
  var it = Pin {
    number: 7,
    position: Vector { x: 27.5 * side, y: 750.0 },
    velocity: Vector { x: 200.0 * side },
  }

  it.advance(0.001)
  expect it.velocity.x.is_near(-20.0 * side, 0.1)
}
