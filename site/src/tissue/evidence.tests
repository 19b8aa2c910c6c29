import ./vector { at }

const left = Tip { position: at(0, 0, 0), heading: at(1, 0, 0), radius: 0.2 }

test "ends that face each other closely are a perfect fit" {
  evidence = compare(left, Tip { position: at(0.5, 0, 0), heading: at(-1, 0, 0), radius: 0.2 })
  expect evidence == Evidence { straightness: 1.0, thickness_match: 1.0, gap: 0.5 }
  expect evidence.fit() == 1.0
}

test "the sharper turn counts, whichever end it's at" {
  right = Tip {
    position: at(1, 1, 0),
    heading: at(0, -1, 0).toward(at(-1, 0, 0), 0.5).unit(),
    radius: 0.4,
  }

  for evidence in [compare(left, right), compare(right, left)] {
    expect evidence.turn_in_degrees().is_near(45.0, 0.001) and evidence.thickness_match == 0.5
  }
}

test "ends that have passed each other don't fit, though their headings are opposite" {
  evidence = compare(left, Tip { position: at(-1, 0, 0), heading: at(-1, 0, 0), radius: 0.2 })
  expect evidence.turn_in_degrees().is_near(180.0, 0.001) and evidence.fit() == 0.0
}
