import ./cells { End, Join }

// A join in a small made-up world, where end 23 is the fourth end of piece 2.
pub fn between(a: Size, b: Size) -> Join {
  Join { a: End { id: a, piece: a / 10 }, b: End { id: b, piece: b / 10 } }
}
