// Schoolbook fractions, which give claims their meaning. They're never reduced, and never run.

pub spec data Ratio { top: Int, bottom: Int }

pub spec fn whole(n: Int) -> Ratio { Ratio { top: n, bottom: 1 } }

pub spec fn sum(a: Ratio, b: Ratio) -> Ratio {
  Ratio { top: a.top * b.bottom + b.top * a.bottom, bottom: a.bottom * b.bottom }
}

pub spec fn negative(a: Ratio) -> Ratio { Ratio { top: -a.top, bottom: a.bottom } }

pub spec fn difference(a: Ratio, b: Ratio) -> Ratio { sum(a, negative(b)) }

pub spec fn product(a: Ratio, b: Ratio) -> Ratio {
  Ratio { top: a.top * b.top, bottom: a.bottom * b.bottom }
}

// Both are numbers, and they're the same one. This rules out 0/0, which would equal anything.
pub spec fn equal(a: Ratio, b: Ratio) -> Bool {
  a.bottom > 0 and b.bottom > 0 and a.top * b.bottom == b.top * a.bottom
}

pub spec fn less(a: Ratio, b: Ratio) -> Bool { a.top * b.bottom < b.top * a.bottom }
