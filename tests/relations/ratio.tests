// Exact fractions for the plain models, which share no arithmetic with the package.

// Always in lowest terms.
pub type Ratio { top: i128, bottom: i128 } where bottom > 0

pub fn Ratio.new(top: i128, bottom: i128 = 1) -> Ratio {
  var common = bottom, rest = top.abs()
  while rest > 0 { (common, rest) = (rest, common % rest) }
  Ratio { top: top / common, bottom: bottom / common }
}

pub fn Ratio.plus(self, other: Ratio) -> Ratio {
  Ratio(@top * other.bottom + other.top * @bottom, @bottom * other.bottom)
}

pub fn Ratio.minus(self, other: Ratio) -> Ratio { @plus(other.negated()) }

pub fn Ratio.negated(self) -> Ratio { Ratio { top: -@top, bottom: @bottom } }

pub fn Ratio.times(self, other: Ratio) -> Ratio { Ratio(@top * other.top, @bottom * other.bottom) }

pub fn Ratio.over(self, positive: Ratio) -> Ratio {
  Ratio(@top * positive.bottom, @bottom * positive.top)
}

pub fn Ratio.is_below(self, other: Ratio) -> Bool { @top * other.bottom < other.top * @bottom }

pub fn Ratio.min(self, other: Ratio) -> Ratio {
  if other.is_below(self) { other } else { self }
}

pub fn Ratio.max(self, other: Ratio) -> Ratio {
  if @is_below(other) { other } else { self }
}

pub fn Ratio.floor(self) -> Int { Int(@top.floor_div(@bottom)) }

pub fn Ratio.ceiling(self) -> Int { -@negated().floor() }
