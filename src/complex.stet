// Complex numbers whose parts carry error bounds.
import ./fixed { Fixed }

pub data Complex { real: Fixed, imaginary: Fixed }

pub fn Complex.map(self, change: fn(Fixed) -> Fixed) -> Complex {
  Complex { real: change(@real), imaginary: change(@imaginary) }
}

pub fn Complex.sub(self, other: Complex) -> Complex {
  Complex { real: @real.sub(other.real), imaginary: @imaginary.sub(other.imaginary) }
}

// Gauss's way takes three products in place of four.
pub fn Complex.mul(self, other: Complex) -> Complex {
  common = @real.mul(other.real.add(other.imaginary))
  Complex {
    real: common.sub(@real.add(@imaginary).mul(other.imaginary)),
    imaginary: common.add(@imaginary.sub(@real).mul(other.real)),
  }
}

fn Complex.squared(self) -> Complex {
  Complex {
    real: @real.add(@imaginary).mul(@real.sub(@imaginary)),
    imaginary: @real.mul(@imaginary).scaled(1),
  }
}

// Rounds each product to `places` places.
pub fn Complex.pow(self, exponent: Int, places: Int) -> Complex {
  require exponent >= 1

  var total = self
  for bit in reverse 0..exponent.bit_width() - 1 {
    total = total.squared().map(part => part.at(places))
    if (exponent >> bit) & 1 == 1 { total = total.mul(self).map(part => part.at(places)) }
  }

  total
}
