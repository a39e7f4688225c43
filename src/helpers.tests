// Exact comparisons of fixed-point numbers, for the tests of every module.
import ./fixed { Fixed }

// The two ends of a number's bounds, each with no error.
pub fn ends(x: Fixed) -> (Fixed, Fixed) {
  error = x.error.to_integer()
  (Fixed.exact(x.mid.sub(error), x.places), Fixed.exact(x.mid.add(error), x.places))
}

// Compares midpoints.
pub fn is_at_most(a: Fixed, b: Fixed) -> Bool { a.sub(b).mid.sign() <= 0 }

// Whether all of `inner`'s bounds are inside `outer`'s.
pub fn encloses(outer: Fixed, inner: Fixed) -> Bool {
  (outer_low, outer_high) = ends(outer)
  (inner_low, inner_high) = ends(inner)
  is_at_most(outer_low, inner_low) and is_at_most(inner_high, outer_high)
}

// How many of a number's leading bits are sure.
pub fn sure_bits(x: Fixed) -> Int { x.mid.magnitude.bit_length() - x.error.bit_length() }
