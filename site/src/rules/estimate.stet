// The usual rule of thumb, which knows the wires' area and nothing of their shape.
import ./bundle { Bundle }
import ./units { Mm }

pub type Ratio = Decimal(2)
pub type Factor = Ratio where 1 <= it <= 2

// Returns factor × √Σd². With a factor of 1, that's the wires melted into one solid rod.
pub fn diameter(bundle: Bundle, factor: Factor) -> Mm {
  Mm.units((F64(factor) * F64(bundle.squared_diameters()).sqrt()).round().to_int_clamped())
}

expect diameter(Bundle.in_a_row([3, 4]), 1) == 5
expect diameter(Bundle.in_a_row([1, 1]), 1.2) == 1.7
