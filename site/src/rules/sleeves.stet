import fields { Fields }
import ./bundle { Bundle }
import ./geometry { is_enclosed }
import ./units { Bore, Mm, Thickness, WireDiameter }

pub type Percent = Decimal(1)
pub type FillLimit = Int where 1 <= it <= 100

pub data Sleeve { key id: Int, name: Text, bore: Bore, wall: Thickness }
pub Sleeve is Fields

pub type SleeveVerdict = fits | too_narrow | too_full

// `tape` is how much the tape adds to the bundle's diameter.
pub data Needs { tape: Mm, fill_limit: FillLimit } where tape >= 0

pub fn Sleeve.outside(self) -> Mm { @bore + @wall * 2 }

// Returns the share of the bore that the wires take, as a percentage. It's rounded down, so
// the figure is under a limit exactly when the true fill is.
pub fn Sleeve.fill(self, bundle: Bundle) -> Percent {
  spec circle = @bore.units * @bore.units
  spec area = bundle.wires.sum(wire => wire.diameter.units * wire.diameter.units)
  claim result.units * circle <= 1000 * area < (result.units + 1) * circle

  Percent.units(bundle.squared_diameters() * 1000 / (@bore.units * @bore.units))
}

// A circle's area is π/4 of its diameter squared, and the π/4 cancels out.
pub spec fn is_under_limit(bundle: Bundle, bore: Mm, limit: FillLimit) -> Bool {
  100 * bundle.wires.sum(wire => wire.diameter.units * wire.diameter.units)
    < limit * (bore.units * bore.units)
}

pub fn Sleeve.is_too_full(self, bundle: Bundle, limit: FillLimit) -> Bool {
  claim result == not is_under_limit(bundle, @bore, limit)

  @fill(bundle) >= Percent(limit)
}

// Returns whether it would still be under the limit with one more wire, wherever that went.
pub fn Sleeve.has_fill_for(self, extra: WireDiameter, bundle: Bundle, limit: FillLimit) -> Bool {
  100 * (bundle.squared_diameters() + extra.units * extra.units)
    < limit * (@bore.units * @bore.units)
}

pub spec fn suits(sleeve: Sleeve, bundle: Bundle, needs: Needs) -> Bool {
  sleeve.bore >= bundle.diameter + needs.tape
    and is_under_limit(bundle, sleeve.bore, needs.fill_limit)
}

pub fn Sleeve.verdict(self, bundle: Bundle, needs: Needs) -> SleeveVerdict {
  claim (result is :fits) == suits(self, bundle, needs)
  claim (result is :too_narrow) == (@bore < bundle.diameter + needs.tape)

  // A sleeve that's said to fit never cuts through a wire or its tape.
  claim if result is :fits {
    every wire in bundle.wires { is_enclosed(wire, @bore - needs.tape) }
  }

  if @bore < bundle.diameter + needs.tape { return :too_narrow }
  if @is_too_full(bundle, needs.fill_limit) { return :too_full }
  :fits
}

// The choice is the narrowest sleeve that fits. If several tie, it's the first of them in the list.
pub spec fn is_right_choice(
  choice: Sleeve?,
  sleeves: [Sleeve],
  bundle: Bundle,
  needs: Needs,
) -> Bool {
  chosen = choice else return every sleeve in sleeves { not suits(sleeve, bundle, needs) }
  suits(chosen, bundle, needs) and any at in 0..sleeves.size {
    sleeves[at] == chosen and every index, other in sleeves {
      if suits(other, bundle, needs) {
        chosen.bore < other.bore or (chosen.bore == other.bore and at <= index)
      }
    }
  }
}

pub fn choose(sleeves: [Sleeve], bundle: Bundle, needs: Needs) -> Sleeve? {
  claim is_right_choice(result, sleeves, bundle, needs)

  sleeves.filter(sleeve => sleeve.verdict(bundle, needs) is :fits).min_by(sleeve => sleeve.bore)
}

// Returns the narrowest bore that would fit, for when the list has none.
pub fn least_bore(bundle: Bundle, needs: Needs) -> Mm {
  claim every sleeve: Sleeve { suits(sleeve, bundle, needs) == (sleeve.bore >= result) }

  too_full = (bundle.squared_diameters() * 100 / needs.fill_limit).isqrt()
  max(bundle.diameter + needs.tape, Mm.units(too_full + 1))
}
