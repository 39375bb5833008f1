import fields { Fields }
import ./units { Bore, Mm }

// A grommet seals on anything from `smallest` to `largest` across.
pub data Grommet { key id: Int, name: Text, smallest: Bore, largest: Bore }
pub Grommet is Fields

// A range is edited one end at a time, so it may be backward for a while.
pub type GrommetVerdict = fits | too_tight | too_loose | backward

pub fn Grommet.verdict(self, diameter: Mm) -> GrommetVerdict {
  claim (result is :fits) == (@smallest <= diameter <= @largest)
  claim (result is :too_tight) == (@smallest <= @largest < diameter)
  claim (result is :too_loose) == (diameter < @smallest <= @largest)

  if @smallest > @largest { return :backward }
  if diameter > @largest { return :too_tight }
  if diameter < @smallest { return :too_loose }
  :fits
}

spec fn seals(grommet: Grommet, diameter: Mm) -> Bool {
  grommet.smallest <= diameter <= grommet.largest
}

// Of the grommets that seal, the choice is the one whose range ends lowest, and the first of a tie.
pub spec fn is_right_choice(choice: Grommet?, grommets: [Grommet], diameter: Mm) -> Bool {
  chosen = choice else return every grommet in grommets { not seals(grommet, diameter) }
  seals(chosen, diameter) and any at in 0..grommets.size {
    grommets[at] == chosen and every index, other in grommets {
      if seals(other, diameter) {
        chosen.largest < other.largest or (chosen.largest == other.largest and at <= index)
      }
    }
  }
}

pub fn choose(grommets: [Grommet], diameter: Mm) -> Grommet? {
  claim is_right_choice(result, grommets, diameter)

  grommets.filter(grommet => grommet.verdict(diameter) is :fits).min_by(grommet => grommet.largest)
}
