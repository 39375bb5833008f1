import fields { Fields }
import ./units { Bore, Mm }

// A grommet seals on anything from `smallest` to `largest` across.
pub data Grommet { key id: Int, name: Text, smallest: Bore, largest: Bore }
pub Grommet is Fields

// A range is edited one end at a time, so it may be backward for a while.
pub type GrommetVerdict = fits | too_tight | too_loose | backward

pub fn Grommet.verdict(self, diameter: Mm) -> GrommetVerdict {
  claim (result is :fits) == (@smallest <= diameter <= @largest)

  if @smallest > @largest { return :backward }
  if diameter > @largest { return :too_tight }
  if diameter < @smallest { return :too_loose }
  :fits
}

// Of the grommets that seal on this diameter, returns the one whose range ends lowest.
pub fn choose(grommets: [Grommet], diameter: Mm) -> Grommet? {
  claim if result is some(chosen) {
    grommets.has(chosen) and chosen.smallest <= diameter <= chosen.largest
  }

  claim every grommet in grommets {
    if grommet.smallest <= diameter <= grommet.largest {
      result is some(chosen) and chosen.largest <= grommet.largest
    }
  }

  grommets.filter(grommet => grommet.verdict(diameter) is :fits).min_by(grommet => grommet.largest)
}
