// The parts to order for a whole harness.
import ./branch { BranchId }
import ./grommets { Grommet }
import ./size_lists { SizeLists }
import ./sleeves { Sleeve }
import ./survey { Surveyed }
import ./tape { TapeWidth }
import ./units { Thickness }
import ./wires { max_wires }

pub data Line<Part> { part: Part, amount: Int }

pub data TapeSize { width: TapeWidth, thickness: Thickness }

// A sleeve or a grommet includes its row's id, so rows with the same part number stay separate.
pub data Order {
  sleeves: List<Line<Sleeve>>,  // In millimeters.
  grommets: List<Line<Grommet>>,
  tapes: List<Line<TapeSize>>,  // In centimeters.
  incomplete: List<BranchId>,
}

pub fn Order.of(surveyed: [Surveyed], lists: SizeLists) -> Order {
  // Of each part, there's exactly what the branches' answers add up to.
  claim every sleeve: Sleeve {
    amount_of(sleeve, result.sleeves) == surveyed.sum(it => length_in(sleeve, it))
  }

  claim every grommet: Grommet {
    amount_of(grommet, result.grommets) == surveyed.sum(it => count_in(grommet, it))
  }

  claim every size: TapeSize {
    amount_of(size, result.tapes) == surveyed.sum(it => tape_in(size, it))
  }

  // No part has two lines.
  claim are_distinct(result.sleeves)
    and are_distinct(result.grommets)
    and are_distinct(result.tapes)

  // It names exactly the branches that have too many wires, or need a part and get none.
  claim result.incomplete == surveyed.filter(it => lacks_an_answer(it)).map(it => it.branch.id)

  // If it looks complete, no branch that has wires is left without a part that it needs.
  claim every found in surveyed {
    if result.incomplete.is_empty() and found.wire_count != 0 {
      settings = found.branch.settings
      found.sizing is some(sizing)
        and (not settings.has_sleeve
          or (sizing.sleeve is some(sleeve)
            and amount_of(sleeve, result.sleeves) >= settings.length))
        and (not settings.has_grommet
          or (sizing.grommet is some(grommet) and amount_of(grommet, result.grommets) >= 1))
    }
  }

  Order {
    sleeves: sleeve_lines(surveyed, lists.sleeves),
    grommets: grommet_lines(surveyed, lists.grommets),
    tapes: tape_lines(surveyed),
    incomplete: surveyed.filter(is_incomplete).map(it => it.branch.id),
  }
}

spec fn length_in(sleeve: Sleeve, found: Surveyed) -> Int {
  if found.sizing is some(sizing) and sizing.sleeve == sleeve {
    found.branch.settings.length
  } else {
    0
  }
}

spec fn count_in(grommet: Grommet, found: Surveyed) -> Int {
  if found.sizing is some(sizing) and sizing.grommet == grommet { 1 } else { 0 }
}

spec fn tape_in(size: TapeSize, found: Surveyed) -> Int {
  tape = found.branch.settings.tape
  is_this = tape.width == size.width and tape.thickness == size.thickness
  if is_this and found.sizing is some(sizing) { sizing.wrap.length.units } else { 0 }
}

spec fn amount_of<Part: Equal>(part: Part, lines: [Line<Part>]) -> Int {
  lines.sum(line => if line.part == part { line.amount } else { 0 })
}

spec fn are_distinct<Part: Equal>(lines: [Line<Part>]) -> Bool {
  every later in 0..lines.size {
    every earlier in 0..later { lines[earlier].part != lines[later].part }
  }
}

spec fn lacks_an_answer(found: Surveyed) -> Bool {
  settings = found.branch.settings
  found.wire_count > max_wires
    or (found.sizing is some(sizing)
      and ((settings.has_sleeve and sizing.sleeve is none)
        or (settings.has_grommet and sizing.grommet is none)))
}

fn is_incomplete(found: Surveyed) -> Bool {
  if found.wire_count > max_wires { return true }

  sizing = found.sizing else return false
  if found.branch.settings.has_sleeve and sizing.sleeve is none { return true }
  found.branch.settings.has_grommet and sizing.grommet is none
}

fn sleeve_lines(surveyed: [Surveyed], list: [Sleeve]) -> List<Line<Sleeve>> {
  claim every sleeve: Sleeve {
    amount_of(sleeve, result) == surveyed.sum(it => length_in(sleeve, it))
  }

  claim are_distinct(result)

  var lines = List<Line<Sleeve>>()
  for found in surveyed {
    if found.sizing?.sleeve is some(sleeve) {
      add(edit lines, sleeve, found.branch.settings.length)
    }
  }

  lines.sorted_by(line => place_in(list, line.part))
}

fn grommet_lines(surveyed: [Surveyed], list: [Grommet]) -> List<Line<Grommet>> {
  claim every grommet: Grommet {
    amount_of(grommet, result) == surveyed.sum(it => count_in(grommet, it))
  }

  claim are_distinct(result)

  var lines = List<Line<Grommet>>()
  for found in surveyed {
    if found.sizing?.grommet is some(grommet) { add(edit lines, grommet, 1) }
  }

  lines.sorted_by(line => place_in(list, line.part))
}

fn tape_lines(surveyed: [Surveyed]) -> List<Line<TapeSize>> {
  claim every size: TapeSize {
    amount_of(size, result) == surveyed.sum(it => tape_in(size, it))
  }

  claim are_distinct(result)

  var lines = List<Line<TapeSize>>()
  for found in surveyed {
    tape = found.branch.settings.tape
    size = TapeSize { width: tape.width, thickness: tape.thickness }
    if found.sizing is some(sizing) { add(edit lines, size, sizing.wrap.length.units) }
  }

  lines.sorted_by(line => (line.part.width, line.part.thickness))
}

fn add<Part: Equal + Copy + Owned>(edit lines: List<Line<Part>>, part: Part, amount: Int) {
  claim every other: Part {
    amount_of(other, lines) == amount_of(other, old lines) + if other == part { amount } else { 0 }
  }

  claim if are_distinct(old lines) { are_distinct(lines) }

  if lines.find_where(line => line.part == part) is some(at) {
    lines[at].amount += amount
  } else {
    lines.push(Line { part, amount })
  }
}

fn place_in<Part: Equal>(list: [Part], part: Part) -> Int {
  list.find(part) else panic("a part is only chosen from her list")
}
