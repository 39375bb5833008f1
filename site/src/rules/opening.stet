// What becomes of her harness and her size lists when she opens a file.
import ./branch { Branch, RoutedRow }
import ./grommets { Grommet }
import ./harness { Harness }
import ./picks
import ./size_lists { SizeLists }
import ./sleeves { Sleeve }
import ../example

pub type Choice = my_lists | files_lists

// She's asked once, about either or both.
pub data Question { about_lists: Bool, about_harness: Bool }

// Her answer to a Question. It has a choice if she was asked about the lists.
pub data Consent { choice: Choice?, gives_up_harness: Bool }

pub type Outcome = opened(Harness) | ask(Question)

// `filed` is the harness that she last saved or opened as a file. `consent` is none until she has
// been asked. She's asked again if another tab's work has made more of the question due since.
pub fn open(mine: Harness, filed: Harness, file: Harness, consent: Consent?) -> Outcome {
  spec has_edited = not lists_agree(mine.lists, example.lists)
  spec choice = consent?.choice
  spec gives_up_harness = consent is some(given) and given.gives_up_harness

  // Unless she agrees to lose them, her branches can still be found somewhere afterward.
  claim if result is :opened(_) and not gives_up_harness {
    any other in [example.harness(), filed, file] { branches_agree(mine, other) }
  }

  // Lists that she has edited are never lost, unless she chooses that.
  claim if result is :opened(opened) and has_edited and choice != :files_lists {
    lists_agree(opened.lists, mine.lists)
  }

  spec due = question(mine, filed, file)
  claim (result is :ask(_))
    == ((due.about_lists and choice is none) or (due.about_harness and not gives_up_harness))
  claim if result is :ask(asked) { asked == due }

  // Both lists go together, and all else comes from the file. Its picks only pass to other rows if
  // its lists are set aside for different ones.
  claim if result is :opened(opened) {
    if choice == :my_lists and not lists_agree(mine.lists, file.lists) {
      opened.lists == mine.lists and opened == file.with_lists(mine.lists)
    } else {
      opened == file
    }
  }

  to_ask = question(mine, filed, file)
  if to_ask.about_harness and consent?.gives_up_harness != true { return :ask(to_ask) }

  match consent?.choice {
    some(:my_lists) if not has_lists_of(mine, file) => :opened(file.with_lists(mine.lists))
    none if to_ask.about_lists => :ask(to_ask)
    else => :opened(file)
  }
}

fn question(mine: Harness, filed: Harness, file: Harness) -> Question {
  claim result.about_lists
    == not (lists_agree(mine.lists, example.lists) or lists_agree(mine.lists, file.lists))
  claim result.about_harness
    == every other in [example.harness(), filed, file] { not branches_agree(mine, other) }

  Question {
    about_lists: not (has_lists_of(mine, example.harness()) or has_lists_of(mine, file)),
    about_harness: not (has_branches_of(mine, example.harness())
      or has_branches_of(mine, filed)
      or has_branches_of(mine, file)),
  }
}

// The same part numbers and sizes, in the same order. A row's id is no part of that.
spec fn lists_agree(a: SizeLists, b: SizeLists) -> Bool {
  a.sleeves.size == b.sleeves.size
    and a.grommets.size == b.grommets.size
    and (every at, sleeve in a.sleeves { Sleeve { ..b.sleeves[at], id: sleeve.id } == sleeve })
    and (every at, grommet in a.grommets {
      Grommet { ..b.grommets[at], id: grommet.id } == grommet
    })
}

// All that was entered in the branches is the same. A file numbers its rows afresh, so their ids
// are no part of that.
spec fn branches_agree(a: Harness, b: Harness) -> Bool {
  a.branches.size == b.branches.size and every at, branch in a.branches {
    other = b.branches[at]
    (pick, others_pick) = (branch.settings.picked_sleeve, other.settings.picked_sleeve)
    Branch { ..other, wires: branch.wires }.with_pick(pick) == branch
      and picks.are_alike(pick, a.lists.sleeves, others_pick, b.lists.sleeves)
      and other.wires.size == branch.wires.size
      and every index, row in branch.wires { RoutedRow { ..other.wires[index], id: row.id } == row }
  }
}

fn has_lists_of(harness: Harness, other: Harness) -> Bool {
  (a, b) = (harness.lists, other.lists)
  a.sleeves.map(it => Sleeve { ..it, id: 0 }) == b.sleeves.map(it => Sleeve { ..it, id: 0 })
    and a.grommets.map(it => Grommet { ..it, id: 0 })
      == b.grommets.map(it => Grommet { ..it, id: 0 })
}

fn has_branches_of(harness: Harness, other: Harness) -> Bool {
  claim result == branches_agree(harness, other)

  if harness.branches.size != other.branches.size { return false }
  for at, branch in harness.branches {
    twin = other.branches[at]
    (pick, twins_pick) = (branch.settings.picked_sleeve, twin.settings.picked_sleeve)
    if without_row_ids(branch) != without_row_ids(twin)
        or not picks.are_alike(pick, harness.lists.sleeves, twins_pick, other.lists.sleeves) {
      return false
    }
  }

  true
}

// A pick is a row's id too.
fn without_row_ids(branch: Branch) -> Branch {
  Branch { ..branch.with_pick(none), wires: branch.wires.map(row => RoutedRow { ..row, id: 0 }) }
}
