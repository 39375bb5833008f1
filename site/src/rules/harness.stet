import json { Json }
import ./branch { Branch, BranchId, RoutedRow, Settings, max_branches }
import ./older_form { OlderForm }
import ./picks
import ./size_lists { SizeLists }
import ./tree { is_sound }
import ./wires { WireRow }

// All that the engineer enters. Only this file can change it, so the branches always form a tree,
// and a pick is always of a row in her list.
pub type Harness { pub readonly branches: List<Branch>, pub readonly lists: SizeLists }
  // allow(slow-guard): it stops at once if there are over 40 branches.
  claim is_sound(@branches)
  claim picks.are_listed(@branches, @lists.sleeves)

pub Harness is Json {
  is_saved = true
  version = 2
  fn upgrade(take old: OlderForm) -> Harness { old.harness() }
}

// Why a branch can't be removed. The id is of a branch that needs it.
pub type Needed = as_trunk | by_branch(BranchId) | by_row_in(BranchId)

// Fails with a `tree.Flaw` if the branches don't make a tree, or with `picks.Unlisted`.
pub fn Harness.new(take branches: List<Branch>, take lists: SizeLists) -> Harness {
  claim succeeds == (is_sound(old branches) and picks.are_listed(old branches, old lists.sleeves))
  claim if succeeds {
    result.branches == old branches and result.lists == old lists
  }

  tree.check(branches)
  if not picks.are_listed(branches, lists.sleeves) { fail picks.Unlisted {} }
  Harness { branches, lists }
}

// A harness that has only a trunk, which starts on "Automatic".
pub fn Harness.lone(name: Str, rows: [WireRow], settings: Settings, lists: SizeLists) -> Harness {
  wires =
    rows.map(row => RoutedRow { id: row.id, diameter: row.diameter, count: row.count, goes_to: 1 })
  trunk = Branch { id: 1, name, leaves_from: none, wires, settings }
  Harness { branches: [trunk.with_pick(none)], lists }
}

// Puts other lists in place of hers, and passes each pick on by its part number.
pub fn Harness.with_lists(self, lists: SizeLists) -> Harness {
  claim result.lists == lists and result.branches.size == @branches.size
  claim every at, branch in @branches {
    pick = picks.passed_on(branch.settings.picked_sleeve, @lists.sleeves, lists.sleeves)
    result.branches[at] == branch.with_pick(pick)
  }

  Harness {
    branches: @repicked(pick => picks.passed_on(pick, @lists.sleeves, lists.sleeves)),
    lists,
  }
}

// Returns the branches that had a pick, and are on "Automatic" once the harness has become `after`.
pub fn Harness.picks_lost_in(self, after: Harness) -> List<BranchId> {
  require after.branches.size == @branches.size
  claim every at, branch in @branches {
    result.has(branch.id)
      == (branch.settings.picked_sleeve is not none
        and after.branches[at].settings.picked_sleeve is none)
  }

  var lost = List<BranchId>()
  for at, branch in @branches {
    had_pick = branch.settings.picked_sleeve is not none
    if had_pick and after.branches[at].settings.picked_sleeve is none { lost.push(branch.id) }
  }

  lost
}

// Edits her lists. A pick stays with its row, or is "Automatic" if that has been removed.
pub fn Harness.change_lists(edit self, make_change: pure fn(edit SizeLists)) {
  claim @branches.size == old @branches.size
  claim every at, branch in old @branches {
    is_kept = any sleeve in @lists.sleeves { branch.settings.picked_sleeve == sleeve.id }
    @branches[at] == if is_kept { branch } else { branch.with_pick(none) }
  }

  var lists = copy @lists
  make_change(edit lists)
  self = Harness { branches: @repicked(pick => picks.row(pick, lists.sleeves)?.id), lists }
}

fn Harness.repicked(self, new_pick: pure fn(Int?) -> Int?) -> List<Branch> {
  branches = @branches.map(branch => branch.with_pick(new_pick(branch.settings.picked_sleeve)))
  tree.check(branches) catch _ { panic("a pick has no bearing on how the branches join") }
  branches
}

pub fn Harness.trunk(self) -> read Branch { @branches[0] }

pub fn Harness.branch(self, id: BranchId) -> read Branch? {
  @branches.first_where(branch => branch.id == id)
}

// Returns the new branch's id, which is the lowest that's free. It's none if the harness is full,
// or has no branch `from`.
pub fn Harness.add_branch(edit self, from: BranchId) -> BranchId? {
  claim @lists == old @lists
  claim if result is some(id) {
    (old self).branch(from) is some(parent)
      and @branches.size == old @branches.size + 1
      and @branches[..@branches.size - 1] == old @branches
      and @branches[@branches.size - 1] == Branch {
        id,
        name: "",
        leaves_from: from,
        wires: [],
        settings: Settings { ..parent.settings, has_grommet: false, picked_sleeve: none },
      }
  } else {
    @branches == old @branches
  }

  settings = Settings { ..(try @branch(from)).settings, has_grommet: false, picked_sleeve: none }
  id = try free_id(@branches)
  branches = @branches + [Branch { id, name: "", leaves_from: from, wires: [], settings }]
  tree.check(branches) catch _ {
    panic("a new branch has a free id, and nothing leaves from it")
  }

  @branches = branches
  id
}

fn free_id(branches: [Branch]) -> BranchId? {
  for id in 1..=max_branches {
    if not tree.has(branches, id) { return id }
  }

  none
}

// Returns false, and changes nothing, if the branch has gone, or if the change would make a loop or
// name a branch or a sleeve that has gone. Another tab can bring about any of those.
pub fn Harness.change_branch(
  edit self,
  id: BranchId,
  make_change: pure fn(edit Branch),
) -> ignorable Bool {
  claim @lists == old @lists and @branches.size == old @branches.size
  claim result or @branches == old @branches
  claim every at, branch in old @branches { branch.id == id or @branches[at] == branch }

  at = @branches.find_where(branch => branch.id == id) else return false
  var branches = copy @branches
  make_change(edit branches[at])
  tree.check(branches) catch _ { return false }
  if not picks.are_listed(branches, @lists.sleeves) { return false }
  @branches = branches
  true
}

// Removes a branch along with its own rows, or returns why it has to stay.
pub fn Harness.remove_branch(edit self, id: BranchId) -> Needed? {
  claim @lists == old @lists
  claim @branches
    == if result is none { (old @branches).filter(it => it.id != id) } else { old @branches }

  // It stays only for a reason that's true.
  claim match result {
    some(:as_trunk) => @branches[0].id == id
    some(:by_branch(other)) => any it in @branches { it.id == other and it.leaves_from == id }
    some(:by_row_in(other)) => other != id and any it in @branches {
      it.id == other and any row in it.wires { row.goes_to == id }
    }
    none => true
  }

  if @trunk().id == id { return :as_trunk }

  others = @branches.filter(it => it.id != id)
  if others.first_where(it => it.leaves_from == id) is some(other) { return :by_branch(other.id) }
  if others.first_where(it => it.wires.any(row => row.goes_to == id)) is some(other) {
    return :by_row_in(other.id)
  }

  tree.check(others) catch _ { panic("nothing needed the branch that was removed") }
  @branches = others
  none
}
