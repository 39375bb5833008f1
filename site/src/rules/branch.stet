import fields { Fields }
import json { Json }
import ./estimate { Factor }
import ./size_lists { id_after }
import ./sleeves { FillLimit }
import ./tape { BranchLength, Tape }
import ./units { WireDiameter }
import ./wires { WireCount, WireRow }

pub const max_branches = 40

// An unnamed branch goes by this number. Routes use it too, so renaming changes none of them.
pub type BranchId = Int where 1 <= it <= max_branches

pub data Branch {
  key id: BranchId,
  name: Text,
  leaves_from: BranchId?,  // This is none for the trunk.
  wires: List<RoutedRow>,  // These are only the rows that were entered here.
  settings: Settings,
}

pub Branch is Json

pub fn Branch.add_wire_row(edit self) {
  id = id_after(@wires.map(row => row.id))
  @wires.push(RoutedRow { id, diameter: 2, count: 1, goes_to: @id })
}

pub fn Branch.with_pick(self, picked_sleeve: Int?) -> Branch {
  Branch { ..self, settings: Settings { ..@settings, picked_sleeve } }
}

pub data RoutedRow { key id: Int, diameter: WireDiameter, count: WireCount, goes_to: BranchId }
pub RoutedRow is Fields

pub fn RoutedRow.wires(self) -> WireRow { WireRow { id: @id, diameter: @diameter, count: @count } }

// What the grommet seals on.
pub type Seat = on_sleeve | on_tape

// Where spare wires may go.
pub type SpareRoom = in_gaps | in_sleeve

// All that decides a branch's answers, besides its wires and the size lists.
pub data Settings {
  has_sleeve: Bool,
  picked_sleeve: Int? = none,  // The id of a row in her list, or none for "Automatic".
  has_grommet: Bool,
  factor: Factor,
  fill_limit: FillLimit,
  seat: Seat,
  length: BranchLength,
  tape: Tape,
  spare_diameter: WireDiameter,
  spare_room: SpareRoom,
}

// Without a sleeve the grommet sits on the tape, and her choice is kept for when there's one again.
pub fn Settings.grommet_seat(self) -> Seat {
  if @has_sleeve { @seat } else { :on_tape }
}
