import json { Json }
import ./estimate { Factor }
import ./grommets { Grommet }
import ./sleeves { FillLimit, Sleeve }
import ./tape { BranchLength, Tape }
import ./units { WireDiameter }
import ./wires { WireRow }

// What the grommet seals on.
pub type Seat = on_sleeve | on_tape

// Where spare wires may go.
pub type SpareRoom = in_gaps | in_sleeve

// All that the engineer enters.
pub data Job {
  name: Text = "",
  wires: List<WireRow> = [],
  sleeves: List<Sleeve> = [],
  grommets: List<Grommet> = [],
  factor: Factor = 1.2,
  fill_limit: FillLimit = 70,
  seat: Seat = :on_sleeve,
  length: BranchLength = 1200,
  tape: Tape = Tape { width: 19, thickness: 0.13, overlap: 50 },
  spare_diameter: WireDiameter = 1.3,
  spare_room: SpareRoom = :in_sleeve,
}

pub Job is Json

pub fn Job.add_wire_row(edit self) {
  @wires.push(WireRow { id: id_after(@wires.map(row => row.id)), diameter: 2, count: 1 })
}

// A new part starts as small as can be, so that it doesn't displace a real one until it's measured.
pub fn Job.add_sleeve(edit self) {
  @sleeves.push(Sleeve { id: id_after(@sleeves.map(row => row.id)), name: "", bore: 0.1, wall: 0 })
}

pub fn Job.add_grommet(edit self) {
  id = id_after(@grommets.map(row => row.id))
  @grommets.push(Grommet { id, name: "", smallest: 0.1, largest: 0.1 })
}

fn id_after(ids: [Int]) -> Int { (ids.max() else 0) + 1 }
