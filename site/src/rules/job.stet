import json { Json }
import ./branch { Seat, SpareRoom }
import ./estimate { Factor }
import ./grommets { Grommet }
import ./sleeves { FillLimit, Sleeve }
import ./tape { BranchLength, Tape }
import ./units { WireDiameter }
import ./wires { WireRow }

// A lone branch with its size lists, which is what the page kept and saved before it had harnesses.
pub data Job {
  name: Text = "",
  wires: List<WireRow> = [],
  sleeves: List<Sleeve> = [],
  grommets: List<Grommet> = [],
  factor: Factor = 1.2,
  fill_limit: FillLimit = 70,
  seat: Seat = :on_sleeve,
  length: BranchLength = 1200,
  tape: Tape = Tape { width: 19, thickness: 0.13, overlap: 50 },
  spare_diameter: WireDiameter = 1.3,
  spare_room: SpareRoom = :in_sleeve,
}

pub Job is Json
