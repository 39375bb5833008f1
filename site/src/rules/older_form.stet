// Before it had harnesses, the page kept and saved one branch with its size lists. That form is
// still read, from older files and older kept work, and is never written.
import json { Json }
import ./branch { Seat, Settings, SpareRoom }
import ./estimate { Factor }
import ./grommets { Grommet }
import ./harness { Harness }
import ./size_lists { SizeLists }
import ./sleeves { FillLimit, Sleeve }
import ./tape { BranchLength, Tape }
import ./units { WireDiameter }
import ./wires { WireRow }

// The defaults are for kept work that lacks a field. They're part of what was saved, so they don't
// follow the example's settings.
pub data OlderForm {
  name: Text = "",
  wires: List<WireRow> = [],
  sleeves: List<Sleeve> = [],
  grommets: List<Grommet> = [],
  factor: Factor = 1.2,
  fill_limit: FillLimit = 70,
  seat: Seat = :on_sleeve,
  length: BranchLength = 1200,
  tape: Tape = Tape { width: 19, thickness: 0.13, overlap: 50 },
  spare_diameter: WireDiameter = 1.3,
  spare_room: SpareRoom = :in_sleeve,
}

pub OlderForm is Json

// It's the only branch, and has both parts.
pub fn OlderForm.harness(self) -> Harness {
  settings = Settings {
    has_sleeve: true,
    has_grommet: true,
    factor: @factor,
    fill_limit: @fill_limit,
    seat: @seat,
    length: @length,
    tape: @tape,
    spare_diameter: @spare_diameter,
    spare_room: @spare_room,
  }

  lists = SizeLists { sleeves: @sleeves, grommets: @grommets }
  Harness.lone(@name, @wires, settings, lists)
}

// It has a row in each list, so its JSON has every name that an older file does.
pub const with_every_name = OlderForm {
  wires: [WireRow { id: 1, diameter: 1, count: 1 }],
  sleeves: [Sleeve { id: 1, name: "", bore: 1, wall: 1 }],
  grommets: [Grommet { id: 1, name: "", smallest: 1, largest: 1 }],
}
