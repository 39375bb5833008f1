// What a first visit starts with. The sizes are typical, and aren't from any maker's catalog.
import ./rules/branch { Settings }
import ./rules/grommets { Grommet }
import ./rules/harness { Harness }
import ./rules/size_lists { SizeLists }
import ./rules/sleeves { Sleeve }
import ./rules/tape { Tape }
import ./rules/wires { WireRow }

pub fn harness() -> Harness { Harness.lone("", wire_rows, settings, lists) }

pub const wire_rows: List<WireRow> = [
  WireRow { id: 1, diameter: 1.3, count: 18 },
  WireRow { id: 2, diameter: 1.6, count: 14 },
  WireRow { id: 3, diameter: 2.1, count: 8 },
  WireRow { id: 4, diameter: 3, count: 4 },
  WireRow { id: 5, diameter: 4.3, count: 2 },
]

pub const settings = Settings {
  has_sleeve: true,
  has_grommet: true,
  factor: 1.2,
  fill_limit: 70,
  seat: :on_sleeve,
  length: 1200,
  tape: Tape { width: 19, thickness: 0.13, overlap: 50 },
  spare_diameter: 1.3,
  spare_room: :in_sleeve,
}

pub const lists = SizeLists {
  sleeves: [
    Sleeve { id: 1, name: "CT-07", bore: 6.8, wall: 1.2 },
    Sleeve { id: 2, name: "CT-10", bore: 9.9, wall: 1.2 },
    Sleeve { id: 3, name: "CT-13", bore: 12.7, wall: 1.3 },
    Sleeve { id: 4, name: "CT-15", bore: 15.4, wall: 1.3 },
    Sleeve { id: 5, name: "CT-17", bore: 17.2, wall: 1.4 },
    Sleeve { id: 6, name: "CT-22", bore: 21.8, wall: 1.6 },
    Sleeve { id: 7, name: "CT-29", bore: 28.8, wall: 2 },
  ],
  grommets: [
    Grommet { id: 1, name: "GR-07", smallest: 3, largest: 7 },
    Grommet { id: 2, name: "GR-10", smallest: 7, largest: 10 },
    Grommet { id: 3, name: "GR-14", smallest: 10, largest: 14 },
    Grommet { id: 4, name: "GR-18", smallest: 14, largest: 18 },
    Grommet { id: 5, name: "GR-22", smallest: 18, largest: 22 },
    Grommet { id: 6, name: "GR-28", smallest: 22, largest: 28 },
    Grommet { id: 7, name: "GR-35", smallest: 28, largest: 35 },
  ],
}
