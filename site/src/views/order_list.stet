// The parts to order for the whole harness.
import fields { Fields }
import extra/data_table
import ./names { branch_name_by_id }
import ../rules/branch { max_branches }
import ../rules/order { Order }
import ../rules/tape { Meters }
import ../rules/units { Mm }
import ../state
import ../words { say }

type FineMeters = Decimal(3)

// Each branch has at most a sleeve, a grommet and a tape.
const one_page = data_table.Query { page_size: 3 * max_branches }

data Item { id: Text, part: Text, size: Text, amount: Text }
Item is Fields

pub view OrderList() {
  live columns = [
    data_table.column("part", say(:part), sortable: false, cell_class: "wrap"),
    data_table.column("size", say(:size), sortable: false, cell_class: "wrap"),
    data_table.column("amount", say(:quantity), sortable: false, numeric: true),
  ]
  live items = items_of(state.order)
  live table = data_table.table(@items, item => item.id, @columns, one_page)

  incomplete = state.order.incomplete

  <section class="card" id="order">
    <h2>{say(:parts_to_order)}</h2>
    if not incomplete.is_empty() {
      <p class="alert warning" role="status">
        {say(:incomplete(incomplete.size, incomplete.map(id => branch_name_by_id(id)).join(", ")))}
      </p>
    }
    <data_table.Table
      class="figures"
      table={@table}
      label={say(:parts_to_order)}
      empty={say(:no_rows)}
      cards={false}
    />
  </section>
}

fn items_of(order: Order) -> List<Item> {
  sleeves = order.sleeves.map(line => Item {
    id: "sleeve {line.part.id}",
    part: "{say(:sleeve)} {line.part.name}",
    size: "Ø {line.part.bore} mm",
    amount: "{FineMeters.units(line.amount)} m",
  })

  grommets = order.grommets.map(line => Item {
    id: "grommet {line.part.id}",
    part: "{say(:grommet)} {line.part.name}",
    size: "{line.part.smallest}–{line.part.largest} mm",
    amount: "{line.amount}",
  })

  tapes = order.tapes.map(line => {
    size = "{without_zeros(line.part.width)} × {line.part.thickness} mm"
    Item { id: "tape {size}", part: say(:tape), size, amount: "{Meters.units(line.amount)} m" }
  })

  sleeves + grommets + tapes
}

// Tape is sold as 19 mm, and not as 19.00.
fn without_zeros(width: Mm) -> Text { "{width}".replace(".00", "") }
