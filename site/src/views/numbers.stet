// A field for a number, which says what it takes when it's given something else.
import unicode
import widgets/toasts
import ../rules/estimate { Factor, Ratio }
import ../rules/sleeves { FillLimit }
import ../rules/tape { BranchLength, Overlap, TapeWidth }
import ../rules/units { Bore, Mm, Thickness, WireDiameter, read_decimal }
import ../rules/wires { WireCount }
import ../words { Say, say }

pub data Kind<T> { read: fn(Str) -> T?, hint: Say }

pub const wire_diameter = Kind<WireDiameter> {
  read: read_wire_diameter,
  hint: :decimal_from("0.1", "50"),
}

pub const wire_count = Kind<WireCount> { read: read_wire_count, hint: :whole_from(0, 500) }
pub const fill_limit = Kind<FillLimit> { read: read_fill_limit, hint: :whole_from(1, 100) }
pub const bore = Kind<Bore> { read: read_bore, hint: :decimal_from("0.1", "2000") }
pub const factor = Kind<Factor> { read: read_factor, hint: :decimal_from("1", "2") }
pub const length = Kind<BranchLength> { read: read_length, hint: :whole_from(1, 100_000) }
pub const width = Kind<TapeWidth> { read: read_width, hint: :decimal_from("1", "200") }
pub const overlap = Kind<Overlap> { read: read_overlap, hint: :whole_from(-300, 90) }
pub const thickness = Kind<Thickness> { read: read_thickness, hint: :decimal_from("0", "20") }

fn read_wire_diameter(text: Str) -> WireDiameter? { WireDiameter.of(try read_decimal<Mm>(text)) }
fn read_wire_count(text: Str) -> WireCount? { WireCount.of(try unicode.trim(text).to_int()) }
fn read_fill_limit(text: Str) -> FillLimit? { FillLimit.of(try unicode.trim(text).to_int()) }
fn read_bore(text: Str) -> Bore? { Bore.of(try read_decimal<Mm>(text)) }
fn read_factor(text: Str) -> Factor? { Factor.of(try read_decimal<Ratio>(text)) }
fn read_length(text: Str) -> BranchLength? { BranchLength.of(try unicode.trim(text).to_int()) }
fn read_width(text: Str) -> TapeWidth? { TapeWidth.of(try read_decimal<Mm>(text)) }
fn read_overlap(text: Str) -> Overlap? { Overlap.of(try unicode.trim(text).to_int()) }
fn read_thickness(text: Str) -> Thickness? { Thickness.of(try read_decimal<Mm>(text)) }

// An entry counts at Enter, or when the focus leaves. One that's refused is put back at once, so
// the fields never disagree with the answers. Don't pass type="number", since the browser then
// drops a comma as it's typed, and 7,5 arrives as 75.
pub view NumberInput<T: Shown + Owned + Copy>(kind: Kind<T>, number: T, on.entry: T, ...input) {
  fn enter(text: Str) {
    if kind.read(text) is some(entered) {
      on.entry(entered)
    } else {
      toasts.show(say(:not_changed(say(kind.hint))), kind: :warning)
    }
  }

  <input inputmode="decimal" autocomplete="off" value="{number}" on.change={enter(value)} .../>
}
