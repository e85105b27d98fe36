// The units that a log can be converted between.
//
// Dividing by 18 would have to round. So when a log is converted, every input is multiplied up to
// mg/dL, and a number is only divided back in order to print it.
import unicode
import ./amounts { Amount, Number }

pub const mg_dl_per_mmol_l = 18

// What an input's numbers are multiplied by, so that they can be compared with the others'.
pub type Scale = Int where 1 <= it <= mg_dl_per_mmol_l

// An Amount is a number as its file gave it, and a Scaled is one that's been multiplied by that
// file's scale. The compiler doesn't let one be used as the other.
pub type Scaled = ScaledNumber where -1_000_000_000 <= it <= 1_000_000_000
pub type ScaledNumber = Decimal(9)

pub table Unit | symbol: Str | in_mg_dl: Scale {
  mg_dl        | "mg/dL"     | 1
  mmol_l       | "mmol/L"    | mg_dl_per_mmol_l
}

pub Unit is Shown {
  fn text(self) -> Text { @symbol }
}

pub Unit is FromText {
  misfit = "must be mg/dL or mmol/L"

  fn read(text: Str) -> Unit? {
    Unit.all.first_where(unit => unit.symbol.equals_no_case_ascii(text))
  }
}

// A log that has no unit here is in the zones'.
pub data LogUnits { meter: Unit? = none, reference: Unit? = none }

// From the unit of a log that differs from the zones', to theirs.
pub data Conversion { from: Unit, to: Unit }

pub data Scales {
  zones: Scale = 1,
  meter: Scale = 1,
  reference: Scale = 1,
  conversion: Conversion? = none,
}

spec fn mg_dl_in(unit: Unit) -> Int {
  if unit == :mmol_l { 18 } else { 1 }
}

// Returns none if a log has a unit, and the zones' is neither of the two.
pub fn scales_for(zones_unit: Str, logs: LogUnits) -> Scales? {
  spec known = Unit.read(unicode.trim(zones_unit))
  claim (result is none)
    == (known is none and (logs.meter is not none or logs.reference is not none))

  // Naming the zones' own unit is the same as naming none.
  claim if (logs.meter else known) == known and (logs.reference else known) == known {
    result == Scales { zones: 1, meter: 1, reference: 1 }
  }

  // One concentration is scaled to one number, whichever input it's in.
  claim if (known, result) is (some(unit), some(scales)) {
    scales.meter * mg_dl_in(unit) == scales.zones * mg_dl_in(logs.meter else unit)
      and scales.reference * mg_dl_in(unit) == scales.zones * mg_dl_in(logs.reference else unit)
  }

  if logs == LogUnits {} { return Scales {} }
  zones = try Unit.read(unicode.trim(zones_unit))
  (meter, reference) = (logs.meter else zones, logs.reference else zones)
  if meter == zones and reference == zones { return Scales {} }
  Scales {
    zones: zones.in_mg_dl,
    meter: meter.in_mg_dl,
    reference: reference.in_mg_dl,
    conversion: Conversion { from: if meter != zones { meter } else { reference }, to: zones },
  }
}

// Says which logs were converted, and how. It's none if neither was.
pub fn Scales.conversion_text(self) -> Text? {
  Conversion { from, to } = try @conversion
  subject = match (@meter == @zones, @reference == @zones) {
    (true, _) => "The reference log was"
    (_, true) => "The meter log was"
    else => "The meter and reference logs were"
  }

  "{subject} converted from {from} to {to}, with 1 mmol/L = {mg_dl_per_mmol_l} mg/dL."
}

// Whether the number is still within a billion once it's scaled.
pub fn fits(amount: Amount, scale: Scale) -> Bool {
  i128(amount.units.abs()) * scale <= 1_000_000_000_000_000_000
}

// What a message says of a number that doesn't fit. Only one in mmol/L is ever made larger.
pub fn too_large_text(amount: Amount) -> Text {
  "{amounts.text(amount)} mmol/L is beyond a billion in mg/dL"
}

pub fn scaled(amount: Amount, scale: Scale) -> Scaled {
  require fits(amount, scale)
  claim result.units == amount.units * scale

  ScaledNumber.units(amount.units * scale)
}

fn unscaled(number: Scaled, scale: Scale) -> Amount {
  require number.units % scale == 0
  claim result.units * scale == number.units

  Number.units(number.units / scale)
}

// Writes a number in its own file's unit.
pub fn unscaled_text(number: Scaled, scale: Scale) -> Text { amounts.text(unscaled(number, scale)) }
