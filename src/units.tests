import ./shapes { amount }

test "a unit is read in any case, and nothing else is" {
  expect Unit.read(each("mg/dL", "MG/DL", "mg/dl")) == Unit.mg_dl
  expect Unit.read(each("mmol/L", "MMOL/l")) == Unit.mmol_l
  expect Unit.read(each("", "mg/L", "mmol", "mg_dl", " mg/dL")) is none
}

test "nothing is scaled unless a log is converted" {
  expect scales_for(each("mmol/L", "mM"), LogUnits {}) == Scales {}
  unit = each(Unit.all)
  expect scales_for(unit.symbol, LogUnits { meter: unit }) == Scales {}
  expect scales_for(unit.symbol, LogUnits { reference: unit }) == Scales {}
  expect scales_for(unit.symbol, LogUnits { meter: unit, reference: unit }) == Scales {}
}

test "once a log is converted, every input in mmol/L is scaled" {
  to_mg_dl = Conversion { from: :mmol_l, to: :mg_dl }
  to_mmol_l = Conversion { from: :mg_dl, to: :mmol_l }
  expect scales_for("mg/dL", LogUnits { meter: :mmol_l })
    == Scales { meter: 18, conversion: to_mg_dl }
  expect scales_for("\u{a0}MMOL/L\t", LogUnits { meter: :mg_dl })
    == Scales { zones: 18, reference: 18, conversion: to_mmol_l }
  expect scales_for("mmol/L", LogUnits { meter: :mg_dl, reference: :mg_dl })
    == Scales { zones: 18, conversion: to_mmol_l }
}

test "a log can't have a unit if the zones' is unknown" {
  unit = each(Unit.all)
  expect scales_for("mg/L", each(LogUnits { meter: unit }, LogUnits { reference: unit })) is none
}

test "a scaled number goes up to a billion" {
  sign = each("", "-")
  expect scaled(amount("{sign}1e9"), 1).units == amount("{sign}1e9").units
  expect scaled(amount("{sign}55555555.555555555"), 18).units
    == amount("{sign}999999999.99999999").units
  expect not fits(amount("{sign}{each("55555555.555555556", "1e9")}"), 18)
}
