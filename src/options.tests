import ./network { Pipe }

test "the flow unit decides the others" {
  expect units_in(inp.split_lines("[OPTIONS]\nUnits cmh")) == :metric
  expect units_in(inp.split_lines("[OPTIONS]\nUNITS MGD")) == :us
  expect units_in(inp.split_lines("[TITLE]\nUnits LPS")) == :us
  expect units_in(inp.split_lines("[OPTIONS]\nUnits KLD")) fails inp.Invalid {
    line: 2,
    message: "there's no flow unit KLD",
  }
}

// How much the resistance grows when a pipe's diameter is halved and its roughness doubled.
fn growth(options: Str, diameter: F64, roughness: F64) -> Text {
  text = "[OPTIONS]\n{options}"
  lines = inp.split_lines(text)
  formula = formula_in(lines, units_in(lines))
  narrow = Pipe { length: 1.0, diameter: diameter / 2.0, roughness: roughness * 2.0 }
  wide = Pipe { length: 1.0, diameter, roughness }
  ratio = formula.resistance(narrow, narrow.diameter) / formula.resistance(wide, narrow.diameter)
  ratio.to_fixed(1)
}

test "the model's options choose the formula" {
  expect growth("", 100.0, 70.0) == "8.1"  // 2^4.871 / 2^1.852
  expect growth("Headloss H-W", 100.0, 70.0) == "8.1"
  expect growth("Headloss c-m", 100.0, 0.01) == "161.2"  // 2^5.333 * 2^2

  // The same pipe in both units. Its friction factor goes from 0.02302 to 0.02936.
  expect growth("Headloss D-W\nUnits LPS", 304.8, 0.3048) == "40.8"
  expect growth("Headloss D-W\nUnits GPM", 12.0, 1.0) == "40.8"
  expect growth("Headloss X", 1.0, 1.0) fails inp.Invalid { line: 2, .. }
}

fn viscosity_of(options: Str, units: Units = :metric) -> F64 {
  formula = formula_in(inp.split_lines("[OPTIONS]\nHeadloss D-W\n{options}"), units)
  :darcy_weisbach(_, viscosity) = formula else panic("that's what the options name")
  viscosity
}

test "the last viscosity counts, and is a multiple of water's if it's over 0.001" {
  expect viscosity_of("[TITLE]\nViscosity 2") == 1.022e-6
  expect viscosity_of("Viscosity thick\nvisc 2", each(Units.all)) == 2.044e-6
  expect viscosity_of("Viscosity 0.0011") == 0.0011 * 1.022e-6
  expect viscosity_of("Viscosity 0.001") == 0.001
  expect viscosity_of("Viscosity 0.001", :us).to_fixed(12) == "0.000092903040"
}
