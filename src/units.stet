// The model's flow unit decides its other units.
import ./inp { Line }

pub table Units | diameter_unit: Str | small_diameter: F64 {
  metric        | "mm"               | 100.0
  us            | "in"               | 4.0
}

// What one of the model's units of each kind is, in metres. The roughness is Darcy-Weisbach's.
pub data Scale { length: F64, diameter: F64, roughness: F64 }

// A US model's are a foot, an inch and a thousandth of a foot.
pub fn Units.in_metres(self) -> Scale {
  match self {
    :metric => Scale { length: 1.0, diameter: 0.001, roughness: 0.001 }
    :us => Scale { length: 0.3048, diameter: 0.0254, roughness: 0.0003048 }
  }
}

// EPANET's default is GPM.
pub fn Units.from_lines(lines: [Line]) -> Units {
  line = lines.last_where(line => line.section == :options and line.has_keyword(0, "UNIT"))
    else return :us
  if line.has_any_keyword(1, ["LPS", "LPM", "MLD", "CMH", "CMD", "CMS", "SI"]) { return :metric }
  if line.has_any_keyword(1, ["CFS", "GPM", "MGD", "IMGD", "AFD"]) { return :us }
  fail line.invalid("there's no flow unit {line.field(1, "flow unit")}")
}

test "the flow unit decides the others" {
  expect Units.from_lines(inp.split_lines("[OPTIONS]\nUnits cmh")) == :metric
  expect Units.from_lines(inp.split_lines("[OPTIONS]\nUNITS MGD")) == :us
  expect Units.from_lines(inp.split_lines("[TITLE]\nUnits LPS")) == :us
  expect Units.from_lines(inp.split_lines("[OPTIONS]\nUnits KLD")) fails inp.Invalid {
    line: 2,
    message: "there's no flow unit KLD",
  }
}
