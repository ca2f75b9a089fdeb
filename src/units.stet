// The units of a model's pipes, which its flow unit decides.

pub table Units | diameter_unit: Str | small_diameter: F64 {
  metric        | "mm"               | 100.0
  us            | "in"               | 4.0
}

// What one of the model's units of each kind is, in metres. The roughness is Darcy-Weisbach's.
pub data Scale { length: F64, diameter: F64, roughness: F64 }

// A US model's are a foot, an inch and a thousandth of a foot.
pub fn Units.in_metres(self) -> Scale {
  match self {
    :metric => Scale { length: 1.0, diameter: 0.001, roughness: 0.001 }
    :us => Scale { length: 0.3048, diameter: 0.0254, roughness: 0.0003048 }
  }
}
