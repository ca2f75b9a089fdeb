// Builds a model that's fed by a reservoir called Dam, for a test that writes its own lines.

pub const to_hub = "P1 Dam Hub 100 160 140"
pub const to_tip = "{to_hub}\nP2 Hub Tip 30 50 140"  // Tip is a small dead end.
pub const homes = "[PATTERNS]\nHOMES 0.5 1.5"

// `more` holds any other sections, with their headings.
pub fn model(junctions: Str, pipes: Str, more: Str = "", options: Str = "Units LPS") -> Text {
  var text = "[JUNCTIONS]\n{junctions}\n[RESERVOIRS]\nDam 1500\n[PIPES]\n{pipes}\n"
  if not more.is_empty() { text.add("{more}\n") }
  "{text}[OPTIONS]\n{options}\n"
}
