// Builds small models for tests, and shortens what comes back.

// Each word is a pipe, such as "a-b", or "a-b/200/35" with a diameter and a length, or else a pump,
// such as "a>b". A link is named after its ends, as "ab" is. R is a reservoir, T is a tank, and any
// other name is a junction.
pub fn model_text(links: Str, more: Str = "") -> Text {
  var junctions = Set<Text>(), pipes = "", pumps = ""
  for word in links.words() {
    parts = word.split('/').list()
    ends = parts[0].split_in(ascii_set("->")).list()
    for id in ends {
      if id != "R" and id != "T" { _ = junctions.add(id) }
    }

    line = "{ends[0]}{ends[1]} {ends[0]} {ends[1]}"
    if word.has('>') {
      pumps.add("{line} POWER 5\n")
    } else {
      pipes.add("{line} {parts.get(2) else "10"} {parts.get(1) else "50"} 140\n")
    }
  }

  """
    [JUNCTIONS]
    {junctions.keys().join("\n")}
    [RESERVOIRS]
    R 100
    [TANKS]
    T 50 1 0 5 10 0
    [PIPES]
    {pipes}[PUMPS]
    {pumps}[OPTIONS]
    Units LPS
    {more}
    """
}

// Leaves one space between words, so that a test doesn't depend on how columns are laid out.
pub fn squeezed(text: Str) -> Text { text.words().list().join(" ") }
