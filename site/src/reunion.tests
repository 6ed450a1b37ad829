// A puzzle on one line, such as "Kai & Nalu on Midway, par 1: bow sway / bow".
pub fn describe(reunion: Reunion) -> Text {
  (opening, par) = (reunion.pair.opening, reunion.pair.par())
  rows = [opening.upper, opening.lower].map(row => row.map(it => it.name).join(" "))
  "{reunion.couple().title()} on {reunion.shore.label}, par {par}: {rows.join(" / ")}"
}
