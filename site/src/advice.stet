// What the student might do next, judging by how the bench stands.
import ./forecast
import ./kinds { Kind }
import ./lab { Lab }

pub type Advice =
  | pour
  | narrow
  | watch
  | fill(Kind)
  | retune
  | shake
  | tip_back(Kind)
  | wait
  | read_spectrum
  | finished

pub fn advise(lab: Lab) -> Advice {
  if lab.is_finished() { return :finished }
  if lab.is_scanning() { return :read_spectrum }

  // During a pour, every kind is about to be in the trap.
  trapped = if lab.is_pouring { lab.sample.kinds() } else { lab.kinds_in(:trap) }
  if trapped.is_empty() { return advise_on_empty_trap(lab) }
  held = trapped.filter(kind => forecast.holds(kind, lab.rhythm))
  if held.size > 1 { :narrow } else if held == trapped { :fill(held[0]) } else { :watch }
}

fn advise_on_empty_trap(lab: Lab) -> Advice {
  if not lab.flask.is_empty() { return :pour }
  if lab.impure_jar() is some(jar) { return :tip_back(jar) }
  stranded = lab.kinds_in(:poles)
  if stranded.is_empty() { return :wait }
  if stranded.any(kind => forecast.holds(kind, lab.rhythm)) { :shake } else { :retune }
}

pub fn Advice.sentence(self) -> Text {
  match self {
    :pour => "Pour in the mixture. Each kind belongs in its own jar."
    :narrow => "Each kind belongs in its own jar. Drag the ring on the chart to where only one color is held."
    :watch => "Specks that aren't held go wider until they hit a pole. If some hide in the cloud, move the ring farther from their color."
    :fill(kind) => "Only {kind.label} is left dancing. Fill its jar."
    :retune => "Drag the ring onto the color of some specks that are stuck to the poles."
    :shake => "Shake the poles, and this rhythm will catch some of what falls."
    :tip_back(jar) => "The {jar.label} jar has strays in it. Tip it back, and sort it again."
    :wait => "Down the pipe they go."
    :read_spectrum =>
      "As the beat slows, each speck that hits a pole adds its mass ÷ charge to the spectrum."
    :finished => "Every kind is in its own jar, and not a speck was lost."
  }
}
