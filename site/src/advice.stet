// What the student might do next, judging by how the bench stands.
import ./forecast
import ./kinds { Kind }
import ./lab { Lab }
import ./ledger { Place }
import ./mixtures { Portion }
import ./rhythm { holding_every_kind }

pub type Advice =
  | pour
  | narrow
  | watch
  | fill(Kind)
  | retune
  | shake
  | tip_back(Kind)
  | wait
  | read_spectrum
  | finished
  // The rest are only for an unknown.
  | pour_unknown
  | scan
  | gather
  | choose_peak
  | shake_for_peak
  | fill_peak
  | identified(List<Portion>)

pub fn advise(lab: Lab) -> Advice {
  // She's never sent after peaks while a speck outside the jars is missing from the spectrum, or
  // back to scan when none is.
  spec is_all_read = lab.scan?.stage is some(:whole) and not lab.has_unread_speck()
  claim if result is :choose_peak | :shake_for_peak | :fill_peak { is_all_read }
  claim if result is :pour_unknown | :gather | :scan { not is_all_read }

  // She pours what's left, gathers what's on the poles, and only then scans.
  claim if result is :gather | :scan {
    (lab.flask.is_empty() or lab.is_pouring)
      and (result == :gather) == (lab.ledger.count(:poles) > 0)
  }

  if lab.is_finished() {
    return if lab.sample.is_unknown() { :identified(lab.sample.portions()) } else { :finished }
  }

  if lab.is_scanning() { return :read_spectrum }
  if lab.sample.is_unknown() { return advise_on_unknown(lab) }

  // During a pour, every kind is about to be in the trap.
  trapped = if lab.is_pouring { lab.sample.kinds() } else { lab.kinds_in(:trap) }
  if trapped.is_empty() { return advise_on_empty_trap(lab) }
  held = trapped.filter(kind => forecast.holds(kind, lab.rhythm))
  if held.size > 1 { :narrow } else if held == trapped { :fill(held[0]) } else { :watch }
}

fn advise_on_empty_trap(lab: Lab) -> Advice {
  if not lab.flask.is_empty() { return :pour }
  if lab.impure_jar() is some(jar) { return :tip_back(jar) }
  stranded = lab.kinds_in(:poles)
  if stranded.is_empty() { return :wait }
  if stranded.any(kind => forecast.holds(kind, lab.rhythm)) { :shake } else { :retune }
}

// This goes by the ring, the jars, which places are empty and whether the scan missed a speck. It
// never looks at where the peaks are.
fn advise_on_unknown(lab: Lab) -> Advice {
  if lab.impure_jar() is some(jar) { return :tip_back(jar) }
  if not lab.flask.is_empty() and not lab.is_pouring { return :pour_unknown }

  (trapped, stranded) = (lab.ledger.count(:trap), lab.ledger.count(:poles))
  if lab.flask.is_empty() and trapped + stranded == 0 { return :wait }
  if not lab.is_spectrum_complete() {
    return if stranded > 0 { :gather } else { :scan }
  }

  could_hold = Kind.all.any(kind => forecast.holds(kind, lab.rhythm))
  if trapped > 0 {
    return if could_hold { :fill_peak } else { :choose_peak }
  }

  // Where a scan or a fill left the ring, it has already lost all that's on the poles.
  if could_hold and lab.is_rhythm_untried { :shake_for_peak } else { :choose_peak }
}

// Two unfinished unknowns get the same advice, whichever kinds they have outside their jars.
pub proof fn gives_nothing_away(one: Lab, other: Lab) {
  require one.sample.is_unknown() and other.sample.is_unknown()
  require not one.is_finished() and not other.is_finished()
  require identical(one.rhythm, other.rhythm) and one.is_rhythm_untried == other.is_rhythm_untried
  require one.scan?.stage == other.scan?.stage
  require one.has_unread_speck() == other.has_unread_speck()
  require one.is_pouring == other.is_pouring and one.flask.size == other.flask.size
  require every place: Place { one.ledger.count(place) == other.ledger.count(place) }
  require every jar: Kind {
    one.ledger.count_of(jar, :jar(jar)) == other.ledger.count_of(jar, :jar(jar))
  }

  claim advise(one) == advise(other)
}

pub fn Advice.sentence(self) -> Text {
  match self {
    :pour => "Pour in the mixture. Each kind belongs in its own jar."
    :narrow => "Each kind belongs in its own jar. Drag the ring on the chart to where only one color is held."
    :watch => "Specks that aren't held go wider until they hit a pole. If some hide in the cloud, move the ring farther from their color."
    :fill(kind) => "Only {kind.label} is left dancing. Fill its jar."
    :retune => "Drag the ring onto the color of some specks that are stuck to the poles."
    :shake => "Shake the poles, and this rhythm will catch some of what falls."
    :tip_back(jar) => "The {jar.label} jar has strays in it. Tip it back, and sort it again."
    :wait => "Down the pipe they go."
    :read_spectrum =>
      "As the beat slows, each speck that hits a pole adds its mass ÷ charge to the spectrum."
    :finished => "Every kind is in its own jar, and not a speck was lost."
    :pour_unknown =>
      "These specks hide their kinds. Pour them all in, and a scan will tell you what they are."
    :scan => "Let the cloud settle for five seconds, and then scan it to find out what's in it."
    :gather => {
      beats = holding_every_kind.beats_a_minute().to_fixed(0)
      volts = holding_every_kind.volts().to_fixed(0)
      "Drag the ring on the chart to {beats} beats and {volts} volts, and shake the poles for a scan."
    }
    :choose_peak => "Match each peak to a jar's mass ÷ charge. Drag the ring on the chart to where only one of those colors is held."
    :shake_for_peak =>
      "Once the ring holds just one of the peaks that you have left to sort, shake the poles."
    :fill_peak =>
      "Keep just one of your peaks held. Once the other specks have fallen, fill that kind's jar."
    :identified(portions) => "It was {listed(portions)}. Every speck is in its own jar."
  }
}

fn listed(portions: [Portion]) -> Text {
  names = portions.map(portion => "{portion.count} {portion.kind.label}")
  [names[..names.size - 1].join(", "), names[names.size - 1]].join(" and ")
}
