// Sorts a mixture while the student watches. It has only her controls, and reads only the chart.
import shading { vec2 }
import ./forecast { Drive }
import ./kinds { Kind }
import ./lab { Lab }
import ./mixtures { Mixture }
import ./rhythm { Rhythm }

// How much of the chart the ring crosses in a second.
const glide_speed: F32 = 0.2

// A rhythm that holds `kind` and none of the others that are loose.
data Plan { kind: Kind, rhythm: Rhythm, has_shaken: Bool = false }

// `pause` is the seconds that are left for looking at the last move's result.
pub type Demonstrator { plan: Plan? = none, pause: F32 = 0 }

pub fn Demonstrator.new() -> Demonstrator { Demonstrator {} }

// Makes any move that's due. Once a mixture is finished, it returns the one to start next.
pub fn Demonstrator.step(edit self, edit lab: Lab, seconds: F32) -> Mixture? {
  // It never clears the bench, or asks to while the student has a mixture unfinished.
  claim lab.sample == (old lab).sample and lab.ledger.entries.size == (old lab).ledger.entries.size
  claim if result is not none { (old lab).is_finished() }

  // It leaves an unknown to her. It can't start one either, since a Mixture is always known.
  claim if (old lab).sample.is_unknown() { identical(lab, old lab) and result is none }

  :known(mixture) = lab.sample else return none
  if lab.is_busy() { return none }
  @pause = max(@pause - seconds, 0)
  if @pause > 0 { return none }

  if not lab.flask.is_empty() {
    lab.set_pouring(true)
    @pause = 5
  } else if lab.impure_jar() is some(jar) {
    lab.tip_back(jar)
  } else if lab.is_finished() {
    @pause = 1
    return mixture.next()
  } else if @plan is some(plan) {
    @follow(plan, edit lab, seconds)
  } else {
    @plan = choose_plan(lab.kinds_in(:trap) + lab.kinds_in(:poles))
  }

  none
}

fn Demonstrator.follow(edit self, plan: Plan, edit lab: Lab, seconds: F32) {
  if lab.rhythm != plan.rhythm {
    lab.tune(glide(lab.rhythm, plan.rhythm, glide_speed * seconds))
    if lab.rhythm == plan.rhythm { @pause = 1 }
  } else if not plan.has_shaken and lab.kinds_in(:poles).has(plan.kind) {
    lab.shake_poles()
    @plan = Plan { ..plan, has_shaken: true }
    @pause = 5
  } else if lab.kinds_in(:trap).any(kind => kind != plan.kind) {
    // A cloud's push can steady a speck that would swing out alone. A harder squeeze dislodges it.
    if lab.kinds_in(:trap).any(kind => forecast.fate(kind, plan.rhythm) == :swings_out) {
      @plan = Plan { ..plan, rhythm: Rhythm(plan.rhythm.pace, plan.rhythm.strength + 0.01) }
    }

    @pause = 2
  } else {
    lab.fill_jar(plan.kind)
    @plan = none
    if lab.ledger.count(:poles) == 0 { @pause = 6 }
  }
}

fn glide(from: Rhythm, to: Rhythm, distance: F32) -> Rhythm {
  way = vec2(to.pace - from.pace, to.strength - from.strength)
  if way.length() <= distance { return to }
  stride = way.normalize_or_zero() * distance
  Rhythm(from.pace + stride.x, from.strength + stride.y)
}

// Looks for the gentlest rhythm that singles out a kind, since gentle ones make the widest dances.
fn choose_plan(loose: [Kind]) -> Plan? {
  for row in 0..=50 {
    for column in 0..=200 {
      rhythm = Rhythm(F32(column) / 200, F32(row) / 50)
      kind = loose.first_where(candidate => is_safe(Drive.on(candidate, rhythm))) else continue
      if loose.all(other => other == kind or Drive.on(other, rhythm).margin() < -0.1) {
        return Plan { kind, rhythm }
      }
    }
  }

  none
}

// These margins leave room for a whole cloud.
fn is_safe(drive: Drive) -> Bool { drive.calm() > 0.15 and drive.grip() > 0.44 }
