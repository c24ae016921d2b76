// What's in the flask to begin with: one of the mixtures, or an unknown that was drawn at random.
import random
import ./kinds { Kind }
import ./mixtures { Mixture, Portion, total }
import ./rhythm { Rhythm, holding_every_kind }

const fewest_of_a_kind = 10
const most_of_a_kind = 60

pub type Count = Size where it == 0 or fewest_of_a_kind <= it <= most_of_a_kind

// How many specks there are of each kind, in the order of `Kind.all`.
pub type Unknown = [Count; 5] where 2 <= it.count(count => count > 0) <= 4

pub type Sample = known(Mixture) | unknown(Unknown)

// Each set of two to four kinds is equally likely.
pub fn draw_unknown(seed: Int) -> Unknown {
  var generator = random.new(seed)
  loop {
    var counts: [Count; 5] = [0; 5]
    for edit count in counts {
      if generator.chance(0.5) { count = generator.between(fewest_of_a_kind, most_of_a_kind) }
    }

    if Unknown.of(counts) is some(unknown) { return unknown }
  }
}

pub fn Sample.is_unknown(self) -> Bool { self is :unknown(_) }

pub fn Sample.title(self) -> Str {
  if self is :known(mixture) { mixture.title } else { "An unknown" }
}

pub fn Sample.first_rhythm(self) -> Rhythm {
  if self is :known(mixture) { mixture.first_rhythm } else { holding_every_kind }
}

// The kinds that have a jar on the shelf and a region on the chart, which for an unknown is all
// five.
pub fn Sample.shelf(self) -> List<Kind> {
  claim every kind: Kind { result.has(kind) == (@is_unknown() or @count_of(kind) > 0) }

  if self is :known(mixture) { mixture.kinds() } else { Mixture.rainbow.kinds() }
}

pub fn Sample.portions(self) -> List<Portion> {
  // No kind is listed twice, so each jar has one portion to fill it.
  claim every portion in result {
    portion.count > 0 and total(result, portion.kind) == portion.count
  }

  claim if self is :unknown(counts) {
    every kind: Kind { total(result, kind) == counts[Int(kind)] }
  }

  match self {
    :known(mixture) => mixture.portions()
    :unknown(counts) => Kind.all
      .map(kind => Portion { kind, count: counts[Int(kind)] })
      .filter(portion => portion.count > 0)
  }
}

pub fn Sample.kinds(self) -> List<Kind> {
  claim every kind: Kind { result.has(kind) == (@count_of(kind) > 0) }

  @portions().map(portion => portion.kind)
}

// How many specks of a kind the sample has.
pub spec fn Sample.count_of(self, kind: Kind) -> Int { total(@portions(), kind) }

// Every speck of the sample, well stirred.
pub fn Sample.specks(self) -> List<Kind> {
  claim every kind: Kind { result.count_of(kind) == @count_of(kind) }

  var specks = List<Kind>()
  portions = @portions()
  for i, portion in portions {
    invariant every kind: Kind { specks.count_of(kind) == total(portions[..i], kind) }

    specks.append(List.filled(portion.count, portion.kind))
  }

  var generator = random.new(if self is :known(mixture) { Int(mixture) } else { 0 })
  generator.shuffle(edit specks)
  specks
}
