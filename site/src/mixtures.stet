// The mixtures that there are to sort, from the easiest to the hardest.
import ./kinds { Kind }
import ./rhythm { Rhythm, holding_every_kind }

// Each mixture's first rhythm holds all of it at once.
pub table Mixture | title: Str          | first_rhythm: Rhythm {
  three_gems      | "Three gems"        | Rhythm.tuned(290, 1150)
  same_weight     | "The same weight"   | Rhythm.tuned(170, 540)
  pinch_of_amber  | "A pinch of amber"  | Rhythm.tuned(165, 530)
  close_neighbors | "Close neighbors"   | Rhythm.tuned(145, 560)
  rainbow         | "The whole rainbow" | holding_every_kind
}

pub data Portion { kind: Kind, count: Size }

// The heaviest for its charge comes first, so that the jars stand in the order of the chart's
// regions.
pub fn Mixture.portions(self) -> List<Portion> {
  // No kind is listed twice, so each jar has one portion to fill it.
  claim every portion in result {
    portion.count > 0 and total(result, portion.kind) == portion.count
  }

  counts: List<(Kind, Size)> = match self {
    :three_gems => [(:orchid, 70), (:jade, 90), (:ruby, 50)]
    :same_weight => [(:cobalt, 140), (:amber, 70)]
    :pinch_of_amber => [(:cobalt, 150), (:jade, 100), (:amber, 7)]
    :close_neighbors => [(:orchid, 70), (:cobalt, 80), (:jade, 70)]
    :rainbow => [(:orchid, 60), (:cobalt, 72), (:jade, 66), (:amber, 40), (:ruby, 37)]
  }

  counts.map(((kind, count)) => Portion { kind, count })
}

pub fn Mixture.kinds(self) -> List<Kind> {
  claim every kind: Kind { result.has(kind) == (total(@portions(), kind) > 0) }

  @portions().map(portion => portion.kind)
}

// How many specks of a kind these portions have.
pub spec fn total(portions: [Portion], kind: Kind) -> Int {
  portions.sum(portion => if portion.kind == kind { portion.count } else { 0 })
}

pub fn Mixture.next(self) -> Mixture { Mixture.all[(Int(self) + 1) % Mixture.all.size] }
