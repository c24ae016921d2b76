// The mixtures that there are to sort, from the easiest to the hardest.
import random
import ./kinds { Kind }
import ./rhythm { Rhythm }

// Each mixture's beat and volts make a rhythm that holds all of it at once.
pub table Mixture | title: Str          | beat: F32 | volts: F32 {
  three_gems      | "Three gems"        | 290       | 1150
  same_weight     | "The same weight"   | 170       | 540
  pinch_of_amber  | "A pinch of amber"  | 165       | 530
  close_neighbors | "Close neighbors"   | 145       | 560
  rainbow         | "The whole rainbow" | 325       | 1400
}

pub data Portion { kind: Kind, count: Size }

pub fn Mixture.portions(self) -> List<Portion> {
  counts: List<(Kind, Size)> = match self {
    :three_gems => [(:ruby, 50), (:jade, 90), (:orchid, 70)]
    :same_weight => [(:amber, 70), (:cobalt, 140)]
    :pinch_of_amber => [(:amber, 7), (:jade, 100), (:cobalt, 150)]
    :close_neighbors => [(:jade, 70), (:cobalt, 80), (:orchid, 70)]
    :rainbow => [(:ruby, 37), (:amber, 40), (:jade, 66), (:cobalt, 72), (:orchid, 60)]
  }

  counts.map(((kind, count)) => Portion { kind, count })
}

pub fn Mixture.kinds(self) -> List<Kind> { @portions().map(portion => portion.kind) }

pub fn Mixture.first_rhythm(self) -> Rhythm { Rhythm.tuned(@beat, @volts) }

// Every speck of the mixture, well stirred.
pub fn Mixture.specks(self) -> List<Kind> {
  var specks = @portions().flat_map(portion => List.filled(portion.count, portion.kind))
  var generator = random.new(Int(self))
  generator.shuffle(edit specks)
  specks
}
