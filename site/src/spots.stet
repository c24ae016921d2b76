// Where specks are when they aren't aloft. A spot says nothing of the screen's layout.
import shading { Vec2 }
import ./kinds { Kind }
import ./ledger { Place }

// A vessel's slots are counted from its bottom.
pub type Spot = flask(slot: Size) | trap(at: Vec2) | pole(at: Vec2) | jar(kind: Kind, slot: Size)

// The ledger's name for a spot. It has none for the flask, whose specks haven't been poured.
pub fn Spot.place(self) -> Place? {
  match self {
    :flask(_) => none
    :trap(_) => Place.trap
    :pole(_) => Place.poles
    :jar(kind, _) => Place.jar(kind)
  }
}

// A speck that lies on a pole or in a jar, and has for `age` seconds.
pub data Resting { id: Size, kind: Kind, spot: Spot, age: F32 = 0 }

// A speck that's being carried. The ledger already counts it as being where it's going.
// `progress` is negative while it waits its turn, and reaches 1 as it arrives.
pub data Journey { id: Size, kind: Kind, from: Spot, to: Spot, progress: F32 }

pub fn Journey.seconds(self) -> F32 {
  if @from is :jar(_, _) or @to is :jar(_, _) { 1.4 } else { 0.9 }
}

// Whether the speck is on its way back to the trap, having been shaken or tipped.
pub fn Journey.is_homeward(self) -> Bool { @from is :pole(_) | :jar(_, _) }
