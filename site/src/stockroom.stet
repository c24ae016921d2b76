// Where the page gets its unknowns. It's a port so that a test can choose them.
import ./samples { Unknown, draw_unknown }

pub port Stockroom {
  fetch() -> Unknown
}

pub data RandomStockroom {}

pub RandomStockroom is Stockroom {
  fn fetch(self) -> Unknown { draw_unknown(Random.below(1 << 32)) }
}
