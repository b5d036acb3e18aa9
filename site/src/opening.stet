// The world that the page opens on.
import ./world { World }

// A test chooses the seed, so that it can work out just what the page should show.
pub port Seeds {
  next() -> u32
}

pub data RandomSeeds {}

pub RandomSeeds is Seeds {
  fn next(self) -> u32 { u32(Random.below(1_000_000)) }
}

pub fn open_world() -> World {
  seed = Seeds.next()
  if Window.address().ends_with("?blank") { World(seed) } else { World.under_way(seed) }
}
