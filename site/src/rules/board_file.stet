// Reading a board from a file, or from what's saved in the browser.
import json { Json }
import ./board { Board }
import ./model { Driver, Route }

// These fields have defaults, so by itself a Board would fill in one that's missing. The page
// always writes them.
data BoardKeys is Json {
  routes: List<Route>,
  trucks: List<TruckKeys>,
  drivers: List<Driver>,
  next_id: Int,
}

data TruckKeys is Json { is_broken: Bool }

// Returns none if a key is wrong, or if the board breaks one of its claims or limits.
pub fn parse(text: Str) -> Board? {
  if json.try_decode<BoardKeys>(text) is none { return none }
  json.decode_strict<Board>(text) catch _ { none }
}
