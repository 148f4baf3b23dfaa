// A run of legal moves. A player's game, a puzzle's solution and a hint are each one of these.
import ./letters { Letter }
import ./level { Level, is_move }

pub type Route { pub readonly levels: List<Level> }
  claim @levels.size > 0
  claim every at in 1..@levels.size { is_move(@levels[at - 1], @levels[at]) }
  // The number of letters never changes.
  claim every level in @levels { level.letters.size == @levels[0].letters.size }

pub fn Route.new(start: Level) -> Route { Route { levels: [start] } }

pub fn Route.start(self) -> read Level { @levels[0] }

pub fn Route.end(self) -> read Level { @levels[@levels.size - 1] }

pub fn Route.moves(self) -> Int { @levels.size - 1 }

// Adds the move that puts `letters` in the level, or fails with the reason that it's refused.
pub fn Route.add_move(edit self, letters: [Letter]) {
  claim if fails { identical(self, old self) }
  claim if succeeds {
    @levels == old @levels + [@end()] and @end().letters == letters
  }

  next = @end().after_move(letters)
  @levels.push(next)
}

pub fn Route.take_back(edit self) {
  claim @levels == old @levels[..max(old @moves(), 1)]

  if @moves() > 0 { @levels.truncate(@moves()) }
}

// Reads levels with commas between them, as `text` writes them. It's none unless each one follows
// from the one before by a legal move.
pub fn Route.read(text: Str) -> Route? {
  parts = text.split_text(", ").list()
  var route = Route(try Level.read(try parts.first()))
  for part in parts[1..] {
    next = try Level.read(part)
    route.add_move(next.letters) catch _ { return none }
    if route.end() != next { return none }
  }

  route
}

pub fn Route.text(self) -> Text { @levels.map(level => level.text()).join(", ") }
