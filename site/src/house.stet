// The house has four rooms, each with six crooked shelves.
import ./puzzle { Puzzle }
import ./route { Route }

pub table Room | title: Str {
  kitchen      | "Kitchen"
  study        | "Study"
  greenhouse   | "Greenhouse"
  workshop     | "Workshop"
}

pub data Shelf { room: Room, puzzle: Puzzle }

// The solutions are played through when the page is built, so a wrong one stops the build.
pub const shelves: List<Shelf> = [
  shelf(:kitchen, "tea pot, tip pot"),
  shelf(:kitchen, "jam spoon, jams boon, jams body"),
  shelf(:kitchen, "hot scone, jots cone, jots cove"),
  shelf(:kitchen, "ox tail, axe ail, age aim"),
  shelf(:kitchen, "pie crust, pike rust, pike bust"),
  shelf(:kitchen, "my cake, my cape, rye ape, rat ape"),

  shelf(:study, "wax seals, wags ears, wage wars"),
  shelf(:study, "oak chair, cake hair, cane pair"),
  shelf(:study, "spare key, spar obey, spar oboe"),
  shelf(:study, "map chest, van chest, vans test, lens test"),
  shelf(:study, "six books, six boils, size oils, rise oils"),
  shelf(:study, "chess set, chess web, cues swab, cues star"),

  shelf(:greenhouse, "new shoot, jets hoot, pets hoop"),
  shelf(:greenhouse, "bay trees, bays reed, bats feed"),
  shelf(:greenhouse, "red roses, rob roses, robe ores, rose ones"),
  shelf(:greenhouse, "green pea, greet pew, tree spew, grew spew"),
  shelf(:greenhouse, "sweet pea, sweet key, sheet hey, sees they, bees them"),
  shelf(:greenhouse, "garden hose, garden love, harden live, horde alive, horde alike"),

  shelf(:workshop, "jack planes, jacks lakes, packs wakes"),
  shelf(:workshop, "wood mallet, bond mallet, bonds allot, bones alloy"),
  shelf(:workshop, "pine planks, pink planes, pinks lines, pinks kings"),
  shelf(:workshop, "steady hand, steady hawk, stead shack, stead share"),
  shelf(:workshop, "spirit lamp, spirit lack, spires lack, spare smack, spark snack"),
  shelf(:workshop, "glue bottle, gave bottle, gave battle, gave batter, gavel alter, gavel flyer"),
]

fn shelf(room: Room, solution: Str) -> Shelf {
  route = Route.read(solution) else panic("{solution} has an illegal move")
  Shelf { room, puzzle: Puzzle.of(route) else panic("{solution} isn't a solution") }
}
