// Each night has a lake of its own. The first ten are made by hand, and the rest by chance.
import random
import ../rules/circle { Circle }
import ../rules/geometry { Spot }
import ../rules/geyser { Geyser, round_ticks }
import ../rules/needle { ticks_per_second }
import ../rules/spring { Spring }
import ./place

// The lake reaches about `half_length` inches to the east and west of its middle, and `half_width`
// to the north and south. A kit waits on a floe at each of `kits`.
pub data Night {
  name: Text,
  hint: Text,
  half_length: Int = 620,
  half_width: Int = 320,
  breath_feet: Int,
  springs: List<Spring> = [],
  geysers: List<Geyser> = [],
  kits: List<Spot> = [],
}

fn circle_at(x: Int, y: Int, radius: Int) -> Circle { Circle { center: Spot { x, y }, radius } }

fn spring(x: Int, y: Int, radius: Int) -> Spring { Spring { circle: circle_at(x, y, radius) } }

// The night begins `seconds` into the geyser's round.
fn geyser(x: Int, y: Int, radius: Int, seconds: Int) -> Geyser {
  Geyser { circle: circle_at(x, y, radius), head_start: seconds * ticks_per_second }
}

pub const handmade: List<Night> = [
  Night {
    name: "First Frost",
    hint: "Hold to draw breath, and let go to puff. Small pools freeze, and the fox needs a floor to her den.",
    half_length: 450,
    half_width: 225,
    breath_feet: 750,
  },
  Night {
    name: "The Warm Spring",
    hint: "A spring swallows any needle that reaches it. Wall it off, or go round.",
    half_length: 520,
    half_width: 270,
    breath_feet: 800,
    springs: [spring(10, 15, 70)],
  },
  Night {
    name: "The Lost Kit",
    hint: "She won't go home without her kit. Needles cost least where older ice stops them soon.",
    half_length: 560,
    half_width: 300,
    breath_feet: 850,
    springs: [spring(170, 70, 55)],
    kits: [Spot { x: -60, y: -150 }],
  },
  Night {
    name: "Three Kettles",
    hint: "Drag while you hold to turn the puff. Red needles are the ones that would melt.",
    breath_feet: 900,
    springs: [spring(-260, -70, 60), spring(10, 110, 66), spring(280, -60, 60)],
  },
  Night {
    name: "Two Far Floes",
    hint: "One long needle makes a wall for many short ones.",
    breath_feet: 1000,
    springs: [spring(0, 0, 76), spring(330, 150, 44)],
    kits: [Spot { x: -250, y: 170 }, Spot { x: 230, y: -170 }],
  },
  Night {
    name: "The Steaming Gate",
    hint: "A small puff can thread a narrow gap.",
    breath_feet: 900,
    springs: [
      spring(-40, -215, 52), spring(10, -75, 50), spring(-20, 125, 54), spring(50, 235, 40),
    ],
    kits: [Spot { x: 270, y: 150 }],
  },
  Night {
    name: "Midwinter",
    hint: "Three kits, four springs, and the longest night of the year.",
    breath_feet: 1050,
    springs: [
      spring(-330, 90, 50), spring(-60, -90, 60), spring(190, 120, 46), spring(400, 140, 36),
    ],
    kits: [Spot { x: -320, y: -150 }, Spot { x: -40, y: 180 }, Spot { x: 260, y: -150 }],
  },
  Night {
    name: "The Sleeper",
    hint: "A waking geyser swallows growing needles. Puff as it falls asleep, and cap it with a pane.",
    half_length: 450,
    half_width: 225,
    breath_feet: 700,
    geysers: [geyser(0, 0, 90, 0)],
  },
  Night {
    name: "Shore to Shore",
    hint: "There’s no way round. Watch the rings, and cross where a geyser has just fallen asleep.",
    half_length: 560,
    half_width: 260,
    breath_feet: 900,
    geysers: [
      geyser(-15, -238, 76, 5), geyser(15, -102, 76, 3), geyser(-15, 34, 76, 2),
      geyser(15, 170, 76, 0),
    ],
  },
  Night {
    name: "Fire and Frost",
    hint: "A geyser guards each kit. You can cap those, but never a spring.",
    breath_feet: 1100,
    springs: [spring(-300, 130, 46), spring(20, -10, 52), spring(340, -140, 44)],
    geysers: [geyser(-290, -70, 62, 1), geyser(170, 110, 62, 4)],
    kits: [Spot { x: -140, y: -160 }, Spot { x: 320, y: 165 }],
  },
]

// Nights are counted from 1.
pub type Number = Int where 1 <= it <= 1_000_000

pub fn night(number: Number) -> Night { handmade.get(number - 1) else wild_night(number) }

fn wild_night(number: Number) -> Night {
  claim not result.geysers.is_empty()

  var rng = random.new(number)
  spots = scattered_spots(edit rng, rng.between(5, 7))

  // A few lakes have room for only three spots, and one of those has to be a geyser.
  kit_count = min(rng.between(1, 3), spots.size - 1)
  circles = spots[kit_count..].map(center => Circle {
    center,
    radius: 38 + (center.x + center.y).floor_mod(28),
  })

  geyser_count = circles.size.ceil_div(2)
  first = ["Raven", "Owl", "Elk", "Hare", "Lynx", "Otter", "Marten"][number % 7]
  second = ["Mere", "Tarn", "Water", "Deep", "Hollow"][number % 5]
  Night {
    name: "{first} {second}",
    hint: "The lakes go on for as long as the winter does.",
    breath_feet: 800 + 75 * kit_count,
    springs: circles[geyser_count..].map(circle => Spring { circle }),
    geysers: circles[..geyser_count].map(circle => Geyser {
      circle,
      head_start: rng.below(round_ticks),
    }),
    kits: spots[..kit_count],
  }
}

// Spots that are well clear of the shore and of each other.
fn scattered_spots(edit rng: random.Rng, count: Int) -> List<Spot> {
  var spots = List<Spot>()
  for _ in 0..200 {
    spot = Spot { x: rng.between(-350, 350), y: rng.between(-165, 165) }
    is_clear = spots.all(other => (place.of_spot(other) - place.of_spot(spot)).length() > 200)
    if is_clear and spots.size < count { spots.push(spot) }
  }

  spots
}
