// Works out what has just happened, for the picture and the sound to mark.
import shading { Vec2 }
import ../rules/geyser { Geyser }
import ../rules/ice { Ice }
import ../rules/lake { Lake }
import ../rules/needle { End, Needle }
import ../rules/pane { largest_square_inches }
import ../rules/pool { square_inch }
import ./edge { Edge }
import ./fox { Fox }
import ./place
import ./puff { Seed }

pub const seconds_kept: F32 = 2

// `froze` has the pane's area as a share of the largest, and `stepped` has the pane's position. A
// needle or a falling seed that has `vanished` reached from the happening's place to `end`.
pub type Kind =
  | puffed(mouth: Vec2)
  | took_back
  | vanished(end: Vec2)
  | fizzled
  | struck
  | melted
  | erupted
  | capped
  | froze(size: F32)
  | stepped(pane: Int)
  | found_kit
  | got_home

// `serial` counts a night's happenings from 1.
pub data Happening { kind: Kind, at: Vec2, time: F32, serial: Int }

// `happenings` are those of the last `seconds_kept`, and `froze_at` has the time at which each of
// the lake's panes froze. Whatever is noted is given the `time`.
pub type Journal {
  pub readonly happenings: List<Happening> = [],
  pub readonly froze_at: List<F32>,
  time: F32 = 0,
  count: Int = 0,
}

const long_ago: F32 = -100

pub fn Journal.new(lake: Lake) -> Journal { Journal { froze_at: lake.panes.map(_ => long_ago) } }

pub fn Journal.turn_to(edit self, time: F32) {
  @time = time
  @happenings.retain(recent => recent.time > time - seconds_kept)
}

fn Journal.note(edit self, kind: Kind, at: Vec2) {
  @count += 1
  @happenings.push(Happening { kind, at, time: @time, serial: @count })
}

// ## The dragon

pub fn Journal.note_puff(edit self, mouth: Vec2, at: Vec2) { @note(:puffed(mouth), at) }

// Call this while the puff's needles and falling seeds are still there.
pub fn Journal.note_taking_back(edit self, puff: Int, mouth: Vec2, ice: Ice, falling: [Seed]) {
  @note(:took_back, mouth)
  for needle in ice.needles.filter(needle => needle.is_from(puff)) {
    @note(:vanished(place.of_point(needle.point(:front))), place.of_point(needle.point(:back)))
  }

  for seed in falling.filter(seed => seed.puff == puff) {
    at = place.of_spot(seed.line.origin)
    @note(:vanished(at), at)
  }
}

pub fn Journal.note_duds(edit self, duds: [Seed]) {
  for dud in duds { @note(:fizzled, place.of_spot(dud.line.origin)) }
}

// ## The fox

// How far the fox has got. This is all that has to be kept of her to tell what a step has changed.
pub data Progress { pane: Int, kit_count: Int }

pub fn Progress.of(fox: Fox) -> Progress {
  Progress { pane: fox.pane(), kit_count: fox.found_kits.size }
}

pub fn Journal.note_walk(edit self, earlier: Progress, fox: Fox) {
  if fox.pane() != earlier.pane { @note(:stepped(earlier.pane), fox.body.at) }
  if fox.found_kits.size > earlier.kit_count { @note(:found_kit, fox.body.at) }
}

pub fn Journal.note_homecoming(edit self, den: Vec2) { @note(:got_home, den) }

// ## The lake

// Notes what has happened on the lake since its ice was `earlier`.
pub fn Journal.note_lake(edit self, earlier: Ice, lake: Lake) {
  for index, needle in lake.ice.needles { @note_tips(earlier.needles.get(index), needle) }
  @note_geysers(earlier, lake.ice)
  for pane in lake.panes[@froze_at.size..] {
    @froze_at.push(@time)
    size = F32(pane.pool.area() / square_inch) / F32(largest_square_inches)
    @note(:froze(size), place.center_of(pane.pool))
  }
}

fn Journal.note_tips(edit self, earlier: Needle?, needle: Needle) {
  for end in End.all {
    if (earlier?.tip(end).fate else :growing) != :growing { continue }
    (tip, at) = (needle.tip(end), place.of_point(needle.point(end)))
    if tip.fate == :struck { @note(:struck, at) }
    if tip.is_warm() { @note(:melted, at) }
  }
}

fn Journal.note_geysers(edit self, earlier: Ice, ice: Ice) {
  for index, geyser in ice.geysers {
    at = place.of_spot(geyser.circle.center)
    if geyser.next_waking(earlier.now) is some(time) and time <= ice.now { @note(:erupted, at) }
    if geyser.is_capped() and not earlier.geysers[index].is_capped() { @note(:capped, at) }
  }

  for needle in ice.needles {
    if needle.melted_at is some(time)
        and time > earlier.now
        and scalded_place(needle, time, ice.geysers) is some(at) {
      @note(:melted, at)
    }
  }
}

// A geyser may catch a needle anywhere along it, and not just at a tip.
fn scalded_place(needle: Needle, time: Int, geysers: [Geyser]) -> Vec2? {
  culprit = try geysers.first_where(geyser => geyser.first_scald(needle, time) == time)
  Edge.along(needle).nearest(place.of_spot(culprit.circle.center))
}
