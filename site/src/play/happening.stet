// Something that has just happened, for the picture and the sound to mark.
import shading { Vec2 }
import ../rules/geyser { Geyser }
import ../rules/ice { Ice }
import ../rules/needle { End, Needle }
import ./edge { Edge }
import ./place

pub const seconds_kept: F32 = 2

// `froze` has the pane's area as a share of the largest, and `stepped` has the pane's position. A
// needle or a falling seed that has `vanished` reached from the happening's place to `end`.
pub type Kind =
  | puffed(mouth: Vec2)
  | took_back
  | vanished(end: Vec2)
  | fizzled
  | struck
  | melted
  | erupted
  | capped
  | froze(size: F32)
  | stepped(pane: Int)
  | found_kit
  | got_home

// `serial` counts a night's happenings from 1.
pub data Happening { kind: Kind, at: Vec2, time: F32, serial: Int }

// What has become of a needle's tips since it was `earlier`, and where.
pub fn of_tips(earlier: Needle?, needle: Needle) -> List<(Kind, Vec2)> {
  var found = List<(Kind, Vec2)>()
  for end in End.all {
    if (earlier?.tip(end).fate else :growing) != :growing { continue }
    (tip, at) = (needle.tip(end), place.of_point(needle.point(end)))
    if tip.fate == :struck { found.push((:struck, at)) }
    if tip.is_warm() { found.push((:melted, at)) }
  }

  found
}

// What the geysers have done since the ice was `earlier`, and where.
pub fn of_geysers(earlier: Ice, ice: Ice) -> List<(Kind, Vec2)> {
  var found = List<(Kind, Vec2)>()
  for index, geyser in ice.geysers {
    at = place.of_spot(geyser.circle.center)
    if geyser.next_waking(earlier.now) is some(time) and time <= ice.now {
      found.push((:erupted, at))
    }

    if geyser.is_capped() and not earlier.geysers[index].is_capped() { found.push((:capped, at)) }
  }

  for needle in ice.needles {
    if needle.melted_at is some(time)
        and time > earlier.now
        and scalded_place(needle, time, ice.geysers) is some(at) {
      found.push((:melted, at))
    }
  }

  found
}

// A geyser may catch a needle anywhere along it, and not just at a tip.
fn scalded_place(needle: Needle, time: Int, geysers: [Geyser]) -> Vec2? {
  culprit = try geysers.first_where(geyser => geyser.first_scald(needle, time) == time)
  Edge.along(needle).nearest(place.of_spot(culprit.circle.center))
}
