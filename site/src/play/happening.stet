// Something that has just happened, for the picture and the sound to mark.
import shading { Vec2 }
import ../rules/needle { End, Needle }
import ./place

pub const seconds_kept: F32 = 2

// `froze` has the pane's area as a share of the largest, and `stepped` has the pane's position.
pub type Kind =
  | puffed(mouth: Vec2)
  | fizzled
  | struck
  | melted
  | froze(size: F32)
  | stepped(pane: Int)
  | found_kit
  | got_home

// `serial` counts a night's happenings from 1.
pub data Happening { kind: Kind, at: Vec2, time: F32, serial: Int }

// What has become of a needle's tips since it was `earlier`, and where.
pub fn of_tips(earlier: Needle?, needle: Needle) -> List<(Kind, Vec2)> {
  var found = List<(Kind, Vec2)>()
  for end in End.all {
    if (earlier?.tip(end).fate else :growing) != :growing { continue }
    (tip, at) = (needle.tip(end), place.of_point(needle.point(end)))
    if tip.fate == :struck { found.push((:struck, at)) }
    if tip.is_warm() { found.push((:melted, at)) }
  }

  found
}
