// The algebra behind `Circle.distance_along`.
part of circle

proof fn squares_are_in_order(a: Int, b: Int) {
  claim if -b <= a <= b { a * a <= b * b }
}

// The line is nearest to the center `ahead` 25ths of an inch from its origin, and is in the circle
// for the square root of `chord` to either side of that.
spec fn is_on_chord(distance: Int, ahead: Int, chord: Int) -> Bool {
  gap = distance - ahead * edge_grains
  gap * gap <= chord * edge_grains * edge_grains
}

proof fn holds_a_chord(circle: Circle, line: Line, sign: Int, along: Int) {
  spec x = circle.center.x - line.origin.x
  spec y = circle.center.y - line.origin.y
  spec ahead = x * line.axis.x + y * line.axis.y
  spec aside = x * line.axis.y - y * line.axis.x
  spec reach = circle.radius * axis_length

  require sign == 1 or sign == -1

  claim circle.holds(line, along)
    == is_on_chord(along * sign, ahead * sign, reach * reach - aside * aside)

  spec u = line.axis.x * along - x * point_scale
  spec v = line.axis.y * along - y * point_scale
  spec gap = along - ahead * edge_grains
  prove u * u + v * v
    == axis_length * axis_length * (gap * gap + aside * aside * edge_grains * edge_grains)

  prove circle.holds(line, along)
    == (u * u + v * v <= circle.radius * circle.radius * point_scale * point_scale)
}

// A tip that starts outside the circle enters it less than a 25th of an inch before `edge`.
proof fn enters_the_chord(distance: Int, ahead: Int, chord: Int, root: Int) {
  require not is_on_chord(0, ahead, chord)
  require chord < 0 or (root >= 0 and root * root <= chord < (root + 1) * (root + 1))

  spec edge = (ahead - root) * edge_grains
  claim if ahead > 0 and chord >= 0 { edge >= 1 and is_on_chord(edge, ahead, chord) }
  claim if distance >= 0 and is_on_chord(distance, ahead, chord) {
    ahead > 0 and chord >= 0 and distance > edge - edge_grains
  }

  spec gap = distance - ahead * edge_grains
  squares_are_in_order(ahead * edge_grains, gap)
  squares_are_in_order((root + 1) * edge_grains, -gap)
}

proof fn finds_the_edge(circle: Circle, line: Line, sign: Int, ahead: Int, chord: Int, root: Int) {
  spec x = circle.center.x - line.origin.x
  spec y = circle.center.y - line.origin.y
  spec aside = x * line.axis.y - y * line.axis.x
  spec reach = circle.radius * axis_length
  spec edge = (ahead - root) * edge_grains

  require (sign == 1 or sign == -1) and not circle.holds(line, 0)
  require ahead == (x * line.axis.x + y * line.axis.y) * sign
  require chord == reach * reach - aside * aside
  require chord < 0 or (root >= 0 and root * root <= chord < (root + 1) * (root + 1))

  claim if ahead > 0 and chord >= 0 { edge >= 1 and circle.holds(line, edge * sign) } by {
    holds_a_chord(circle, line, sign, edge * sign)
    enters_the_chord(edge, ahead, chord, root)
  }

  claim every along: Int {
    if along * sign >= 0 and circle.holds(line, along) {
      ahead > 0 and chord >= 0 and along * sign > edge - edge_grains
    }
  } by {
    holds_a_chord(circle, line, sign, along)
    enters_the_chord(along * sign, ahead, chord, root)
  }

  holds_a_chord(circle, line, sign, 0)
}
