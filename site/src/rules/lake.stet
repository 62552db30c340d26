// A lake: its needles, and the panes that they've enclosed.
import ./geometry { Line, Point }
import ./geyser { Geyser, first_lull }
import ./ice {
  Ice, cost_of, halts_only_when_spent, is_laid_along, keeps_course, keeps_geysers, loses_only,
}
import ./needle { End, Needle }
import ./pane { Pane, is_wall, is_walled }
import ./pool { Pool, Side, is_in }
import ./spring { Spring }
import ./survey

// If any pools are only waiting for their geysers to sleep, the first will freeze at `freezes_at`.
pub type Lake {
  pub readonly shore: Pool,
  pub readonly ice: Ice,
  pub readonly panes: List<Pane>,
  pub readonly freezes_at: Int? = none,
}
  // Every pane is, and stays, walled in by needles that are really there.
  claim every pane in @panes { is_walled(pane.pool, @ice.needles) }
  // A pool with the middle of a spring in it never freezes.
  claim every pane in @panes {
    every spring in @ice.springs { not is_in(pane.pool, spring.circle.center) }
  }
  // A geyser is capped just when a pane covers its middle.
  claim every geyser in @ice.geysers {
    geyser.is_capped() == any pane in @panes { is_in(pane.pool, geyser.circle.center) }
  }
  claim every method { @keeps_all_but_needles_of(old self) }
  claim every method except [take_back] { @carries_on_from(old self) }

// A seed sprouts unless it falls on land, on a pane, on a needle, in a spring or in an awake
// geyser.
pub spec fn Lake.would_sprout(self, line: Line) -> Bool {
  is_in(@shore, line.origin)
    and not (any pane in @panes { is_in(pane.pool, line.origin) })
    and @ice.is_cold_and_clear(line)
}

pub spec fn Lake.carries_on_from(self, earlier: Lake) -> Bool {
  @keeps_all_but_needles_of(earlier) and keeps_course(earlier.ice.needles, @ice.needles)
}

// Panes are only ever added, so a pane's position in the list can name it.
pub spec fn Lake.keeps_all_but_needles_of(self, earlier: Lake) -> Bool {
  earlier.panes.is_prefix_of(@panes)
    and @ice.springs == earlier.ice.springs
    and keeps_geysers(earlier.ice.geysers, @ice.geysers)
    and @shore == earlier.shore
}

// Whatever the ancient ice of `floes` encloses is frozen from the start.
pub fn Lake.new(
  shore: [Side],
  floes: [Side],
  springs: [Spring],
  breath: Size,
  geysers: [Geyser] = [],
) -> Lake {
  require not geysers.any(geyser => geyser.is_capped())
  claim result.ice.springs == springs and result.ice.now == 0
  claim keeps_geysers(geysers, result.ice.geysers)
  claim result.ice.breath == breath and result.ice.full_breath == breath
  claim is_laid_along(shore + floes, result.ice.needles)

  var lake = Lake {
    shore: Pool { rim: shore },
    ice: Ice(shore + floes, springs, breath, geysers: geysers),
    panes: [],
  }

  lake.freeze()
  lake
}

pub fn Lake.pane_at(self, point: Point) -> Int? {
  @panes.find_where(pane => pane.pool.contains(point))
}

pub fn Lake.is_open_water(self, point: Point) -> Bool {
  @shore.contains(point) and @pane_at(point) is none
}

// Returns false if the seed doesn't sprout, which it only does on cold, open water.
pub fn Lake.sow(edit self, line: Line, puff: Int? = none) -> Bool {
  claim result == (old self).would_sprout(line)
  claim @ice.needles.size == old @ice.needles.size + (if result { 1 } else { 0 })
  claim (old @ice.needles).is_prefix_of(@ice.needles)
  claim if result { @ice.has_just_sprouted(line, puff) }
  claim @ice.now == old @ice.now and @ice.breath == old @ice.breath

  @is_open_water(line.origin.point()) and @ice.sow(line, puff: puff)
}

// Whether any of a puff's needles is the side of a pane.
pub spec fn Lake.has_a_wall_from(self, puff: Int) -> Bool {
  any needle in @ice.needles {
    needle.puff == puff and any pane in @panes {
      any side in pane.pool.boundary() { is_wall(needle, side) }
    }
  }
}

pub fn Lake.rests_on(self, puff: Int) -> Bool {
  claim result == @has_a_wall_from(puff)

  @ice.needles.any(
    needle => needle.is_from(puff)
      and @panes.any(pane => pane.pool.sides().any(side => is_wall(needle, side)))
  )
}

pub fn Lake.take_back(edit self, puff: Int) {
  proved require not @has_a_wall_from(puff)
  claim loses_only(puff, old @ice.needles, @ice.needles, @ice.now)
  claim @ice.breath == old @ice.breath + cost_of(puff, old @ice.needles)
  claim @ice.full_breath == old @ice.full_breath and @ice.now == old @ice.now

  @ice.take_back(puff)

  // A pool may have been waiting for those needles, or have been walled by them as it waited.
  @freeze()
}

pub fn Lake.inhale(edit self, grains: Size) {
  claim @ice.needles == old @ice.needles and @ice.now == old @ice.now
  claim @ice.breath == old @ice.breath + grains

  @ice.inhale(grains)
}

pub fn Lake.advance(edit self, ticks: Size) {
  claim @ice.now == old @ice.now + ticks
  claim halts_only_when_spent(old @ice.needles, @ice.needles, @ice.breath)
  claim @ice.full_breath == old @ice.full_breath

  until = @ice.now + ticks
  while @ice.now < until {
    unsettled = @unsettled_count()
    @ice.advance(@next_pause(until) - @ice.now)
    is_due = @freezes_at is some(time) and time <= @ice.now
    if is_due or @unsettled_count() < unsettled { @freeze() }
  }
}

// Finding pools is slow, so it's put off for as long as that can make no difference. That's until
// the last tick of any geyser's sleep, since a pane would keep it from waking.
fn Lake.next_pause(self, until: Int) -> Int {
  proved require until > @ice.now
  claim @ice.now < result <= until

  var pause = until
  for geyser in @ice.geysers {
    if geyser.next_waking(@ice.now + 1) is some(waking) { pause = min(pause, waking - 1) }
  }

  pause
}

fn Lake.unsettled_count(self) -> Int { @ice.needles.count(needle => not needle.is_settled()) }

fn Lake.freeze(edit self) {
  @freezes_at = none
  for pool in survey.find_pools(@ice.needles) {
    if @is_frozen(pool) or @is_disturbed(pool) { continue }
    pane = Pane.of(pool, @ice.needles) else continue
    held = @ice.geysers.filter(geyser => pool.contains(geyser.circle.center.point()))
    lull = first_lull(held, @ice.now) else continue
    if lull == @ice.now {
      @ice.cap_geysers_in(pool)
      @panes.push(pane)
    } else {
      @freezes_at = min(@freezes_at else lull, lull)
    }
  }
}

// A pool is on the right of each of its sides, so two that have a side in common are the same.
fn Lake.is_frozen(self, pool: Pool) -> Bool {
  side = pool.rim.max_by(side => side.high() - side.low()) else panic("a pool has sides")
  @panes.any(
    pane => pane.pool.rim.any(
      own => own.overlaps(side) and (own.from < own.to) == (side.from < side.to)
    )
  )
}

// A spring keeps its pool open for good, and a needle does until it has stopped growing.
fn Lake.is_disturbed(self, pool: Pool) -> Bool {
  @ice.springs.any(spring => pool.contains(spring.circle.center.point()))
    or @ice.needles.any(needle => is_growing_in(needle, pool))
}

fn is_growing_in(needle: Needle, pool: Pool) -> Bool {
  End.all.any(end => needle.tip(end).fate == :growing and pool.contains(needle.point(end)))
}
