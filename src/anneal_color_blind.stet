// Searches on from the seed's usual palette, if that falls short of a color-blind minimum.
part of anneal

import ./color_blindness { Kind }

// What it costs a pair to be under a minimum by 1.
const ordinary_weight = 0.5
const seen_weight = 0.1

// What a stage never gives up, even for a round.
type Hold =
  | nothing
  | floors      // the ordinary difference that each two lines have to keep
  | everything  // the floors, and that no color-blind shortfall is worse than the best palette's

// Each stage heats the best palette so far, and cools it again.
// - `heat` is the temperature that it starts at, and the search's rounds are divided by `haste`.
// - `stride` is how much it aims to lessen the worst color-blind shortfall by.
table Stage | heat: F64 | haste: Int | stride: Difference | drops_favorites: Bool | hold: Hold {
  varied    | 0.5       | 1          | 5                  | false                 | :floors
  roaming   | 0.5       | 1          | 5                  | true                  | :nothing
  polishing | 0.01      | 2          | 0.25               | false                 | :everything
}

data KindMinimum { kind: Kind, minimum: Difference }

data ColorBlindGoal {
  ordinary_minimum: Difference,
  kinds: List<KindMinimum>,
  floors: List<List<Difference>>,  // the ordinary difference that each two lines have to keep
  stage: Stage = :varied,
  worst_seen: Difference = 0,  // the worst color-blind shortfall in the best palette so far
}

fn Search.adapt_for_color_blindness(edit self, usual: Palette, rounds: Size) -> Palette {
  claim if succeeds { identical(result.network, usual.network) }
  claim if usual.meets_color_blind_minimums() { succeeds and identical(result, usual) }

  // The ordinary minimum comes first, pair by pair.
  claim if succeeds { result.is_no_worse_than(usual) }

  if not usual.compare().has_color_blind_shortfall() { return usual }
  @set_goal(usual)
  if not @run_stage(:varied, rounds).meets_every_minimum() { _ = @run_stage(:roaming, rounds) }

  _ = @run_stage(:polishing, rounds)

  // The floors should see to this, but the rule doesn't rely on the search.
  adapted = @palette(usual.network)
  if adapted.has_lost_ground(usual) { usual } else { adapted }
}

fn Search.set_goal(edit self, usual: Palette) {
  map = usual.network
  kinds = Kind.all
    .filter_map(kind => KindMinimum { kind, minimum: try map.color_blind_minimums.get(kind) })
    .filter(each => each.minimum > 0)
  @goal = ColorBlindGoal { ordinary_minimum: map.minimum, kinds, floors: @floors(map.minimum) }
  for index in 0..@lines.size {
    @lines[index].seen = @as_seen(usual.colors[@lines[index].route])
  }
}

// Lines that meet have to keep the minimum, or as much of it as they have now.
fn Search.floors(self, minimum: Difference) -> List<List<Difference>> {
  @lines.map(line => @lines.map(other => min(rounded_difference(line.lab, other.lab), minimum)))
}

fn rounded_difference(first: Lab, second: Lab) -> Difference {
  color.round_down(color.ciede2000(first, second))
}

fn Search.as_seen(self, rgb: Rgb) -> List<Lab> {
  goal = @goal else return []
  goal.kinds.map(each => each.kind.simulate(rgb).lab())
}

// Leaves the lines at the best palette that they had along the way, and returns its standing.
fn Search.run_stage(edit self, stage: Stage, full_rounds: Size) -> Standing {
  if stage.drops_favorites { @drop_favorites() }
  rounds = full_rounds / stage.haste
  var best = @lines, best_standing = @standing()
  for round in 0..rounds {
    edit goal = @current_goal()
    (goal.stage, goal.worst_seen) = (stage, best_standing.worst_seen)
    @run_round(cooled(stage.heat, F64(round) / F64(rounds)))
    standing = @standing()
    if standing >= best_standing { continue }
    if standing.worst_ordinary < best_standing.worst_ordinary {
      // No palette that gave up this gain could be the best, however good it was otherwise.
      @current_goal().floors = @floors(@current_goal().ordinary_minimum)
    }

    (best, best_standing) = (copy @lines, standing)
  }

  @lines = best
  best_standing
}

fn Search.current_goal(self) -> edit ColorBlindGoal { @goal else panic("the goal is set first") }

// What two lines that meet cost for their ordinary difference, on top of the usual.
fn ColorBlindGoal.ordinary_cost(self, first: Int, second: Int, distance: F64) -> F64 {
  is_under_floor = color.round_down(distance) < @floors[first][second]
  if is_under_floor and @stage.hold != :nothing { return F64.infinity() }
  ordinary_weight * shortfall(distance, @ordinary_minimum)
}

// Every shortfall costs something. One that isn't a stride better than the best palette's worst
// costs far more, so the search keeps working on the worst, however far out of reach a minimum is.
fn ColorBlindGoal.seen_cost(self, first: [Lab], second: [Lab]) -> F64 {
  tolerated = max(@worst_seen - @stage.stride, 0)
  var cost = 0.0
  for index, each in @kinds {
    distance = color.ciede2000(first[index], second[index])
    is_new_worst = each.minimum - color.round_down(distance) > @worst_seen
    if is_new_worst and @stage.hold == :everything { return F64.infinity() }
    cost += seen_weight * shortfall(distance, each.minimum)
      + (shortfall(distance, each.minimum - tolerated) / F64(@stage.stride)).powi(2)
  }

  cost
}

fn shortfall(distance: F64, minimum: Difference) -> F64 {
  max(min(F64(minimum), out_of_reach) - distance, 0.0)
}

fn Standing.meets_every_minimum(self) -> Bool { @worst_ordinary == 0 and @worst_seen == 0 }

// The differences are rounded as the report's are, so the two agree on a pair that's at a minimum.
fn Search.standing(self) -> Standing {
  goal = @current_goal()
  var standing = Standing { cost: @usual_standing().cost }
  for index, line in @lines {
    for position, other in @lines[..index] {
      if not line.meets[position] or (line.is_locked and other.is_locked) { continue }
      difference = rounded_difference(line.lab, other.lab)
      if difference < goal.floors[index][position] { standing.is_under_floor = true }
      standing.worst_ordinary = max(standing.worst_ordinary, goal.ordinary_minimum - difference)
      for at, each in goal.kinds {
        seen = rounded_difference(line.seen[at], other.seen[at])
        standing.worst_seen = max(standing.worst_seen, each.minimum - seen)
        standing.cost += seen_weight * shortfall(F64(seen), each.minimum)
      }
    }
  }

  standing
}
