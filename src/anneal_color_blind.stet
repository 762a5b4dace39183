// Searches on from the seed's usual palette, if that falls short of a color-blind minimum.
part of anneal

import ./color_blindness { Kind }

// What it costs a pair to be under a minimum by 1.
const ordinary_weight = 0.5
const seen_weight = 0.1

// What a stage never gives up, even for a round.
type Hold =
  | nothing
  | floors
  | everything  // the floors, and that no color-blind shortfall is worse than the best palette's

// Each stage heats the best palette so far to its temperature, and cools it over a percent of the
// usual rounds. It aims to lessen the worst color-blind shortfall by its stride. Once a stage has
// dropped the seed's favorite hues, they stay dropped.
table Stage | temperature: F64 | percent: Int | stride: Difference | drops_hues: Bool | hold: Hold {
  varied    | 0.5              | 100          | 5                  | false            | :floors
  roaming   | 0.5              | 100          | 5                  | true             | :nothing
  polishing | 0.01             | 50           | 0.25               | false            | :everything
}

data KindMinimum { kind: Kind, minimum: Difference }

// Her minimums, which never change. A kind whose minimum is 0 is left out.
data Minimums { ordinary: Difference, kinds: List<KindMinimum> }

// The ordinary difference that each two lines have to keep.
type Floors = List<List<Difference>>

// What the search has won so far, which each stage hands on to the next.
data Gains { floors: Floors, best: Standing }

// The goal of one stage.
data ColorBlindGoal { minimums: Minimums, stage: Stage, gains: Gains }

fn Search.adapt_for_color_blindness(edit self, usual: Palette, rounds: Size) -> Palette {
  claim if succeeds { identical(result.network, usual.network) }
  claim if usual.meets_color_blind_minimums() { succeeds and identical(result, usual) }

  // The ordinary minimum comes first, pair by pair.
  claim if succeeds { result.is_no_worse_than(usual) }

  if not usual.compare().has_color_blind_shortfall() { return usual }
  minimums = Minimums(usual.network)
  for edit line in @lines { line.seen = minimums.as_seen(usual.colors[line.route]) }
  floors = minimums.floors(@lines)
  var gains = Gains { best: minimums.standing(self, floors), floors }
  @run_stage(:varied, minimums, edit gains, rounds)
  if not gains.best.meets_every_minimum() { @run_stage(:roaming, minimums, edit gains, rounds) }
  @run_stage(:polishing, minimums, edit gains, rounds)

  // The floors should see to this, but the rule doesn't rely on the search.
  adapted = @palette(usual.network)
  if adapted.has_lost_ground(usual) { usual } else { adapted }
}

fn Search.run_stage(edit self, stage: Stage, minimums: Minimums, edit gains: Gains, rounds: Size) {
  if stage.drops_hues { @drop_favorites() }
  var goal = ColorBlindGoal { minimums, stage, gains }
  @anneal(edit goal, stage.temperature, rounds * stage.percent / 100)
  gains = goal.gains
}

ColorBlindGoal is Goal {
  fn as_seen(self, rgb: Rgb) -> List<Lab> { @minimums.as_seen(rgb) }

  fn ordinary_cost(self, first: Int, second: Int, distance: F64) -> F64 {
    is_under_floor = color.round_down(distance) < @gains.floors[first][second]
    if is_under_floor and @stage.hold != :nothing { return F64.infinity() }
    ordinary_weight * shortfall(distance, @minimums.ordinary)
  }

  // Every shortfall costs something. One that isn't a stride better than the best palette's worst
  // costs far more, so the search keeps working on the worst, however far out of reach a minimum
  // is.
  fn seen_cost(self, first: [Lab], second: [Lab]) -> F64 {
    worst = @gains.best.worst_seen
    tolerated = max(worst - @stage.stride, 0)
    var cost = 0.0
    for index, each in @minimums.kinds {
      distance = color.ciede2000(first[index], second[index])
      is_new_worst = each.minimum - color.round_down(distance) > worst
      if is_new_worst and @stage.hold == :everything { return F64.infinity() }
      cost += seen_weight * shortfall(distance, each.minimum)
        + (shortfall(distance, each.minimum - tolerated) / F64(@stage.stride)).powi(2)
    }

    cost
  }

  fn standing(self, search: Search) -> Standing { @minimums.standing(search, @gains.floors) }

  fn note_best(edit self, lines: [Line], standing: Standing) {
    if standing.worst_ordinary < @gains.best.worst_ordinary {
      // No palette that gave up this gain could be the best, however good it was otherwise.
      @gains.floors = @minimums.floors(lines)
    }

    @gains.best = standing
  }
}

fn Minimums.new(map: Network) -> Minimums {
  kinds = Kind.all
    .filter_map(kind => KindMinimum { kind, minimum: try map.color_blind_minimums.get(kind) })
    .filter(each => each.minimum > 0)
  Minimums { ordinary: map.minimum, kinds }
}

fn Minimums.as_seen(self, rgb: Rgb) -> List<Lab> {
  @kinds.map(each => each.kind.simulate(rgb).lab())
}

// Lines that meet have to keep the minimum, or as much of it as they have now.
fn Minimums.floors(self, lines: [Line]) -> Floors {
  lines.map(line => lines.map(other => min(rounded_difference(line.lab, other.lab), @ordinary)))
}

// The differences are rounded as the report's are, so the two agree on a pair that's at a minimum.
fn Minimums.standing(self, search: Search, floors: Floors) -> Standing {
  var standing = Standing { cost: search.usual_standing().cost }
  for index, line in search.lines {
    for position, other in search.lines[..index] {
      if not line.meets[position] or (line.is_locked and other.is_locked) { continue }
      difference = rounded_difference(line.lab, other.lab)
      if difference < floors[index][position] { standing.is_under_floor = true }
      standing.worst_ordinary = max(standing.worst_ordinary, @ordinary - difference)
      for at, each in @kinds {
        seen = rounded_difference(line.seen[at], other.seen[at])
        standing.worst_seen = max(standing.worst_seen, each.minimum - seen)
        standing.cost += seen_weight * shortfall(F64(seen), each.minimum)
      }
    }
  }

  standing
}

fn Standing.meets_every_minimum(self) -> Bool { @worst_ordinary == 0 and @worst_seen == 0 }

fn rounded_difference(first: Lab, second: Lab) -> Difference {
  color.round_down(color.ciede2000(first, second))
}

fn shortfall(distance: F64, minimum: Difference) -> F64 {
  max(min(F64(minimum), out_of_reach) - distance, 0.0)
}
