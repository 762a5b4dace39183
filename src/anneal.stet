// Searches for colors by simulated annealing.
//
// Each round draws a batch of candidates for every unlocked route, has Python convert the batch,
// and offers the candidates one at a time. They're rounded before they're scored, so rounding can't
// spoil a palette afterward.
//
// The usual search is here, and the color-blind one goes on from its palette. They share one loop,
// and differ in their `Goal`. Saved seeds rely on every random draw, and on the order in which
// costs are added up.
part anneal_color_blind

import math { tau }
import random { Rng }
import ./candidates { Hls, NewColor }
import ./color { Difference, Lab, Rgb }
import ./converter { Converter }
import ./network { Network }
import ./palette { Palette }
import ./spelling

pub const usual_rounds = 800
const candidates_per_route = 12
const usual_temperature = 0.5
const last_temperature = 0.0002

// Paler lines vanish on white paper, and darker ones look like the black of the labels.
const darkest = 0.15
const palest = 0.8

// No two colors differ by this much. Aiming any higher would only make the costs overflow.
const out_of_reach = 125.0

// A route, as the search sees it.
data Line {
  route: Int,            // its position in the network
  meets: List<Bool>,     // for each line
  is_locked: Bool,       // if so, the search never moves it
  origin: Hls,           // the candidate that its proposed color came from
  proposed: NewColor,    // unused if it's locked
  favorite: F64?,        // the direction in CIELAB that it leans toward, in radians
  lab: Lab,              // its locked or proposed color
  seen: List<Lab> = [],  // the same, as it's seen with each kind that the goal has
}

type Search { target: F64, lines: List<Line>, rng: Rng }

// What a search works toward, besides the costs that every search has.
trait Goal {
  // Returns a color as it's seen with each kind of color blindness that the goal has.
  as_seen(self, rgb: Rgb) -> List<Lab>

  // What two lines that meet cost for their ordinary distance, and for their colors as seen.
  ordinary_cost(self, first: Int, second: Int, distance: F64) -> F64
  seen_cost(self, first: [Lab], second: [Lab]) -> F64

  standing(self, search: Search) -> Standing

  // The search calls this whenever it finds a palette that's better than any before.
  note_best(edit self, lines: [Line], standing: Standing)
}

// This adds no costs, and knows nothing of color-blind minimums, so they can't affect a seed's
// usual palette.
data UsualGoal {}

UsualGoal is Goal {
  fn as_seen(self, _rgb: Rgb) -> List<Lab> { [] }
  fn ordinary_cost(self, _first: Int, _second: Int, _distance: F64) -> F64 { 0.0 }
  fn seen_cost(self, _first: [Lab], _second: [Lab]) -> F64 { 0.0 }
  fn standing(self, search: Search) -> Standing { search.usual_standing() }
  fn note_best(edit self, _lines: [Line], _standing: Standing) {}
}

// The list of ports keeps out the clock and all randomness but the seed's. Tasks can tell the time,
// so they're only for surviving a crash of Python.
pub fn propose(network: Network, seed: u64, rounds: Size = usual_rounds) -> Palette
    uses Converter, tasks {
  claim never uses tasks except [candidates.call_python]
  claim if succeeds { identical(result.network, network) }
  claim if succeeds {
    any Search.adapt_for_color_blindness returned adapted { identical(result, adapted) }
  }

  var search = Search.new(network, seed), goal = UsualGoal {}
  search.anneal(edit goal, usual_temperature, rounds)
  if search.usual_standing().is_under_floor {
    // The minimum matters more than variety.
    search.drop_favorites()
    search.anneal(edit goal, usual_temperature, rounds)
  }

  usual = search.palette(network)
  search.adapt_for_color_blindness(usual, rounds)
}

fn Search.palette(self, map: Network) -> Palette {
  Palette(map, @lines.sorted_by(line => line.route).map(line => line.proposed))
}

fn Search.drop_favorites(edit self) {
  for edit line in @lines { line.favorite = none }
}

// Heats and cools the lines, and leaves them at the best palette that they had along the way.
fn Search.anneal(edit self, edit goal: any Goal, temperature: F64, rounds: Size) {
  var best = @lines, best_standing = goal.standing(self)
  for round in 0..rounds {
    @run_round(goal, cooled(temperature, F64(round) / F64(rounds)))
    standing = goal.standing(self)
    if standing < best_standing {
      (best, best_standing) = (copy @lines, standing)
      goal.note_best(best, standing)
    }
  }

  @lines = best
}

fn cooled(start: F64, progress: F64) -> F64 { start * (last_temperature / start).pow(progress) }

// The lines are put in order of name, so that reordering the file doesn't change the palette.
fn Search.new(map: Network, seed: u64) -> Search {
  var rng = random.new(seed), lines = List<Line>()
  order = List
    .filled_by(map.routes.size, index => index)
    .sorted_by(index => spelling.route_key(map.routes[index].name))
  starts = order.map(_ => anywhere(edit rng))
  start_colors = candidates.new_colors(starts)
  for index, route in order {
    locked = map.routes[route].locked
    rgb = locked else start_colors[index].rgb
    lines.push(Line {
      route,
      meets: order.map(other => map.contact(route, other) is not none),
      is_locked: locked is not none,
      origin: starts[index],
      proposed: start_colors[index],
      favorite: tau * rng.float(),
      lab: rgb.lab(),
    })
  }

  Search { target: min(F64(map.minimum), out_of_reach), lines, rng }
}

fn Search.run_round(edit self, goal: any Goal, temperature: F64) {
  var movable = List<Int>(), batch = List<Hls>()
  for index, line in @lines {
    if line.is_locked { continue }
    movable.push(index)
    for _ in 0..candidates_per_route { batch.push(candidate_after(line.origin, edit @rng)) }
  }

  converted = candidates.new_colors(batch)
  for turn, index in movable {
    var cost = @line_cost(goal, index, @lines[index].lab, @lines[index].seen, F64.infinity())
    for at in turn * candidates_per_route..(turn + 1) * candidates_per_route {
      // Metropolis's rule. Drawing the limit first lets a hopeless candidate be dropped early.
      limit = cost - temperature * (1.0 - @rng.float()).ln()
      lab = converted[at].rgb.lab()
      seen = goal.as_seen(converted[at].rgb)
      new_cost = @line_cost(goal, index, lab, seen, limit)
      if new_cost > limit { continue }
      cost = new_cost
      edit line = @lines[index]
      (line.origin, line.proposed, line.lab, line.seen) = (batch[at], converted[at], lab, seen)
    }
  }
}

fn anywhere(edit rng: Rng) -> Hls {
  Hls {
    hue: rng.float(),
    lightness: darkest + (palest - darkest) * rng.float(),
    saturation: rng.float(),
  }
}

// A third of the candidates are jumps, which can pass over a neighbor's color. The rest are nudges,
// from a quarter of the range down to about one step of a channel.
fn candidate_after(origin: Hls, edit rng: Rng) -> Hls {
  if rng.below(3) == 0 { return anywhere(edit rng) }
  reach = 0.25 * (-6.0 * rng.float()).exp2()
  Hls {
    hue: nudge(origin.hue, reach / 2.0, edit rng).floor_mod(1.0),
    lightness: reflect(nudge(origin.lightness, reach, edit rng), darkest, palest),
    saturation: reflect(nudge(origin.saturation, 2.0 * reach, edit rng), 0.0, 1.0),
  }
}

fn nudge(value: F64, reach: F64, edit rng: Rng) -> F64 { value + reach * (2.0 * rng.float() - 1.0) }

fn reflect(value: F64, low: F64, high: F64) -> F64 {
  if value < low { 2.0 * low - value } else if value > high { 2.0 * high - value } else { value }
}

// What it would cost to give a line this color. It stops adding once it's over the limit.
fn Search.line_cost(self, goal: any Goal, index: Int, lab: Lab, seen: [Lab], limit: F64) -> F64 {
  var cost = style_cost(lab) + @lines[index].whim_cost(lab)
  for other, line in @lines {
    if cost > limit { break }
    if other == index { continue }
    if line.meets[index] {
      distance = color.ciede2000(lab, line.lab)
      cost += @meeting_cost(distance) + goal.ordinary_cost(index, other, distance)
      if cost <= limit { cost += goal.seen_cost(seen, line.seen) }
    } else {
      cost += apart_cost(lab, line.lab)
    }
  }

  cost
}

// All routes push each other apart a little, even those that never meet.
fn apart_cost(first: Lab, second: Lab) -> F64 {
  if are_plainly_unlike(first, second) { return 0.0 }
  0.5 * (-color.ciede2000(first, second) / 4.0).exp()
}

// Neighbors push harder. Falling short outweighs that, and grows so steeply that one pair isn't
// sacrificed for the rest when the minimum is out of reach.
fn Search.meeting_cost(self, distance: F64) -> F64 {
  (-distance / 8.0).exp() + 0.4 * (max(@target - distance, 0.0) / 4.0).expm1()
}

// A rough test, after CIE94, which saves most of the work in a large network.
fn are_plainly_unlike(first: Lab, second: Lab) -> Bool {
  mean_chroma = (first.chroma() + second.chroma()) / 2.0
  colorful = ((first.a - second.a).powi(2) + (first.b - second.b).powi(2))
    / (1.0 + 0.03 * mean_chroma).powi(2)
  (first.lightness - second.lightness).powi(2) + colorful > 25.0 * 25.0
}

// Left alone, the search ends at the extremes: neon, pastel and near black. This small cost keeps
// it among the colors that maps use, for as long as there's room.
fn style_cost(lab: Lab) -> F64 {
  0.0003 * outside(lab.lightness, 35.0, 75.0).powi(2)
    + 0.00005 * outside(lab.chroma(), 35.0, 75.0).powi(2)
}

// The seed gives each line a favorite hue. Otherwise, among locked colors, every seed would find
// the same few gaps, and the designer would have nothing to choose from.
fn Line.whim_cost(self, lab: Lab) -> F64 {
  favorite = @favorite else return 0.0
  0.15 * (1.0 - (lab.b.atan2(lab.a) - favorite).cos())
}

fn outside(value: F64, low: F64, high: F64) -> F64 { max(max(low - value, value - high), 0.0) }

// How good a palette is. Less is better, and each field outranks those below it. Pairs of locked
// routes are left out, since nothing can be done about them.
data Standing {
  is_under_floor: Bool = false,    // whether two lines that meet are closer than the goal allows
  worst_ordinary: Difference = 0,  // the worst ordinary shortfall, if the goal allows one
  worst_seen: Difference = 0,      // the worst color-blind shortfall
  cost: F64 = 0.0,
}

Standing is Ordered

// Every pair's floor is the minimum, so a palette that meets that beats any that doesn't, whatever
// it costs.
fn Search.usual_standing(self) -> Standing {
  var standing = Standing {}
  for index, line in @lines {
    if line.is_locked { continue }
    standing.cost += style_cost(line.lab) + line.whim_cost(line.lab)
    for position, other in @lines {
      if position >= index and not other.is_locked { continue }
      if line.meets[position] {
        distance = color.ciede2000(line.lab, other.lab)
        standing.cost += @meeting_cost(distance)
        if distance < @target { standing.is_under_floor = true }
      } else {
        standing.cost += apart_cost(line.lab, other.lab)
      }
    }
  }

  standing
}
