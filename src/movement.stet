// Finds the way through a run of chords in which the inner parts move least.
import ./note { Grip }

// What the two inner parts play for one chord. A pan with none of the chord's notes has no grip.
pub data Voicing { second: Grip?, cello: Grip? }

// The rule for movement, which the claims keep apart from the code that measures it.
spec fn moved(from: Grip?, to: Grip?) -> Int {
  if from is some(a) and to is some(b) {
    max(a.low - b.low, b.low - a.low) + max(a.high - b.high, b.high - a.high)
  } else {
    0
  }
}

// The semitones that all four sticks travel, from the voicing at `from` to the last.
pub spec fn total(voicings: [Voicing], from: Int) -> Int {
  if from < 0 or from + 1 >= voicings.size { return 0 }
  moved(voicings[from].second, voicings[from + 1].second)
    + moved(voicings[from].cello, voicings[from + 1].cello)
    + total(voicings, from + 1)
}

pub spec fn picks_from(options: [List<Voicing>], voicings: [Voicing]) -> Bool {
  voicings.size == options.size and every at in 0..options.size { options[at].has(voicings[at]) }
}

// Picks one of each chord's options, so that the sticks travel least.
pub fn least_moving(options: [List<Voicing>]) -> List<Voicing> {
  require options.all(choices => choices.size > 0)
  claim picks_from(options, result)
  claim every other: [Voicing] {
    if picks_from(options, other) { total(result, 0) <= total(other, 0) }
  }

  route = smoothest(options)
  picked = List.filled_by(options.size, at => options[at][route[at]])
  proof travel_is_total(options, route, picked, 0)
  prove every other: [Voicing] {
    if picks_from(options, other) { total(picked, 0) <= total(other, 0) }
  } by {
    if picks_from(options, other) { travel_is_total(options, route_of(options, other), other, 0) }
  }

  picked
}

// The semitones that both sticks move. Going to or from a rest isn't a move.
fn stick_movement(from: Grip?, to: Grip?) -> Int {
  (some(a), some(b)) = (from, to) else return 0
  (a.low - b.low).abs() + (a.high - b.high).abs()
}

fn distance(from: Voicing, to: Voicing) -> Int {
  claim result == moved(from.second, to.second) + moved(from.cello, to.cello)

  stick_movement(from.second, to.second) + stick_movement(from.cello, to.cello)
}

// A route picks one of each chord's options, by its index.
spec fn is_route(options: [List<Voicing>], route: [Int]) -> Bool {
  route.size == options.size and every at in 0..route.size { 0 <= route[at] < options[at].size }
}

// The movement along a route, from the chord at `from` to the last.
spec fn travel(options: [List<Voicing>], route: [Int], from: Int) -> Int {
  if not is_route(options, route) or from < 0 or from + 1 >= route.size { return 0 }
  distance(options[from][route[from]], options[from + 1][route[from + 1]])
    + travel(options, route, from + 1)
}

// The least movement from one voicing to the end of the song, and the option to take next for that.
data Plan { cost: Int, next: Int }

spec fn is_best(plan: Plan, from: Voicing, choices: [Voicing], ahead: [Plan]) -> Bool {
  ahead.size == choices.size
    and 0 <= plan.next < choices.size
    and plan.cost == distance(from, choices[plan.next]) + ahead[plan.next].cost
    and every other in 0..choices.size {
      plan.cost <= distance(from, choices[other]) + ahead[other].cost
    }
}

fn best_plan(from: Voicing, choices: [Voicing], ahead: [Plan]) -> Plan {
  require choices.size > 0, ahead.size == choices.size
  claim is_best(result, from, choices, ahead)

  var best = Plan { cost: distance(from, choices[0]) + ahead[0].cost, next: 0 }
  for next in 1..choices.size {
    cost = distance(from, choices[next]) + ahead[next].cost
    if cost < best.cost { best = Plan { cost, next } }
  }

  best
}

// The plans are right for the chord at `first` and for all that follow it.
spec fn is_planned(options: [List<Voicing>], plans: [List<Plan>], first: Int) -> Bool {
  first >= 0
    and plans.size == options.size
    and every at in first..options.size { plans[at].size == options[at].size }
    and every at in first..options.size {
      every pick in 0..options[at].size {
        if at + 1 == options.size {
          plans[at][pick].cost == 0
        } else {
          is_best(plans[at][pick], options[at][pick], options[at + 1], plans[at + 1])
        }
      }
    }
}

// Works back from the last chord, since a move that looks small may lead to a large one later.
fn plan_all(options: [List<Voicing>]) -> List<List<Plan>> {
  require options.size > 0, options.all(choices => choices.size > 0)
  claim is_planned(options, result, 0)

  var plans = options.map(choices => List.filled(choices.size, Plan { cost: 0, next: 0 }))
  for at in reverse 0..options.size - 1 {
    // Every later chord already has its best plans, so this one need only look one chord ahead.
    invariant is_planned(options, plans, at)

    plans[at] = options[at].map(from => best_plan(from, options[at + 1], plans[at + 1]))
  }

  plans
}

// Of equally smooth routes, it takes the one that uses earlier options sooner.
fn smoothest(options: [List<Voicing>]) -> List<Int> {
  require options.all(choices => choices.size > 0)
  claim is_route(options, result)
  claim every other: [Int] {
    if is_route(options, other) { travel(options, result, 0) <= travel(options, other, 0) }
  }

  if options.is_empty() { return [] }
  plans = plan_all(options)
  first = plans[0].find_min_by(plan => plan.cost) else panic("the first chord has an option")
  var route: List<Int> = [first]
  for at in 1..options.size { route.push(plans[at - 1][route[at - 1]].next) }

  // This route costs just what its first plan says, and no route costs less than its own does.
  proof plan_is_met(options, plans, route, 0)
  prove every other: [Int] {
    if is_route(options, other) { plans[0][other[0]].cost <= travel(options, other, 0) }
  } by {
    if is_route(options, other) { nothing_beats_plan(options, plans, other, 0) }
  }

  route
}

spec fn follows(plans: [List<Plan>], route: [Int]) -> Bool {
  route.size <= plans.size and every at in 1..route.size {
    0 <= route[at - 1] < plans[at - 1].size and route[at] == plans[at - 1][route[at - 1]].next
  }
}

proof fn plan_is_met(options: [List<Voicing>], plans: [List<Plan>], route: [Int], at: Int) {
  require is_planned(options, plans, 0), is_route(options, route), follows(plans, route)
  require 0 <= at < route.size
  claim travel(options, route, at) == plans[at][route[at]].cost
  decreases route.size - at

  if at + 1 < route.size { plan_is_met(options, plans, route, at + 1) }
}

proof fn nothing_beats_plan(options: [List<Voicing>], plans: [List<Plan>], route: [Int], at: Int) {
  require is_planned(options, plans, 0), is_route(options, route), 0 <= at < route.size
  claim plans[at][route[at]].cost <= travel(options, route, at)
  decreases route.size - at

  if at + 1 < route.size { nothing_beats_plan(options, plans, route, at + 1) }
}

spec fn route_of(options: [List<Voicing>], voicings: [Voicing]) -> [Int] {
  if voicings.size != options.size { return [] }
  range_list(0, options.size).map(at => options[at].find(voicings[at]) else 0)
}

proof fn travel_is_total(options: [List<Voicing>], route: [Int], voicings: [Voicing], at: Int) {
  require is_route(options, route), voicings.size == route.size, at >= 0
  require every each in 0..route.size { voicings[each] == options[each][route[each]] }
  claim travel(options, route, at) == total(voicings, at)
  decreases route.size - at

  if at + 1 < route.size { travel_is_total(options, route, voicings, at + 1) }
}
