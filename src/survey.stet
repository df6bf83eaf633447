// Goes through a whole building, and finds what the cooperative should look at.
part proofs/survey

import graph
import ./building { Building, Length, Metres, Spot, show_metres }
import ./escape
import ./floor { Floor, Letter, Poster, spreads_from }
import ./geometry { Point, is_beside }
import ./poster_rules
import ./reach
import ./rules { Walk }
import ./walking { Router }

pub type Ways = no_way | one_way | two_ways

pub type Problem =
  | no_way_out(room: Text)
  | one_way_out(room: Text)
  | too_far(room: Text, walk: Metres)
  | no_extinguisher(room: Text)
  | far_from_extinguisher(room: Text, walk: Metres)
  | stairs_lead_nowhere(Letter)
  | landing_has_no_poster(Letter)

pub fn Problem.describe(self) -> Text {
  match self {
    :no_way_out(room) => "{room} has no way out"
    :one_way_out(room) => "{room} has only one way out"
    :too_far(room, walk) => "{room} is up to {show_metres(walk)} from an exit"
    :no_extinguisher(room) => "{room} has no extinguisher in reach"
    :far_from_extinguisher(room, walk) => "{room} is up to {show_metres(walk)} from an extinguisher"
    :stairs_lead_nowhere(letter) => "Stair {Char(letter)} has no stairs directly above or below"
    :landing_has_no_poster(letter) => "The landing of stair {Char(letter)} has no poster"
  }
}

table urgency(problem: Problem) -> Int {
  :no_way_out(_)                                      => 5
  :stairs_lead_nowhere(_)                             => 4
  :one_way_out(_)                                     => 3
  :too_far(_, _)                                      => 2
  :no_extinguisher(_) or :far_from_extinguisher(_, _) => 1
  :landing_has_no_poster(_)                           => 0
}

pub data Finding { spot: Spot, problem: Problem }

pub type Survey {
  pub readonly findings: List<Finding> = [],   // the most urgent first
  pub readonly ways: Map<Spot, Ways> = Map(),  // for each square of floor
  pub readonly shaded: Set<Spot> = Set(),
}

pub spec fn Ways.are_those_from(self, building: Building, spot: Spot) -> Bool {
  opaque
  (self is :no_way) == rules.has_no_way_out(building, spot)
    and (self is :two_ways) == rules.has_two_ways_out(building, spot)
}

// Every square of floor is listed with the ways out that it has, and a place is shaded just when no
// walk out from it is within the limit.
pub spec fn Survey.is_true_of(self, building: Building) -> Bool {
  opaque
  every spot: Spot {
    (if building.tile(spot) is :floor {
      @ways.get(spot) is some(ways) and ways.are_those_from(building, spot)
    })
      and (if rules.can_stand(building, spot) {
        @shaded.has(spot) != rules.is_within_limit(building, spot)
      })
  }
}

// `walk` is none for a place with no way out.
pub fn is_beyond_limit(building: Building, walk: Metres?) -> Bool {
  if walk is some(length) { length > building.limit } else { true }
}

pub fn Survey.new(edit router: Router) -> Survey {
  claim identical(router.building, old router.building)
  claim result.is_true_of(router.building)

  building = router.building
  var survey = Survey {}
  for level, floor in building.floors {
    invariant identical(router.building, building) and survey.has_no_mistake(building)
    invariant every spot: Spot {
      if spot.level < level { survey.covers(building, spot) }
    }

    points = floor.points_in_reading_order()
    for index, point in points {
      invariant identical(router.building, building) and survey.has_no_mistake(building)
      invariant every spot: Spot {
        if spot.level < level or (spot.level == level and points[..index].has(spot.point)) {
          survey.covers(building, spot)
        }
      }

      survey.add_square(edit router, Spot { level, point })
    }

    survey.add_landings(building, level)
    if building.extinguisher_limit is some(limit) {
      survey.findings.append(short_of_extinguishers(building, level, limit))
    }
  }

  survey.findings.sort_by(finding => -urgency(finding.problem))
  survey
}

fn Survey.add_square(edit self, edit router: Router, spot: Spot) {
  proved require @has_no_mistake(router.building)
  claim identical(router.building, old router.building)
  claim @has_no_mistake(router.building) and @covers(router.building, spot)
  claim every other: Spot {
    if (old self).covers(router.building, other) { @covers(router.building, other) }
  }

  tile = router.building.tile(spot)
  if tile is :wall | :elevator { return }
  if is_too_far(edit router, spot) { @shaded.add(spot) }
  if tile is :floor and not @ways.has(spot) { @add_room(edit router, spot) }
}

fn is_too_far(edit router: Router, spot: Spot) -> Bool {
  claim result != rules.is_within_limit(router.building, spot)

  walk = router.distance(spot)
  is_beyond_limit(router.building, walk)
}

// A room can be crossed without a door or stairs, so all its squares have as many ways out.
fn Survey.add_room(edit self, edit router: Router, start: Spot) {
  proved require router.building.tile(start) is :floor
  claim identical(router.building, old router.building) and identical(@shaded, old @shaded)
  claim @ways.has(start) and every spot, _ in old @ways { @ways.has(spot) }
  claim every spot, ways in @ways {
    (old @ways).get(spot) == ways or ways.are_those_from(router.building, spot)
  }

  floor = router.building.floors[start.level]
  points = floor.patch(start.point)
  name = name_of(floor.value, points)
  spots = points.map(point => Spot { ..start, point })
  ways = count_ways(edit router, start)
  proof room_has_same_ways(router.building, start, points.keys(), points.size, ways)
  prove every spot in spots { ways.are_those_from(router.building, spot) }
  for spot in spots { @ways[spot] = ways }
  if ways is :no_way { return @report(start, :no_way_out(name)) }

  walks = spots.map(spot => router.distance(spot) else panic("the room has a way out"))
  farthest = walks.find_max_by(walk => walk) else panic("the room holds its start")
  if ways is :one_way { @report(spots[farthest], :one_way_out(name)) }
  if is_beyond_limit(router.building, walks[farthest]) {
    @report(spots[farthest], :too_far(name, walks[farthest]))
  }
}

fn name_of(floor: Floor, room: Set<Point>) -> Text { floor.room_name(room) else "An unnamed room" }

// The rooms of one floor that have no extinguisher in reach, or a square that's too far from one.
fn short_of_extinguishers(building: Building, level: Size, limit: Length) -> List<Finding> {
  floor = building.floors[level].value
  extinguishers = floor.equipment.filter_map((point, kind) => {
    if kind is :extinguisher { Spot { level, point } } else { none }
  })

  steps = reach.steps_to_nearest(building, extinguishers)
  var findings = List<Finding>(), seen = Set<Point>()
  for start in floor.points_in_reading_order() {
    if floor.tile(start) is not :floor or seen.has(start) { continue }
    room = floor.patch(start)
    seen.add_all(room)
    name = name_of(floor, room)
    spots = room.map(point => Spot { level, point })

    // A room's squares are all in reach of each other, so one speaks for the rest.
    if not steps.has(spots[0]) {
      findings.push(Finding { spot: spots[0], problem: :no_extinguisher(name) })
      continue
    }

    worst = spots.max_by(spot => steps[spot]) else panic("the room holds its start")
    walk = building.square * steps[worst]
    if walk > limit {
      findings.push(Finding { spot: worst, problem: :far_from_extinguisher(name, walk) })
    }
  }

  findings
}

fn count_ways(edit router: Router, start: Spot) -> Ways {
  claim result.are_those_from(router.building, start)

  if escape.shortest_leaves_a_second(edit router, start) { return :two_ways }
  match escape.find(edit router, start) {
    :trapped => :no_way
    :one_way(only) => {
      prove rules.is_escape(router.building, start, Walk { spots: only.spots }.spots)
      :one_way
    }
    :two_ways(first, second) => {
      prove rules.are_two_ways(
        router.building,
        start,
        Walk { spots: first.spots }.spots,
        Walk { spots: second.spots }.spots,
      )
      :two_ways
    }
  }
}

// A staircase has one landing on each floor that it's drawn on.
fn Survey.add_landings(edit self, building: Building, level: Size) {
  floor = building.floors[level]
  var staircases = Map<Letter, List<Spot>>()
  for point in floor.points_in_reading_order() {
    if floor.tile(point) is :stairs(letter) {
      staircases.get_or_insert(letter, []).push(Spot { level, point })
    }
  }

  served = floor.posters.filter_map(poster => landing_of(floor.value, poster))
  for letter, spots in staircases {
    if not spots.any(spot => has_flight(building, spot)) {
      @report(spots[0], :stairs_lead_nowhere(letter))
    }

    if not served.has(letter) { @report(spots[0], :landing_has_no_poster(letter)) }
  }
}

fn Survey.report(edit self, spot: Spot, take problem: Problem) {
  @findings.push(Finding { spot, problem })
}

fn has_flight(building: Building, stairs: Spot) -> Bool {
  [stairs.level - 1, stairs.level + 1].any(
    level => building.tile(Spot { ..stairs, level }) == building.tile(stairs)
  )
}

// The staircase whose landing a poster is on. That's the one straight behind the door that it hangs
// on, or else the nearest that opens onto the reader's room, directly or through a door.
pub fn landing_of(floor: Floor, poster: Poster) -> Letter? {
  claim poster_rules.counts_for_own_door(floor, poster, result)

  if floor.tile(poster.ahead()) is :door | :one_way_door(_)
      and floor.tile(poster.ahead().step(poster.facing)) is :stairs(behind) {
    return behind
  }

  nearest_first = graph.reachable([poster.reader], point => toward_stairs(floor, point))
  for point in nearest_first {
    if floor.tile(point) is :stairs(letter) { return letter }
  }

  none
}

fn toward_stairs(floor: Floor, from: Point) -> List<Point> {
  match floor.tile(from) {
    :floor => from.neighbors()
    :door | :one_way_door(_) => from.neighbors().filter(next => floor.tile(next) is not :floor)
    :outside | :wall | :stairs(_) | :elevator | :exit => []
  }
}
