// Goes through a whole building, and finds what the cooperative should look at.
import graph
import ./building { Building, Metres, Spot, show_metres }
import ./escape
import ./floor { Floor, Letter, Poster }
import ./geometry { Point }
import ./walking { Router }

pub type Ways = no_way | one_way | two_ways

pub type Problem =
  | no_way_out(room: Text)
  | one_way_out(room: Text)
  | too_far(room: Text, walk: Metres)
  | stairs_lead_nowhere(Letter)
  | landing_has_no_poster(Letter)

pub fn Problem.describe(self) -> Text {
  match self {
    :no_way_out(room) => "{room} has no way out"
    :one_way_out(room) => "{room} has only one way out"
    :too_far(room, walk) => "{room} is up to {show_metres(walk)} from an exit"
    :stairs_lead_nowhere(letter) => "Stair {Char(letter)} has no stairs directly above or below"
    :landing_has_no_poster(letter) => "The landing of stair {Char(letter)} has no poster"
  }
}

table urgency(problem: Problem) -> Int {
  :no_way_out(_)            => 4
  :stairs_lead_nowhere(_)   => 3
  :one_way_out(_)           => 2
  :too_far(_, _)            => 1
  :landing_has_no_poster(_) => 0
}

pub data Finding { spot: Spot, problem: Problem }

pub type Survey {
  pub readonly findings: List<Finding> = [],   // the most urgent first
  pub readonly ways: Map<Spot, Ways> = Map(),  // for each square of floor
  pub readonly shaded: Set<Spot> = Set(),
}

// `walk` is none for a place with no way out.
pub fn is_beyond_limit(building: Building, walk: Metres?) -> Bool {
  if walk is some(length) { length > building.limit } else { true }
}

pub fn Survey.new(edit router: Router) -> Survey {
  building = router.building
  var survey = Survey {}
  for level, floor in building.floors {
    for point in floor.points_in_reading_order() {
      spot = Spot { level, point }
      tile = floor.tile(point)
      if tile is :wall | :elevator { continue }
      if is_beyond_limit(building, router.distance(spot)) { survey.shaded.add(spot) }
      if tile is :floor and not survey.ways.has(spot) { survey.add_room(edit router, spot) }
    }

    survey.add_landings(building, level)
  }

  survey.findings.sort_by(finding => -urgency(finding.problem))
  survey
}

// A room can be crossed without a door or stairs, so all its squares have as many ways out.
fn Survey.add_room(edit self, edit router: Router, start: Spot) {
  floor = router.building.floors[start.level]
  points = floor.patch(start.point)
  name = floor.room_name(points) else "An unnamed room"
  spots = points.map(point => Spot { ..start, point })
  ways: Ways = match escape.find(edit router, start) {
    :trapped => :no_way
    :one_way(_) => :one_way
    :two_ways(_, _) => :two_ways
  }

  for spot in spots { @ways[spot] = ways }
  if ways is :no_way { return @report(start, :no_way_out(name)) }

  walks = spots.map(spot => router.distance(spot) else panic("the room has a way out"))
  farthest = walks.find_max_by(walk => walk) else panic("the room holds its start")
  if ways is :one_way { @report(spots[farthest], :one_way_out(name)) }
  if is_beyond_limit(router.building, walks[farthest]) {
    @report(spots[farthest], :too_far(name, walks[farthest]))
  }
}

// A staircase has one landing on each floor that it's drawn on.
fn Survey.add_landings(edit self, building: Building, level: Size) {
  floor = building.floors[level]
  var staircases = Map<Letter, List<Spot>>()
  for point in floor.points_in_reading_order() {
    if floor.tile(point) is :stairs(letter) {
      staircases.get_or_insert(letter, []).push(Spot { level, point })
    }
  }

  served = floor.posters.filter_map(poster => landing_of(floor.value, poster))
  for letter, spots in staircases {
    if not spots.any(spot => has_flight(building, spot)) {
      @report(spots[0], :stairs_lead_nowhere(letter))
    }

    if not served.has(letter) { @report(spots[0], :landing_has_no_poster(letter)) }
  }
}

fn Survey.report(edit self, spot: Spot, take problem: Problem) {
  @findings.push(Finding { spot, problem })
}

fn has_flight(building: Building, stairs: Spot) -> Bool {
  [stairs.level - 1, stairs.level + 1].any(
    level => building.tile(Spot { ..stairs, level }) == building.tile(stairs)
  )
}

// The staircase whose landing a poster is on. That's the nearest one that opens onto the reader's
// room, directly or through a door.
pub fn landing_of(floor: Floor, poster: Poster) -> Letter? {
  nearest_first = graph.reachable([poster.reader], point => toward_stairs(floor, point))
  for point in nearest_first {
    if floor.tile(point) is :stairs(letter) { return letter }
  }

  none
}

fn toward_stairs(floor: Floor, from: Point) -> List<Point> {
  match floor.tile(from) {
    :floor => from.neighbors()
    :door | :one_way_door(_) => from.neighbors().filter(next => floor.tile(next) is not :floor)
    :outside | :wall | :stairs(_) | :elevator | :exit => []
  }
}
