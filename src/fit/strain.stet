// Guesses which limits will shape a fit. A wrong guess only costs time.
//
// Every change is made to mend some miss, so a piece can't move a total by more than its misses add
// up to. Each piece starts from a quota that misses, and takes in every quota beside it that has no
// more room than that. So a long chain of tight limits is found at once, and not a link at a time.

import big { Integer }
import graph { UnionFind }

// A piece that's growing. Its border has the quotas beside it, with the tightest first.
type Growth { miss: Integer = Integer.from_int(0), border: Heap<Size> = Heap() }

// The pieces so far. Each is kept under the quota that stands for it in `joined`.
type Search {
  rooms: [Integer?],
  least_rooms: [Integer?],
  is_reached: List<Bool>,
  joined: UnionFind,
  grown: List<Growth>,
}

// Says which quotas some piece takes in. Each has a room, which is negative if it misses.
// `least_rooms` has the least that each quota or one around it has, or none if there's no limit.
pub fn reached(joins: [(Size, Size)], rooms: [Integer?], least_rooms: [Integer?]) -> List<Bool> {
  neighbors = limited_neighbors(joins, least_rooms)
  var search = Search {
    rooms,
    least_rooms,
    is_reached: List.filled(least_rooms.size, false),
    joined: UnionFind.new(),
    grown: List.filled(rooms.size, Growth {}),
  }

  for start, room in rooms {
    if room?.negative == true and not search.is_reached[start] { search.grow(start, neighbors) }
  }

  search.is_reached
}

// Lists the quotas beside each one, leaving out any that's under no limit.
fn limited_neighbors(joins: [(Size, Size)], least_rooms: [Integer?]) -> List<List<Size>> {
  var neighbors = List.filled(least_rooms.size, List<Size>())
  for (from, to) in joins {
    if least_rooms[from] is none or least_rooms[to] is none { continue }
    neighbors[from].push(to)
    neighbors[to].push(from)
  }

  neighbors
}

// Grows a piece from this quota, until all that's beside it has room to spare.
fn Search.grow(edit self, start: Size, neighbors: [List<Size>]) {
  var growth = Growth {}
  growth.add_to_border(start, @least_rooms)
  while growth.next_strained(@least_rooms) is some(quota) {
    if not @is_reached[quota] { @take_in(quota, neighbors[quota], start, edit growth) }
  }

  @grown[@joined.find(start)] = growth
}

// Adds a quota to the piece that began at `start`, along with any earlier piece that's beside it.
fn Search.take_in(edit self, quota: Size, neighbors: [Size], start: Size, edit growth: Growth) {
  @is_reached[quota] = true
  _ = @joined.union(start, quota)
  if @rooms[quota] is some(room) and room.negative { growth.miss = growth.miss.sub(room) }
  for next in neighbors {
    if not @is_reached[next] {
      growth.add_to_border(next, @least_rooms)
    } else if @joined.find(next) != @joined.find(start) {
      other = @joined.find(next)
      growth.absorb(replace(edit @grown[other], Growth {}), @least_rooms)
      _ = @joined.union(start, next)
    }
  }
}

fn Growth.add_to_border(edit self, quota: Size, least_rooms: [Integer?]) {
  @border.push(quota, (a, b) => is_tighter(a, b, least_rooms))
}

// Takes a quota off the border, unless they all have more room than the piece could use.
fn Growth.next_strained(edit self, least_rooms: [Integer?]) -> Size? {
  if least_room_of(try @border.peek(), least_rooms).compare(@miss) > 0 { return none }
  @border.pop((a, b) => is_tighter(a, b, least_rooms))
}

fn Growth.absorb(edit self, take other: Growth, least_rooms: [Integer?]) {
  @miss = @miss.add(other.miss)

  // Moving the shorter border keeps any quota from moving often.
  if other.border.size > @border.size { swap(edit @border, edit other.border) }
  for quota in other.border.unordered() { @add_to_border(quota, least_rooms) }
}

fn is_tighter(a: Size, b: Size, least_rooms: [Integer?]) -> Bool {
  least_room_of(a, least_rooms).compare(least_room_of(b, least_rooms)) < 0
}

fn least_room_of(quota: Size, least_rooms: [Integer?]) -> read Integer {
  least_rooms[quota] else panic("a quota on a border has a limit")
}
