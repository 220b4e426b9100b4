// Guesses which limits will shape a fit. A wrong guess only costs time.
//
// Every change is made to mend some miss, so a piece can't move a total by more than its misses add
// up to. Each piece starts from a quota that misses, and takes in every quota beside it that has no
// more room than that. So a long chain of tight limits is found at once, and not a link at a time.

import big { Integer }
import graph { UnionFind }
import ./flow { Link }

// A piece that's growing. Its border has the nodes beside it, with the tightest first.
type Growth { miss: Integer = Integer.from_int(0), border: Heap<Size> = Heap() }

// Says which nodes some piece takes in. Each quota has a room, which is negative if it misses.
// `least_rooms` has the least that each node or one around it has, or none if there's no limit.
pub fn reached(links: [Link], rooms: [Integer?], least_rooms: [Integer?]) -> List<Bool> {
  var neighbors = List.filled(least_rooms.size, List<Size>())
  for Link { from, to, .. } in links {
    if least_rooms[from] is none or least_rooms[to] is none { continue }
    neighbors[from].push(to)
    neighbors[to].push(from)
  }

  var is_reached = List.filled(least_rooms.size, false), joined = UnionFind.new()
  var grown = List.filled(rooms.size, Growth {})
  for start in 0..rooms.size {
    if is_reached[start] or rooms[start]?.negative != true { continue }
    var growth = Growth {}
    growth.add_to_border(start, least_rooms)
    while growth.next_strained(least_rooms) is some(node) {
      if is_reached[node] { continue }
      is_reached[node] = true
      _ = joined.union(start, node)
      if rooms[node] is some(room) and room.negative { growth.miss = growth.miss.sub(room) }
      for next in neighbors[node] {
        if not is_reached[next] {
          growth.add_to_border(next, least_rooms)
        } else if joined.find(next) != joined.find(start) {
          growth.absorb(replace(edit grown[joined.find(next)], Growth {}), least_rooms)
          _ = joined.union(start, next)
        }
      }
    }

    grown[joined.find(start)] = growth
  }

  is_reached
}

fn Growth.add_to_border(edit self, node: Size, rooms: [Integer?]) {
  @border.push(node, (a, b) => is_tighter(a, b, rooms))
}

// Takes a node off the border, unless they all have more room than the piece could use.
fn Growth.next_strained(edit self, rooms: [Integer?]) -> Size? {
  if room_of(try @border.peek(), rooms).compare(@miss) > 0 { return none }
  @border.pop((a, b) => is_tighter(a, b, rooms))
}

fn Growth.absorb(edit self, take other: Growth, rooms: [Integer?]) {
  @miss = @miss.add(other.miss)

  // Moving the shorter border keeps any node from moving often.
  if other.border.size > @border.size { swap(edit @border, edit other.border) }
  for node in other.border.unordered() { @add_to_border(node, rooms) }
}

fn is_tighter(a: Size, b: Size, rooms: [Integer?]) -> Bool {
  room_of(a, rooms).compare(room_of(b, rooms)) < 0
}

fn room_of(node: Size, rooms: [Integer?]) -> read Integer {
  rooms[node] else panic("a node on a border has a limit")
}
