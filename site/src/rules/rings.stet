// A thin tip can pass between two grains and take neither, so the grains alone don't show every
// piece that's cut off. This goes by the cutters' outlines, and finds where such a tip is part of a
// ring of overlapping cuts. Any other tip is left alone, since dares' portraits depend on it.
import ./cutters { Cut }
import ./face { depth_in_face, face_grain, is_in_box, is_in_face }
import ./geometry { Outline, Point, crossing, depth_inside, meeting, shrunk }
import ./grid { grain_count, half_width, parts_a_grain, place_of }
import ./loops { Link, Stretch, has_odd_loop }

// A cut's outline, drawn in by a hair so that two which meet exactly don't touch.
data Blade { cut: Cut, outline: Outline }

fn blades_of(cuts: [Cut]) -> List<Blade> {
  cuts.map(cut => Blade { cut, outline: shrunk(cut.outline(), 1e-6) })
}

// Two blades cross. The way leads along one, from its first corner to the crossing, and then back
// along the other to its first corner.
data Joint { from: Stretch, to: Stretch, way: List<Point> }

// The grains that are inside a ring, and that only a thin tip parts from a neighbor.
pub fn ringed_grains(cuts: [Cut]) -> List<Int> {
  claim every grain in result { is_in_box(grain) }

  blades = blades_of(cuts)
  joints = joints_among(blades)
  if joints.is_empty() { return [] }

  // Ways lead on from each other round a ring. It encloses a grain just if, between them, they
  // cross the line to its right an odd number of times.
  blades
    .flat_map(blade => grains_by_tips(blade.outline))
    .filter(grain => has_odd_loop(links_round(place_of(grain), blades, joints)))
}

// Cuts that take the place are left out, so that cutting a fallen piece never brings any of it
// back.
fn links_round(place: Point, blades: [Blade], joints: [Joint]) -> List<Link> {
  sparing = cuts_sparing(place, blades)
  joints.filter(joint => joint.is_between(sparing)).map(joint => joint.link_for(place))
}

fn cuts_sparing(place: Point, blades: [Blade]) -> List<Cut> {
  blades.filter(blade => depth_inside(blade.outline, place) < 0.0).map(blade => blade.cut)
}

fn Joint.is_between(self, cuts: [Cut]) -> Bool { cuts.has(@from.cut) and cuts.has(@to.cut) }

fn Joint.link_for(self, place: Point) -> Link {
  var is_odd = false
  for index in 1..@way.size {
    if crossing(@way[index - 1], @way[index], place.y) is some(x) and x > place.x {
      is_odd = not is_odd
    }
  }

  Link { from: @from, to: @to, is_odd }
}

fn joints_among(blades: [Blade]) -> List<Joint> {
  claim every joint in result {
    any one in blades {
      any other in blades { is_among(joint, joints_of(one, other)) }
    }
  }

  claim every one in blades {
    every other in blades {
      every joint in joints_of(one, other) { is_among(joint, result) }
    }
  }

  blades.flat_map(one => blades.flat_map(other => joints_of(one, other)))
}

fn joints_of(one: Blade, other: Blade) -> List<Joint> {
  var joints = List<Joint>()
  if one.cut == other.cut { return joints }
  (mine, theirs) = (one.outline, other.outline)
  for here, a in mine {
    b = mine[(here + 1) % mine.size]
    for there, c in theirs {
      if meeting(a, b, c, theirs[(there + 1) % theirs.size]) is some(place) and is_in_face(place) {
        way = mine[..=here] + [place] + theirs[..=there].reversed()
        joints.push(Joint { from: one.stretch_from(here), to: other.stretch_from(there), way })
      }
    }
  }

  joints
}

// Each corner that's off the face begins a new stretch, and the last runs on into the first.
fn Blade.stretch_from(self, corner: Int) -> Stretch {
  require 0 <= corner < @outline.size

  breaks = @outline.count(point => not is_in_face(point))
  passed = @outline[..=corner].count(point => not is_in_face(point))
  Stretch { cut: @cut, number: if passed == breaks { 0 } else { passed } }
}

// The grains of the face that the outline passes between, without taking either.
fn grains_by_tips(outline: [Point]) -> List<Int> {
  claim every grain in result { is_in_box(grain) }

  // A tip can pass between neighbors in a row, or in a column. Swapping x and y makes the columns
  // rows, so that one search finds both.
  flipped = outline.map(point => Point { x: point.y, y: point.x })
  pairs = row_crossings(outline).map(((x, y)) => [(x, y), (x + 1, y)])
    + row_crossings(flipped).map(((y, x)) => [(x, y), (x, y + 1)])
  var grains = List<Int>()
  for pair in pairs {
    if pair.any(((x, y)) => surely_takes(outline, Point { x: F64(x), y: F64(y) })) { continue }
    for (x, y) in pair {
      if face_grain(x, y) is some(grain) and not grains.has(grain) { grains.push(grain) }
    }
  }

  grains
}

type Coordinate = Int where -half_width <= it <= half_width

// For each place where the outline crosses a row of grains, the grain to its left.
fn row_crossings(outline: [Point]) -> List<(Coordinate, Coordinate)> {
  var lefts = List<(Coordinate, Coordinate)>()
  for index, from in outline {
    to = outline[(index + 1) % outline.size]
    for y in floor_of(min(from.y, to.y))..=floor_of(max(from.y, to.y)) {
      if crossing(from, to, F64(y)) is some(x) { lefts.push((floor_of(x), y)) }
    }
  }

  lefts
}

fn floor_of(place: F64) -> Coordinate { place.floor().to_int_clamped(-half_width, half_width) }

// A bite's depths are rounded to whole parts, so a grain that's less than half a part inside a cut
// is rounded onto its edge, and stays. This depth is safely more than that, and comes to 0.01
// grains.
const sure_depth = 0.64 / F64(parts_a_grain)

fn surely_takes(outline: [Point], place: Point) -> Bool {
  is_in_face(place) and min(depth_inside(outline, place), depth_in_face(place)) > sure_depth
}

// The rest of this file is the proof.

spec fn is_among(joint: Joint, joints: [Joint]) -> Bool {
  any other in joints { identical(joint, other) }
}

// Another cut never breaks a ring.
pub proof fn cutting_keeps_rings(cuts: [Cut], more: [Cut], grain: Int) {
  require every cut in cuts { more.has(cut) }
  require 0 <= grain < grain_count
  claim if ringed_grains(cuts) returns before and ringed_grains(more) returns after {
    after.has(grain) or not before.has(grain)
  }

  if ringed_grains(cuts) returns before and ringed_grains(more) returns _ and before.has(grain) {
    (few, many) = (blades_of(cuts), blades_of(more))
    prove every blade in few {
      any other in many { identical(blade, other) }
    }

    prove every joint in joints_among(few) { is_among(joint, joints_among(many)) }
    prove many.flat_map(blade => grains_by_tips(blade.outline)).has(grain)
    place = place_of(grain)
    (links, more_links) =
      (links_round(place, few, joints_among(few)), links_round(place, many, joints_among(many)))
    links_are_kept(place, few, joints_among(few), many, joints_among(many))
    loops.more_links_keep_loops(links, more_links)
  }
}

proof fn links_are_kept(place: Point, few: [Blade], joints: [Joint], many: [Blade], more: [Joint]) {
  require every joint in joints { is_among(joint, more) }
  require every blade in few {
    any other in many { identical(blade, other) }
  }

  claim every link in links_round(place, few, joints) { links_round(place, many, more).has(link) }

  prove every cut in cuts_sparing(place, few) { cuts_sparing(place, many).has(cut) }
  prove every joint in more {
    if joint.is_between(cuts_sparing(place, few)) {
      links_round(place, many, more).has(joint.link_for(place))
    }
  }
}
