// The carver's bench, which has the cuts that have been made and the cutter that's in hand.
import ./cutters { Cut, Cutter }
import ./geometry { Point, depth_inside }

pub type Bench {
  pub readonly cutters: List<Cutter>,
  pub readonly limit: Size,
  pub readonly cuts: List<Cut> = [],
  pub readonly hand: Cut,
  // The cutter in hand may still be sitting in a cut, which then moves and turns with it.
  pub readonly selected: Size? = none,
}
  // A carving never has more cuts than its round allows, or one from another round's cutter.
  claim @cuts.size <= @limit
  claim every cut in @cuts { @cutters.has(cut.cutter) }
  claim @cutters.has(@hand.cutter)
  claim if @selected is some(index) { @cuts.get(index) == @hand }
  // Nothing that's done at the bench gets it another cutter, or more cuts to make.
  claim every method { @cutters == old @cutters and @limit == old @limit }

// Saved cuts may be from anywhere, so those that the round doesn't allow are left out.
pub fn Bench.new(cutters: [Cutter], limit: Size, cuts: [Cut]) -> Bench {
  require not cutters.is_empty()
  claim result.cutters == cutters and result.limit == limit

  // A carving that keeps to the round loses nothing.
  claim if cuts.size <= limit and every cut in cuts { cutters.has(cut.cutter) } {
    result.cuts == cuts
  }

  var allowed = cuts.filter(cut => cutters.has(cut.cutter))
  allowed.truncate(limit)
  unused = cutters.first_where(cutter => not allowed.any(cut => cut.cutter == cutter))
  Bench { cutters, limit, cuts: allowed, hand: Cut { cutter: unused else cutters[0] } }
}

pub fn Bench.is_full(self) -> Bool { @cuts.size == @limit }

pub fn Bench.pick_up(edit self, cutter: Cutter) {
  claim @cuts == old @cuts

  if not @cutters.has(cutter) { return }
  @selected = none
  @hand = Cut { cutter }
}

pub fn Bench.select(edit self, index: Int) {
  claim @cuts == old @cuts
  claim if 0 <= index < @cuts.size { @selected == index }

  @hand = @cuts.get(index) else return
  @selected = index
}

pub fn Bench.let_go(edit self) {
  claim @cuts == old @cuts and @hand == old @hand

  @selected = none
}

// Makes a new cut with the cutter in hand, unless there are none left.
pub fn Bench.stamp(edit self, place: Point) {
  claim @cuts
    == if old @cuts.size == @limit {
      old @cuts
    } else {
      old @cuts + [(old @hand).moved_near(place)]
    }

  @add(@hand.moved_near(place))
}

pub fn Bench.can_mirror(self) -> Bool {
  // Mirroring never spends a cut on the hole that another has made.
  claim if result {
    every cut in @cuts { not cut.is_same_hole(@hand.mirrored()) }
  }

  // With a cut to spare, it's allowed whenever the place across the face is free.
  claim if @selected is not none and @cuts.size < @limit {
    result or any cut in @cuts { cut.x == -@hand.x and cut.y == @hand.y }
  }

  @selected is not none
    and not @is_full()
    and not @cuts.any(cut => cut.is_same_hole(@hand.mirrored()))
}

pub fn Bench.mirror(edit self) {
  claim @cuts == if old @can_mirror() { old @cuts + [(old @hand).mirrored()] } else { old @cuts }

  if @can_mirror() { @add(@hand.mirrored()) }
}

fn Bench.add(edit self, cut: Cut) {
  if @is_full() or not @cutters.has(cut.cutter) { return }
  @selected = @cuts.size
  @cuts.push(cut)
  @hand = cut
}

// Gives the cutter in hand this place, turn and size.
pub fn Bench.adjust(edit self, pose: Cut) {
  claim @cuts.size == old @cuts.size
  claim every index, cut in old @cuts { index == @selected or @cuts[index] == cut }
  claim @selected == old @selected and @hand == Cut { ..pose, cutter: old @hand.cutter }

  @hand = Cut { ..pose, cutter: @hand.cutter }
  if @selected is some(index) { @cuts[index] = @hand }
}

pub fn Bench.remove(edit self) {
  claim @cuts == if old @selected is some(gone) { (old @cuts).without(gone) } else { old @cuts }

  index = @selected.take() else return
  _ = @cuts.remove(index)
}

// The cut that's under the pointer. Where they overlap, it's the selected one, or else the latest.
pub fn Bench.cut_at(self, point: Point) -> Int? {
  if @selected is some(index) and is_under(@hand, point) { return index }
  @cuts.find_last_where(cut => is_under(cut, point))
}

// A near miss counts, since some cuts are thin.
fn is_under(cut: Cut, point: Point) -> Bool { depth_inside(cut.outline(), point) > -2.0 }
