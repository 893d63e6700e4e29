fn slots_at(heights: [Int]) -> List<Cut> { heights.map(y => Cut { cutter: :slot, y }) }

fn shelf_with(marks: [Percent]) -> Shelf {
  var shelf = Shelf()
  for index, mark in marks { expect shelf.enter(Entry { cuts: slots_at([index]), mark }) }
  shelf
}

test "a blue ribbon or the fifth pumpkin ends the round" {
  expect not shelf_with([]).has_ended() and not shelf_with([0, 87, 87, 60]).has_ended()
  for ended in [shelf_with([88]), shelf_with([0, 0, 0, 0, 0])] {
    expect ended.has_ended() and ended.opens_days([]) and not ended.can_enter(slots_at([9]))
  }
}

test "cuts are the same in any order and with repeats, but not with one more or one fewer" {
  var shelf = Shelf()
  expect not shelf.opens_days([]) and not shelf.can_enter([])
  expect shelf.enter(Entry { cuts: slots_at([1, 2]), mark: 40 })
  for same in [slots_at([2, 1]), slots_at([1, 2, 1])] {
    expect shelf.opens_days(same) and not shelf.can_enter(same)
  }

  for other in [slots_at([1, 1]), slots_at([1, 2, 3]), slots_at([1, 3])] {
    expect not shelf.opens_days(other) and shelf.can_enter(other)
  }
}

// With so few carvings, the same one is often entered twice.
type Height = Int where 0 <= it <= 2
type Heights = List<Height> where it.size <= 3
type Step = enter(Heights, Percent) | choose(u8)

test "a shelf agrees with a plain list, and reads back as it was saved" (steps: List<Step>) {
  var shelf = Shelf(), entered = List<(List<Bool>, Int)>(), on_card: Int? = none
  for step in steps {
    match step {
      :enter(heights, mark) => {
        carving = List.filled_by(3, y => heights.any(it => it == y))
        is_allowed = not heights.is_empty()
          and entered.size < 5
          and entered.all(it => it.0 != carving and it.1 < 88)
        expect shelf.enter(Entry { cuts: slots_at(heights.map(y => Int(y))), mark }) == is_allowed
        if is_allowed {
          on_card = entered.size
          entered.push((carving, mark))
        }
      }
      :choose(index) => {
        expect shelf.choose(index) == (index < entered.size)
        if index < entered.size { on_card = Int(index) }
      }
    }

    marks = entered.map(it => it.1)
    expect shelf.entries.map(it => Int(it.mark)) == marks and shelf.best() == (marks.max() else 0)
    expect shelf.on_card == on_card and shelf.pumpkins_left() == 5 - entered.size
    expect json.try_decode<Shelf>(json.encode(shelf)) == shelf
  }
}
