// The state of the interface. There are no ports here, so the caller says what time it is.
import ./board { Board }
import ./drill { Drill }

// Something that stands in the way of the all clear.
pub type Item = person(badge: Text) | problem(Text)

pub data App {
  drill: Drill,
  // The list changes under the cursor, so the cursor follows its item. The row is for when that
  // item has gone.
  selected: Item? = none,
  selected_row: Size = 0,
  save_failure: Text? = none,
}

// Questions come first, since they need a decision. Then come those with nowhere to go.
pub fn outstanding(board: Board) -> List<Item> {
  var ranked = board.problems.map(problem => (0, Item.problem(problem)))
  for badge, known in board.muster.people {
    rank = match known.status() {
      :disputed => 1
      :stray => 2
      :missing => if known.place is none { 3 } else { 4 }
      :accounted | :ashore => continue
    }

    ranked.push((rank, :person(badge)))
  }

  ranked.sorted_by(((rank, _)) => rank).map(((_, item)) => item)
}

pub fn App.cursor(self, items: [Item]) -> Size {
  items.find_where(item => @selected == item) else @selected_row
}

pub fn App.select(edit self, items: [Item], row: Size) {
  (@selected, @selected_row) = (items.get(row), row)
}
