// The state of the interface. There are no ports here, so the caller says what time it is.
import ./board { Board, Order, Places }
import ./drill { Drill }
import ./muster { Muster }
import ./search { standing }
import ./wording { count_of_places, load, refusal, station_name }

// A row of a list, on which there can be a ruling.
pub type Item = person(badge: Text) | problem(Text) | party(Size)

// A ruling holds its own item and choices, so news that comes while it's open can't turn it on
// someone else, or into another ruling.
pub type Menu = stations | places | ruling(Item, List<Choice>)

pub type Action = give(Order) | ask_for_places(station: Size)

// A long label is cut short, so that the `figure` beside it is shown whole.
pub data Choice { label: Text, figure: Text? = none, action: Action }

const most_digits = 4

// A station's new number of places, as far as it has been typed.
pub data Typing { station: Size, digits: Text = "" }

pub table Page | key: Char | title: Str {
  overview     | '1'       | "Board"
  everyone     | '2'       | "Everyone"
  duties       | '3'       | "Duties"
  timeline     | '4'       | "Timeline"
}

pub data App {
  drill: Drill,
  page: Page = :overview,
  menu: Menu? = none,
  // Row 0 cancels, so that Enter pressed twice decides nothing. Row n is choice n - 1.
  menu_row: Size = 0,
  typing: Typing? = none,
  // The list changes under the cursor, so the cursor follows its item. The row is for when that
  // item has gone.
  selected: Item? = none,
  selected_row: Size = 0,
  save_failure: Text? = none,
  // Why the last order sent nobody. It's shown until another menu or page is opened.
  refusal: Text? = none,
}

// What stands in the way of the all clear. Parties come first, and then questions, since they need
// a decision. Then come those with nowhere to go.
pub fn outstanding(board: Board) -> List<Item> {
  var ranked = board.problems.map(problem => (0, Item.problem(problem)))
  for badge, known in board.muster.people {
    rank = match known.status() {
      :disputed => 1
      :stray => 2
      :missing => if known.place is none { 3 } else { 4 }
      :accounted | :ashore => continue
    }

    ranked.push((rank, :person(badge)))
  }

  parties = board.muster.parties_out()
    .sorted_by(party => standing(board.muster, party) is not :overdue)
    .map(party => Item.party(party))
  parties + ranked.sorted_by(((rank, _)) => rank).map(((_, item)) => item)
}

pub fn everyone(board: Board) -> List<Item> {
  people = board.muster.people
  people.keys().sorted_by(badge => people[badge].member.name[..]).map(badge => Item.person(badge))
}

pub fn App.turn_to(edit self, page: Page) {
  (@page, @selected, @selected_row, @refusal) = (page, none, 0, none)
}

pub fn App.cursor(self, items: [Item]) -> Size {
  items.find_where(item => @selected == item) else @selected_row
}

pub fn App.select(edit self, items: [Item], row: Size) {
  (@selected, @selected_row) = (items.get(row), row)
}

pub fn App.open_menu(edit self, take menu: Menu) { (@menu, @menu_row, @refusal) = (menu, 0, none) }

pub fn App.open_ruling(edit self, item: Item) {
  @open_menu(:ruling(item, rulings(@drill.board.muster, item)))
}

pub fn App.choose(edit self, row: Size, now: Moment) {
  menu = @menu.take() else return
  if row == 0 { return }
  match choices(@drill.board, menu)[row - 1].action {
    :give(order) => {
      @drill.catch_up(now)
      if order is :search(target) { @refusal = refusal(@drill.board, target) }
      @drill.decide(order, now)
    }
    :ask_for_places(station) => @typing = Typing { station }
  }
}

pub fn App.type_digit(edit self, digit: Char) {
  if edit @typing is some(typing) and typing.digits.size < most_digits {
    typing.digits.push_char(digit)
  }
}

pub fn App.erase_digit(edit self) {
  if edit @typing is some(typing) { _ = typing.digits.pop() }
}

pub fn App.enter_places(edit self, now: Moment) {
  Typing { station, digits } = @typing.take() else return
  if digits.is_empty() { return }
  places: Places = digits.to_int() else panic("only digits can be typed")
  if places != @drill.board.muster.stations[station].capacity {
    @drill.decide(:set_places(station, places), now)
  }
}

// A station has the same number in every menu, and the choices don't move while one is open.
pub fn choices(board: Board, menu: Menu) -> List<Choice> {
  muster = board.muster
  match menu {
    :stations => List.filled_by(muster.stations.size, station => {
      if muster.closed.has(station) {
        ordering("Reopen {station_name(muster, station)}", :reopen(station))
      } else {
        ordering("Close {station_name(muster, station)} ({load(muster, station)})", :close(station))
      }
    })
    :places => List.filled_by(muster.stations.size, station => Choice {
      label: station_name(muster, station),
      figure: count_of_places(muster.stations[station].capacity),
      action: :ask_for_places(station),
    })
    :ruling(_, offered) => offered
  }
}

fn ordering(label: Str, order: Order) -> Choice { Choice { label, action: :give(order) } }

fn rulings(muster: Muster, item: Item) -> List<Choice> {
  match item {
    :problem(problem) => [ordering("Dismiss: it's dealt with", :dismiss(problem))]
    :party(party) => [ordering("Called in", :called_in(party))]
    :person(badge) => {
      var offered = List.filled_by(muster.stations.size, station => {
        ordering("Seen in person at {station_name(muster, station)}", :confirm(badge, station))
      })

      offered.push(ordering("Not seen: throw out their check-ins", :discount(badge)))
      if muster.people[badge].is_aboard { offered.push(ordering("Found injured", :injured(badge))) }

      // This comes and goes, so it's last, where it can't renumber the rest.
      if muster.needs_party(badge) {
        offered.push(ordering("Send a search party", :search(badge)))
      }

      offered
    }
  }
}
