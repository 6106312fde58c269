// A set of moves that's cheap to copy. A node remembers some moves for good, and its disk is backed
// up every few rounds, so copying each of them every time would slow down a long run.
import ./messages { Move }

// Copies share their pages. Moves are added as time goes by, so only the last few pages change.
const slots_per_page = 4096

pub type MoveSet { pages: Map<Int, Frozen<Set<Move>>> = Map() }

pub fn MoveSet.new() -> MoveSet { MoveSet {} }

fn page_of(move: Move) -> Int { move.gap.start / slots_per_page }

pub fn MoveSet.has(self, move: Move) -> Bool {
  not @pages.is_empty() and @pages.get(page_of(move)) is some(page) and page.has(move)
}

pub fn MoveSet.add(edit self, move: Move) {
  claim every other: Move { @has(other) == (other == move or (old self).has(other)) }

  edit page = @pages.get_or_insert_by(page_of(move), () => Frozen.of(Set()))
  _ = page.edit_value(moves => moves.add(move))
}

pub fn MoveSet.remove(edit self, move: Move) {
  claim every other: Move { @has(other) == (other != move and (old self).has(other)) }

  if @has(move) {
    _ = @pages[page_of(move)].edit_value(moves => moves.swap_remove(move))
  }
}
