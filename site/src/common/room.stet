// How much room a run's logger has, and what a form or the ticks would take of it.
import ../../../share/logger { Need, plain_load }
import ../../../src/desk { Desk }

// What approving these needs together would add.
pub fn cost_of(board: Desk, wanted: [Need]) -> Int {
  claim result == plain_load(board.channels + wanted) - plain_load(board.channels)

  logger.extra_cost(board.channels, wanted)
}

// The load once those of these requests that are approved have come off, and the others gone on.
pub fn load_after_swap(board: Desk, ids: [Text]) -> Int {
  // `the_load_shown_is_what_a_swap_gives`, in src/desk.stet, goes on from this.
  spec left_on = board.requests.filter(it => (it.entry.status is :approved) != ids.has(it.entry.id))
  claim result == plain_load(left_on.flat_map(it => it.entry.ask.needs[..]))

  listed = board.requests.filter(it => (it.entry.status is :approved) != ids.has(it.entry.id))
  logger.load(listed.flat_map(it => it.entry.ask.needs))
}

pub fn free_room(board: Desk) -> Int { board.run.details.capacity - board.run.load }

// `left` is what would be free, and is negative if there's no room. "That fits" reads as a promise,
// so don't have this say it of what's ruled out for some other reason.
pub view RoomLeft(left: Int) {
  if left < 0 {
    <span class="danger">"That's {(-left).with_commas()} more than there's room for."</span>
  } else {
    <span>"That fits, and leaves {left.with_commas()} free."</span>
  }
}
