// Chooses the quietest moment for a move.
import ./calendar { Reward }

// `start` is a position in the lists that were searched.
pub data Choice { start: Size, missed_reward: Int }

pub spec fn is_available(is_taken: [Bool], start: Int, length: Int) -> Bool {
  0 <= start
    and start + length <= is_taken.size
    and every slot in start..start + length { not is_taken[slot] }
}

// Finds the `length` slots in a row, none of them taken, whose rewards add up to the least.
pub fn cheapest_gap(rewards: [Reward], is_taken: [Bool], length: Size) -> Choice? {
  require rewards.size == is_taken.size, length >= 1

  // The gap that's chosen is available, and its cost is stated correctly.
  claim if result is some(best) {
    is_available(is_taken, best.start, length)
      and best.missed_reward == rewards[best.start..best.start + length].sum()
  }

  // If any gap is available, one is chosen that's cheaper, or else as cheap and no later.
  claim every start in 0..rewards.size {
    if is_available(is_taken, start, length) { is_no_worse(result, rewards, start, length) }
  }

  var best: Choice? = none
  var start = 0, cost = 0  // The window is start..slot, and holds no slot that's taken.
  for slot in 0..rewards.size {
    // The window is still too short to be a gap.
    invariant 0 <= start <= slot and slot - start < length
    invariant cost == rewards[start..slot].sum()
    invariant every inside in start..slot { not is_taken[inside] }

    // The window starts as early as it can.
    invariant start == 0 or slot - start == length - 1 or is_taken[start - 1]
    invariant if best is some(found) {
      found.start < start
        and is_available(is_taken, found.start, length)
        and found.missed_reward == rewards[found.start..found.start + length].sum()
    }

    // The best gap so far is no worse than any that starts before the window.
    invariant every earlier in 0..start {
      if is_available(is_taken, earlier, length) { is_no_worse(best, rewards, earlier, length) }
    }

    if is_taken[slot] {
      start = slot + 1
      cost = 0
      continue
    }

    cost += rewards[slot]
    if slot + 1 - start < length { continue }

    if not (best is some(found) and found.missed_reward <= cost) {
      best = Choice { start, missed_reward: cost }
    }

    cost -= rewards[start]
    start += 1
  }

  best
}

pub spec fn is_no_worse(choice: Choice?, rewards: [Reward], start: Int, length: Int) -> Bool {
  require 0 <= start <= start + length <= rewards.size

  cost = rewards[start..start + length].sum()
  choice is some(best)
    and (best.missed_reward < cost or (best.missed_reward == cost and best.start <= start))
}
