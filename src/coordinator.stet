// The rules that the coordinator follows. It says which host may vote in each turn, and never
// names two for one turn, even after it's restored from an old backup.
import ./calendar { Slot }
import ./messages { Envelope, Message, Move, Permit }
import ./plan { Placement, Plan }
import ./plan_rules {
  are_right_drops, is_right_revision, follows_plan, is_right_plan, is_within_capacity,
  starts_within_capacity,
}
import ./planner { drop_moves, plan_moves }
import ./policies { Policy }
import ./roster { Roster }
import ./turns { Turn, Turns }
import ./votes { Round, Validator }

// How many turns ahead a permit may be granted. More would ride out a longer loss of messages, but
// would delay each move.
pub const lead_rounds = 2

// How long a coordinator that has restarted waits to hear from the hosts. Its next permits aren't
// due for more than a round, but with a longer wait they'd be sent or arrive in a later round than
// the restart's, when a node that was running may have gone down.
pub const wait_slots = 6

// What outlasts a crash, and what a backup holds.
pub data Book {
  plan: Plan,
  permits: List<Permit> = [],  // Those that are still being sent.
}

pub type Coordinator {
  pub readonly policy: Policy,
  pub readonly book: Book,
  // Each validator's first round that certainly has no permit. A backup of this would be wrong, so
  // it isn't in the book.
  pub readonly unpromised: List<Round>,
  // It decides nothing until it plans in this slot or later.
  pub readonly waits_until: Slot? = none,
}

// The very first start.
pub fn Coordinator.new(policy: Policy, validator_count: Size) -> Coordinator {
  claim if starts_within_capacity(policy, validator_count) {
    is_within_capacity(policy.capacities, result.book.plan.placements)
  }

  placements =
    List.filled_by(validator_count, validator => Placement { host: policy.first_host(validator) })
  Coordinator {
    policy,
    book: Book { plan: Plan { placements: Frozen.of(placements) } },
    unpromised: List.filled(validator_count, 1),
  }
}

// The book may be old, so this skips every turn that could have been promised since, and waits to
// hear from the hosts. The wait has a fixed length, so a host that's down can't draw it
// out, and one that was itself restored can't cut it short.
pub fn Coordinator.restart(edit self, take book: Book, turns: Turns, now: Slot) {
  @book = book
  @unpromised = turns.rounds.map(round => round + lead_rounds + 1)
  @waits_until = now + wait_slots
}

pub fn Coordinator.is_waiting(self, now: Slot) -> Bool { @waits_until is some(end) and now < end }

// Each plan is dated, so once the coordinator has planned again, no reminder can change anything.
pub fn Coordinator.receive(edit self, message: Message) {
  :reminder(roster) = message else return
  if roster.plan.as_of <= @book.plan.as_of { return }

  @book.plan = roster.plan
  @book.permits.extend(roster.undelivered)
}

pub fn Coordinator.plan(edit self, now: Slot) {
  claim if (old self).is_waiting(now) {
    identical(self, old self)
  } else {
    is_right_revision(
      @policy,
      old @book.plan.placements,
      @book.plan.placements,
      @unpromised,
      old @book.plan.as_of,
      now,
    )
      and @book.plan.as_of == now + 1
      and @waits_until is none
  }

  claim if is_within_capacity(@policy.capacities, old @book.plan.placements) {
    is_within_capacity(@policy.capacities, @book.plan.placements)
  }

  if @is_waiting(now) { return }
  @waits_until = none

  // The plan's date says which cancels it has dealt with, even if it's from a backup or a host.
  var placements = copy @book.plan.placements.value
  dropped = drop_moves(edit placements, @unpromised, @policy, since: @book.plan.as_of, now)
  spec kept = placements
  plan_moves(edit placements, @unpromised, @policy, now)
  spec planned = placements

  // A new list in every slot would leave a different one with each host that's down.
  if placements != @book.plan.placements.value { @book.plan.revise(placements, dropped) }

  // Without these two steps, the last one needs a long search.
  prove @book.plan.placements.size == planned.size
    and every at, placement in planned { @book.plan.placements[at] == placement }
  prove identical(@book.plan.placements.value, planned)
  prove are_right_drops(
    @policy,
    old @book.plan.placements,
    kept,
    @unpromised,
    @book.plan.as_of,
    now,
  ) and is_right_plan(@policy, kept, @book.plan.placements, @unpromised, now)
  @book.plan.as_of = now + 1
}

// Grants a permit for the validator's next turn that has none, unless that's too far ahead.
pub fn Coordinator.grant(edit self, validator: Validator, turns: Turns) -> Permit? {
  // Once its wait is over, it holds back no turn within its lead, and skips none that's still
  // ahead.
  spec due = max((old @unpromised)[validator], turns.rounds[validator] + 1)
  claim (result is not none)
    == (@waits_until is none and due <= turns.rounds[validator] + lead_rounds)
  claim if result is some(permit) {
    permit.turn.validator == validator
      and permit.turn.round == due
      and @book.permits.has(permit)
      and follows_plan(
        permit,
        @book.plan.placements[validator],
        @policy.calendar.duty(validator, permit.turn.round).slot,
      )
  }

  // Only the turns up to that one count as promised.
  claim @unpromised
    == if result is none {
      old @unpromised
    } else {
      (old @unpromised).with_item_at(validator, due + 1)
    }

  if @waits_until is not none { return none }

  current = turns.rounds[validator]
  round = max(@unpromised[validator], current + 1)
  if round > current + lead_rounds { return none }

  placement = @book.plan.placements[validator]
  slot = @policy.calendar.duty(validator, round).slot
  permit = Permit {
    turn: Turn { validator, round },
    host: placement.host_at(slot),
    is_paused: placement.is_paused_at(slot),
  }

  @unpromised[validator] = round + 1
  @book.permits.push(permit)
  permit
}

pub fn Coordinator.forget_old_permits(edit self, turns: Turns) {
  @book.permits.retain(permit => turns.is_ahead(permit.turn))
}

// All that each host needs to know. It's sent afresh in each slot, so a lost copy needs no retry.
pub fn Coordinator.orders(self, now: Slot) -> List<Envelope> {
  // It sends no permit that it hasn't granted.
  claim every envelope in result {
    envelope.message is :orders(sent, _, roster)
      and (every permit in sent { @book.permits.has(permit) })
      and every permit in roster.undelivered { @book.permits.has(permit) }
  }

  // Every host is sent the whole plan.
  claim every envelope in result {
    envelope.message is :orders(_, _, roster) and roster.plan == @book.plan
  }

  // Each permit goes to its host, and each move that isn't over goes to the host that it leaves.
  claim result.size == @policy.host_count
    and every to, envelope in result { envelope.to == :host(to) }
  claim every permit in @book.permits {
    result.get(permit.host)?.message is some(:orders(sent, _, _)) and sent.has(permit)
  }

  claim every placement in @book.plan.placements {
    if placement.move is some(move) and now < move.gap.end {
      result.get(move.from)?.message is some(:orders(_, moves, _)) and moves.has(move)
    }
  }

  var permits = List.filled(@policy.host_count, List<Permit>())
  for at, permit in @book.permits {
    invariant every done in @book.permits[..at] {
      done.host < permits.size and permits[done.host].has(done)
    }

    invariant every batch in permits {
      every sent in batch { @book.permits.has(sent) }
    }

    permits[permit.host].push(permit)
  }

  var departures = List.filled(@policy.host_count, List<Move>())
  for at, placement in @book.plan.placements {
    invariant every done in @book.plan.placements[..at] {
      if done.move is some(move) and now < move.gap.end {
        move.from < departures.size and departures[move.from].has(move)
      }
    }

    if placement.unfinished_move(now) is some(move) { departures[move.from].push(move) }
  }

  // A host that's off when these arrive may be back in time for its permits, so the others hold
  // them.
  undelivered = @policy.timetable.hosts_switched_off(now + 1).flat_map(host => permits[host])
  roster = Roster { plan: @book.plan, undelivered: Frozen.of(undelivered) }
  List.filled_by(@policy.host_count, to => Envelope {
    to: :host(to),
    message: :orders(permits[to], departures[to], roster),
  })
}
