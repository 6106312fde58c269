import ./events { MoveRow }
import ./messages { Gap, Move }
import ./turns { Turn }

test "every event calls its hosts and its validator by name" {
  vote = Vote { validator: 1, start: 1, end: 3, block: 9 }
  move = Move { validator: 1, from: 0, to: 1, gap: Gap { start: 20, end: 28, missed_reward: 7 } }
  events: List<Event> = [
    :voted(0, vote, 5),
    :refused(1, vote, :uncertain),
    :missed(Turn { validator: 0, round: 3 }, :no_permit, 5),
    :row_added(MoveRow { validator: 0, from: 0, to: 1, first_round: 4, move: none }),
    :history_arrived(move),
    :maintenance_began(0),
    :maintenance_called_off(1),
    :crashed(:host(1)),
    :restarted(:host(1), none),
    :restarted(:host(0), 8),
    :message_lost(:host(1)),
  ]

  names = Names.given(["old", "east"], ["ann", "bob"])
  expect events.map(event => line(25, event, names)) == [
    "3:1 host old casts validator bob's vote 1->3 for block 9",
    "3:1 host east refuses validator bob's vote 1->3 for block 9: uncertain history",
    "3:1 validator ann misses a duty worth 5: no permit",
    "3:1 validator ann belongs to host east from round 4",
    "3:1 host east gets validator bob's history from host old",
    "3:1 host old is switched off for maintenance",
    "3:1 host east's maintenance is called off",
    "3:1 host east crashes",
    "3:1 host east restarts",
    "3:1 host old restarts from the backup of 1:0",
    "3:1 a message to host east is lost",
  ]
}
