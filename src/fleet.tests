test "hosts and validators are numbered in the order of the file" {
  fleet = Fleet.parse("""
    # Rack 1
    host 20
    host East-1.a_b 1000000000
    validator 20 East-1.a_b
    duty 20 1000000000:7 1000000000
    host 020 0
    validator coordinator 20
    validator ann East-1.a_b
    duty ann 04:0 1
    duty 20 4:5 120
    """)

  expect fleet.hosts == Map.of_pairs([("20", 0), ("East-1.a_b", 1), ("020", 2)])
  expect fleet.capacities == [none, 1_000_000_000, 0] and fleet.loads == [1, 2, 0]
  expect fleet.validators.keys() == ["20", "coordinator", "ann"] and fleet.first_hosts == [1, 0, 1]
  expect fleet.duties == GivenDuties.of_pairs([
    ((0, 1_000_000_000), GivenDuty { slot: 7, reward: 1_000_000_000 }),
    ((2, 4), GivenDuty { slot: 0, reward: 1 }),
    ((0, 4), GivenDuty { slot: 5, reward: 120 }),
  ])
}

test "tabs, CRLF, blank lines and comments of any bytes change nothing" {
  untidy = concat(["\t host\ta \t1 \r\n\r\n \t\n  #caf", [0xe9], "\r\nhost  b\nvalidator v a\t"])
  expect Fleet.parse(untidy) == Fleet.parse("host a 1\nhost b\nvalidator v a\n")
}

const good_lines = "host a 1\nhost b\n\n# keys\nvalidator ann a\nduty ann 900:1 5\n"

const bad_lines: List<(Text, Flaw)> = [
  ("Host c", :unknown_word),
  ("\u{feff}host c", :unknown_word),
  ("\u{c}", :unknown_word),
  ("host", :host_form),
  ("host c 1 2", :host_form),
  ("host c # spare", :host_form),
  ("validator bob", :validator_form),
  ("validator bob b b", :validator_form),
  ("duty ann 1:1", :duty_form),
  ("duty ann 1 5", :duty_form),
  ("duty ann 1:1 5 5", :duty_form),
  ("host -c", :bad_name),
  ("host c@1", :bad_name),
  ("host c\r1", :bad_name),
  ("host c\r\r", :bad_name),
  ("validator zoë b", :bad_name),
  ("host coordinator", :reserved_name),
  ("host c -1", :bad_capacity),
  ("host c +1", :bad_capacity),
  ("host c 1000000001", :bad_capacity),
  ("host c 99999999999999999999", :bad_capacity),
  ("duty ann 0:1 5", :bad_round),
  ("duty ann :1 5", :bad_round),
  ("duty ann 1000000001:1 5", :bad_round),
  ("duty ann 1:8 5", :bad_slot),
  ("duty ann 1: 5", :bad_slot),
  ("duty ann 1:1:1 5", :bad_slot),
  ("duty ann 1:1 0", :bad_reward),
  ("duty ann 1:1 1000000001", :bad_reward),
  ("validator bob B", :unknown_host),
  ("validator bob later", :unknown_host),
  ("validator bob ann", :unknown_host),
  ("duty a 1:1 5", :unknown_validator),
  ("host b 3", :repeated_host),
  ("validator ann b", :repeated_validator),
  ("duty ann 900:2 6", :repeated_duty),
  ("validator bob a", :overfilled),
]

fn refusal(file: [u8]) -> FleetError? {
  _ = Fleet.parse(file) catch e { return e }
  none
}

test "the first bad line is refused, counting every line from 1" {
  for (line, flaw) in bad_lines {
    expect refusal("{good_lines}{line}\nhost later\nnonsense\n") == :bad_line(7, flaw)
  }
}

expect refusal(concat([good_lines, "host ", [0xff]])) == :bad_line(7, :bad_name)
expect refusal("{good_lines}host c\r") == :bad_line(7, :bad_name)
expect refusal("host a 0\nvalidator v a") == :bad_line(2, :overfilled)
expect refusal("") == :too_few_hosts
expect refusal("host a\nvalidator v a") == :too_few_hosts
expect refusal("host a\nhost b") == :no_validator
