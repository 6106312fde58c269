// The operator's own hosts, validators and duties, as a fleet file gives them. Each host and
// validator is numbered by its order in the file.
import ./calendar { GivenDuties, GivenDuty, GivenReward, SlotInRound }
import ./messages { HostId }
import ./names { Names }
import ./votes { Validator }

const blanks = ascii_set(" \t")
const name_bytes = ascii_set_where(c => c is 'a'..='z' | 'A'..='Z' | '0'..='9' | '.' | '_' | '-')

type Capacity = Int where 0 <= it <= 1_000_000_000
type DutyRound = Int where 1 <= it <= 1_000_000_000

pub table Flaw       | reason: LogLine {
  unknown_word       | "a line must begin with host, validator, duty or #"
  host_form          | "expected host NAME [CAPACITY]"
  validator_form     | "expected validator NAME HOST"
  duty_form          | "expected duty VALIDATOR ROUND:SLOT REWARD"
  bad_name           | "a name must be ASCII letters, digits, '.', '_' and '-', and can't begin with '-'"
  reserved_name      | "no host can be named coordinator"
  bad_capacity       | "the capacity must be 0 to 1000000000"
  bad_round          | "the round must be 1 to 1000000000"
  bad_slot           | "the slot must be 0 to 7"
  bad_reward         | "the reward must be 1 to 1000000000"
  unknown_host       | "the host isn't declared above this line"
  unknown_validator  | "the validator isn't declared above this line"
  repeated_host      | "the host is declared already"
  repeated_validator | "the validator is declared already"
  repeated_duty      | "the validator already has a duty in that round"
  overfilled         | "the validator's host is full"
}

pub type FleetError = bad_line(number: Int, flaw: Flaw) | too_few_hosts | no_validator

pub FleetError is Shown {
  fn text(self) -> LogLine {
    match self {
      :bad_line(number, flaw) => "line {number}: {flaw.reason}"
      :too_few_hosts => "a fleet needs at least two hosts"
      :no_validator => "a fleet needs at least one validator"
    }
  }
}

pub type Fleet {
  pub readonly hosts: Map<Text, HostId> = Map(),
  pub readonly capacities: List<Size?> = [],  // One for each host.
  pub readonly loads: List<Int> = [],         // How many validators each host starts with.
  pub readonly validators: Map<Text, Validator> = Map(),
  pub readonly first_hosts: List<HostId> = [],  // One for each validator.
  pub readonly duties: GivenDuties = Map(),
}
  claim @loads.size == @capacities.size and @validators.size == @first_hosts.size
  claim every first in @first_hosts { first < @loads.size }
  claim every host, load in @loads { load == @first_hosts.count(first => first == host) }

  // No host starts with more validators than its capacity.
  claim every host, limit in @capacities {
    if limit is some(capacity) { @first_hosts.count(first => first == host) <= capacity }
  }

// Takes bytes, since a comment needn't be UTF-8.
pub fn Fleet.parse(file: [u8]) -> Fleet {
  var fleet = Fleet {}
  lines = file.split('\n').list()
  for index, line in lines {
    // A CR is only part of a line's ending if an LF follows.
    content = if index + 1 < lines.size { line.strip_suffix("\r") else line } else { line }
    words = content.split_in(blanks).filter(word => not word.is_empty())
    fleet.add_line(words) catch flaw { fail FleetError.bad_line(index + 1, flaw) }
  }

  if fleet.hosts.size < 2 { fail FleetError.too_few_hosts }
  if fleet.validators.is_empty() { fail FleetError.no_validator }
  fleet
}

pub fn Fleet.names(self) -> Names { :given(@hosts.keys(), @validators.keys()) }

fn Fleet.add_line(edit self, words: [[u8]]) {
  keyword = words.first() else return
  if keyword.starts_with("#") { return }

  match (keyword.utf8(), words[1..]) {
    (some("host"), [name]) => @add_host(parse_name(name), none)
    (some("host"), [name, digits]) => {
      capacity = parse_capacity(digits) else fail Flaw.bad_capacity
      @add_host(parse_name(name), capacity)
    }
    (some("host"), _) => fail Flaw.host_form
    (some("validator"), [name, host]) => @add_validator(parse_name(name), parse_name(host))
    (some("validator"), _) => fail Flaw.validator_form
    (some("duty"), [name, time, reward]) => @add_duty(parse_name(name), time, reward)
    (some("duty"), _) => fail Flaw.duty_form
    else => fail Flaw.unknown_word
  }
}

fn Fleet.add_host(edit self, name: Str, capacity: Size?) {
  if name == "coordinator" { fail Flaw.reserved_name }
  if @hosts.has(name) { fail Flaw.repeated_host }

  @hosts[name] = @capacities.size
  @capacities.push(capacity)
  @loads.push(0)
}

fn Fleet.add_validator(edit self, name: Str, host_name: Str) {
  if @validators.has(name) { fail Flaw.repeated_validator }
  host = @hosts.get(host_name) else fail Flaw.unknown_host
  if @capacities[host] is some(capacity) and @loads[host] >= capacity { fail Flaw.overfilled }

  @validators[name] = @first_hosts.size
  @first_hosts.push(host)
  @loads[host] += 1
}

fn Fleet.add_duty(edit self, name: Str, time: [u8], reward_digits: [u8]) {
  validator = @validators.get(name) else fail Flaw.unknown_validator
  (round_digits, some(slot_digits)) = time.cut(':') else fail Flaw.duty_form
  round = parse_round(round_digits) else fail Flaw.bad_round
  slot = parse_slot(slot_digits) else fail Flaw.bad_slot
  reward = parse_reward(reward_digits) else fail Flaw.bad_reward
  if @duties.has((validator, round)) { fail Flaw.repeated_duty }

  @duties[(validator, round)] = GivenDuty { slot, reward }
}

fn parse_name(word: [u8]) -> Str {
  if word.starts_with("-") or not word.all(byte => name_bytes.has(byte)) { fail Flaw.bad_name }
  word.utf8() else panic("a name is ASCII")
}

fn parse_capacity(digits: [u8]) -> Capacity? { Capacity.of(try digits.parse_digits(10)) }

fn parse_round(digits: [u8]) -> DutyRound? { DutyRound.of(try digits.parse_digits(10)) }

fn parse_slot(digits: [u8]) -> SlotInRound? { SlotInRound.of(try digits.parse_digits(10)) }

fn parse_reward(digits: [u8]) -> GivenReward? { GivenReward.of(try digits.parse_digits(10)) }
