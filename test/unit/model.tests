// Compares a Roster with a slow, plain model, through random changes. The model has no lookup
// table. It makes each change on a copy, and keeps that only if the rules still hold.
import random
import roster { Limits, OwnerChange, Refusal, RevisionRefusal, Roster, Spot, Transfer }
import ./helpers { apply }

type Step = roster.Step<Int, Int>

// Keys are few, so that steps often name the same ones.
const group_keys = 5
const member_keys = 14

data Column { key: Int, limits: Limits, members: List<Int> }
data Model { columns: List<Column> = [] }

fn Model.find(self, key: Int) -> Int? { @columns.find_where(column => column.key == key) }

fn Model.find_holder(self, member: Int) -> Int? {
  @columns.find_where(column => column.members.has(member))
}

fn Model.everyone(self) -> List<Int> { @columns.flat_map(column => copy column.members) }

fn Model.has_no_repeats(self) -> Bool {
  Set.of(@everyone()).size == @everyone().size
    and Set.of(@columns.map(column => column.key)).size == @columns.size
}

fn Model.keeps_limits(self) -> Bool {
  @columns.all(column => column.members.size >= column.limits.min)
    and @columns.all(column => column.limits.max is not some(max) or column.members.size <= max)
}

// Every spot in a group from front to back, and between those, the members that stay.
type Seat = open(Spot<Int>) | taken(Int)

fn seats(members: [Int], leaving: [Int]) -> List<Seat> {
  var seats: List<Seat> = [:open(:first)], staying = 0
  for member in members {
    if leaving.has(member) {
      seats.append([:open(:before(member)), :open(:after(member))])
    } else {
      seats.append([
        :open(:at(staying)),
        :open(:before(member)),
        :taken(member),
        :open(:after(member)),
      ])
      staying += 1
    }
  }

  seats + [:open(:at(staying)), :open(:last)]
}

type Arrival = Transfer<Int, Int>

// Takes the arrivals out of wherever they are, and seats them in the order given.
fn Model.seated(self, arrivals: [Arrival]) -> Model? {
  leaving = arrivals.map(arrival => arrival.member)
  var next = Model {}, seated = 0
  for column in @columns {
    var members = List<Int>()
    for seat in seats(column.members, leaving) {
      match seat {
        :taken(member) => members.push(member)
        :open(spot) => for arrival in arrivals.filter(
          each => each.to == column.key and each.spot == spot
        ) {
          members.push(arrival.member)
          seated += 1
        }
      }
    }

    next.columns.push(Column { ..column, members })
  }

  if seated == arrivals.size { next } else { none }
}

// Seats members in the order that they have now, and not in the batch's.
fn Model.transferred(self, batch: [Arrival]) -> Model? {
  in_order = @everyone().filter_map(member => batch.find_where(each => each.member == member))
  if in_order.size == batch.size { @seated(in_order.map(at => batch[at])) } else { none }
}

// Returns a group's members in two parts, those ahead of the spot and those behind it.
fn Model.cut(self, key: Int, spot: Spot<Int>) -> (List<Int>, List<Int>)? {
  row = seats(@columns[try @find(key)].members, [])
  at = try row.find(:open(spot))
  (seated_in(row[..at]), seated_in(row[at..]))
}

fn seated_in(row: [Seat]) -> List<Int> {
  row.filter_map(seat => if seat is :taken(member) { member } else { none })
}

fn Model.merged(self, key: Int, into: Int, spot: Spot<Int>) -> Model? {
  var next = copy self
  gone = next.columns.remove(try @find(key))
  (ahead, behind) = try next.cut(into, spot)
  next.columns[try next.find(into)].members = ahead + gone.members + behind
  next
}

// Returns none if the step is refused.
fn Model.after(self, step: Step) -> Model? {
  next = try @ignoring_limits(step)
  if next.keeps_limits() { next } else { none }
}

fn Model.ignoring_limits(self, step: Step) -> Model? {
  var next = copy self
  match step {
    :add_group(key, limits, members) => next.columns.push(Column { key, limits, members })
    :set_limits(key, limits) => next.columns[try @find(key)].limits = limits
    :add(member, to, spot) => {
      if @everyone().has(member) { return none }
      next = try @seated([Arrival { member, to, spot }])
    }
    :remove(member) => next.columns[try @find_holder(member)].members.retain(each => each != member)
    :move(member, to, spot) => next = try @transferred([Arrival { member, to, spot }])
    :transfer(batch) => next = try @transferred(batch)
    :move_all([], to, spot) => _ = try @cut(to, spot)
    :move_all(members, to, spot) =>
      next = try @transferred(members.map(member => Arrival { member, to, spot }))
    :split(key, spot, into, limits) => {
      (ahead, behind) = try @cut(key, spot)
      next.columns[try @find(key)].members = ahead
      next.columns.push(Column { key: into, limits, members: behind })
    }
    :merge(key, into, spot) => next = try @merged(key, into, spot)
    :remove_group(key, :send_to(fallback)) => next = try @merged(key, fallback, :last)
    :remove_group(key, removal) => {
      gone = next.columns.remove(try @find(key))
      if removal is :refuse and not gone.members.is_empty() { return none }
    }
    :clear_group(key) => next.columns[try @find(key)].members = []
    :swap(a, b) => {
      if not (@everyone().has(a) and @everyone().has(b)) { return none }
      for edit column in next.columns {
        column.members =
          column.members.map(each => if each == a { b } else if each == b { a } else { each })
      }
    }
  }

  if next.has_no_repeats() { next } else { none }
}

type Fault = Refusal<Int, Int>

fn Model.held_by(self, key: Int) -> List<Int> {
  @columns.filter(column => column.key == key).flat_map(column => copy column.members)
}

fn fault_if(is_true: Bool, fault: Fault) -> List<Fault> {
  if is_true { [fault] } else { [] }
}

fn size_faults(key: Int, limits: Limits, size: Int) -> List<Fault> {
  most = limits.max else Int.max_value()
  fault_if(size > most, :too_many(key, size, most))
    + fault_if(size < limits.min, :too_few(key, size, limits.min))
}

// What's wrong with a group that some members leave, and that others join at these spots.
fn Model.group_faults(
  self,
  key: Int,
  leaving: [Int] = [],
  joining: Int = 0,
  spots: [Spot<Int>] = [],
) -> List<Fault> {
  column = @columns[@find(key) else return [:no_such_group(key)]]
  row = seats(column.members, leaving)
  size_faults(key, column.limits, seated_in(row).size + joining)
    + spots.flat_map(spot => fault_if(not row.has(:open(spot)), :no_such_spot(key, spot)))
}

fn Model.unknown_members(self, members: [Int]) -> List<Fault> {
  members.flat_map(member => fault_if(not @everyone().has(member), :no_such_member(member)))
}

fn Model.known_members(self, members: [Int]) -> List<Fault> {
  members.flat_map(member => fault_if(@everyone().has(member), :member_exists(member)))
}

fn repeats(members: [Int]) -> List<Fault> {
  members.flat_map(
    member => fault_if(members.count(each => each == member) > 1, :listed_twice(member))
  )
}

fn Model.new_group_faults(self, key: Int, limits: Limits, size: Int) -> List<Fault> {
  fault_if(@find(key) is not none, :group_exists(key)) + size_faults(key, limits, size)
}

fn Model.batch_faults(self, batch: [Arrival]) -> List<Fault> {
  movers = batch.map(arrival => arrival.member)
  var faults = @unknown_members(movers) + repeats(movers)
  for key in 0..group_keys {
    spots = batch.filter(arrival => arrival.to == key).map(arrival => arrival.spot)
    if @find(key) is not none or not spots.is_empty() {
      faults += @group_faults(key, movers, spots.size, spots)
    }
  }

  faults
}

// Returns every refusal that would be true of a step. The roster may give any one of them.
fn Model.faults(self, step: Step) -> List<Fault> {
  match step {
    :add_group(key, limits, members) =>
      @new_group_faults(key, limits, members.size) + @known_members(members) + repeats(members)
    :set_limits(key, _) if @find(key) is none => [:no_such_group(key)]
    :set_limits(key, limits) => size_faults(key, limits, @held_by(key).size)
    :add(member, to, spot) => @known_members([member]) + @group_faults(to, [], 1, [spot])
    :remove(member) =>
      @unknown_members([member]) + @columns.flat_map(column => @group_faults(column.key, [member]))
    :move(member, to, spot) => @batch_faults([Arrival { member, to, spot }])
    :swap(a, b) => @unknown_members([a, b])
    :transfer(batch) => @batch_faults(batch)
    :move_all([], to, spot) => @group_faults(to, spots: [spot])
    :move_all(members, to, spot) =>
      @batch_faults(members.map(member => Arrival { member, to, spot }))
    :split(key, spot, into, limits) => if @cut(key, spot) is some((_, behind)) {
      @group_faults(key, behind) + @new_group_faults(into, limits, behind.size)
    } else {
      @group_faults(key, spots: [spot]) + fault_if(@find(into) is not none, :group_exists(into))
    }
    :merge(key, into, _) if key == into => @group_faults(key) + [:into_itself(key)]
    :merge(key, into, spot) =>
      @group_faults(key) + @group_faults(into, [], @held_by(key).size, [spot])
    :remove_group(key, :send_to(fallback)) => @faults(:merge(key, fallback, :last))
    :remove_group(key, :hand_back) => @group_faults(key)
    :remove_group(key, :refuse) =>
      @group_faults(key) + fault_if(not @held_by(key).is_empty(), :not_empty(key))
    :clear_group(key) => @group_faults(key, leaving: @held_by(key))
  }
}

fn refusal_of(edit real: Roster<Int, Int>, step: Step) -> Fault? {
  apply(edit real, step) catch refusal { return refusal }
  none
}

// Takes a step in both, expects them to agree, and returns the model as it is then.
fn take_step(edit real: Roster<Int, Int>, model: Model, step: Step) -> ignorable Model {
  next = model.after(step)
  faults = model.faults(step)
  refusal = refusal_of(edit real, step)
  expect (step, refusal is none) == (step, next is not none)
  expect (step, faults.is_empty()) == (step, next is not none)
  if refusal is some(given) {
    expect (step, given, faults.has(given)) == (step, given, true)
  }

  expect_same(real, next else model)
  next else model
}

fn expect_same(real: Roster<Int, Int>, model: Model) {
  expect real.groups() == model.columns.map(column => column.key)
  expect real.group_count() == model.columns.size and real.member_count() == model.everyone().size
  for column in model.columns {
    expect real.members(column.key) == column.members and real.limits(column.key) == column.limits
  }

  for member in 0..member_keys {
    holder = model.columns.first_where(column => column.members.has(member))
    expect real.owner(member) == holder?.key
    expect real.position(member)
      == if holder is some(column) { column.members.find(member) } else { none }
  }
}

fn draw_limits(edit rng: random.Rng) -> Limits {
  min = if rng.below(3) == 0 { rng.below(3) } else { 0 }
  Limits { min, max: if rng.below(2) == 0 { rng.below(7) } else { none } }
}

fn draw_members(edit rng: random.Rng) -> List<Int> {
  List.filled_by(rng.below(4), _ => rng.below(member_keys))
}

// Most anchors are in the group, or nearly every step that had one would be refused.
fn draw_spot(edit rng: random.Rng, model: Model, group: Int) -> Spot<Int> {
  members = model.held_by(group)
  anchor = rng.choice(members + [rng.below(member_keys)]) else panic("there's a choice")
  match rng.below(5) {
    0 => :first
    1 => :last
    2 => :at(rng.below(members.size + 3) - 1)
    3 => :before(anchor)
    else => :after(anchor)
  }
}

// Returns some of the members in any order, and now and then a stranger or a repeat.
fn draw_movers(edit rng: random.Rng, model: Model) -> List<Int> {
  var movers = model.everyone()
  rng.shuffle(edit movers)
  movers.truncate(rng.below(6))
  if rng.below(10) == 0 { movers.push(rng.below(member_keys)) }
  movers
}

fn draw_batch(edit rng: random.Rng, model: Model) -> List<Arrival> {
  var batch = List<Arrival>()
  for member in draw_movers(edit rng, model) {
    to = rng.choice(model.columns)?.key else rng.below(group_keys)
    batch.push(Arrival { member, to, spot: draw_spot(edit rng, model, to) })
  }

  batch
}

fn draw_step(edit rng: random.Rng, model: Model) -> Step {
  group = rng.below(group_keys)
  member = rng.below(member_keys)
  spot = draw_spot(edit rng, model, group)
  other = rng.below(group_keys)
  match rng.below(23) {
    0..=1 => :add_group(group, draw_limits(edit rng), draw_members(edit rng))
    2 => :set_limits(group, draw_limits(edit rng))
    3..=6 => :add(member, group, spot)
    7 => :remove(member)
    8..=10 => :move(member, group, spot)
    11..=14 => :transfer(draw_batch(edit rng, model))
    15..=16 => :move_all(draw_movers(edit rng, model), group, spot)
    17 => :split(group, spot, other, draw_limits(edit rng))
    18 => :merge(other, group, spot)
    19 => :remove_group(group, :send_to(other))
    20 => :remove_group(group, if rng.below(2) == 0 { :refuse } else { :hand_back })
    21 => :clear_group(group)
    else => :swap(member, rng.below(member_keys))
  }
}

test "a roster agrees with the model after every step" (seed: u32) {
  var rng = random.new(seed), real = Roster<Int, Int>.new(), model = Model {}
  for _ in 0..150 {
    model = take_step(edit real, model, draw_step(edit rng, model))
  }
}

// Random batches seldom name two spots in the same gap, so this tries every pair.
test "a batch agrees with the model for any two members and any two spots" {
  var start = Roster<Int, Int>.new(), model = Model {}
  for step in [Step.add_group(0, Limits {}, [0, 1]), Step.add_group(1, Limits {}, [2, 3, 4])] {
    model = take_step(edit start, model, step)
  }

  var spots: List<Spot<Int>> = [:first, :last]
  for n in 0..5 { spots.append([:at(n), :before(n), :after(n)]) }
  arrivals = spots.flat_map(spot => List.filled_by(5, member => Arrival { member, to: 1, spot }))
  for one in arrivals {
    for other in arrivals {
      var real = copy start
      take_step(edit real, model, :transfer([one, other]))
    }
  }
}

type Entry = OwnerChange<Int, Int>
type Answer = report(List<Entry>) | refused(RevisionRefusal<Int, Int>)

fn answer_of(call: fn() -> List<Entry> fails RevisionRefusal<Int, Int>) -> Answer {
  :report(call() catch refusal { return :refused(refusal) })
}

fn Model.owner(self, member: Int) -> Int? { @columns[try @find_holder(member)].key }

fn report_between(start: Model, end: Model) -> List<Entry> {
  (start.everyone() + end.everyone().filter(member => start.owner(member) is none))
    .map(member => Entry { member, from: start.owner(member), to: end.owner(member) })
    .filter(entry => entry.from != entry.to)
}

// Expects the answer that the model gives to a revision, and returns the model as it is then.
fn expect_answer(answer: Answer, start: Model, steps: [Step]) -> Model {
  var model = copy start
  for at, step in steps {
    model = model.ignoring_limits(step) else {
      expect answer is :refused(:bad_step(number, given))
        and number == at + 1
        and model.faults(step).has(given)
        and given is not (:too_many(_, _, _) | :too_few(_, _, _))
      return start
    }
  }

  if model.keeps_limits() {
    expect (steps, answer) == (steps, :report(report_between(start, model)))
    return model
  }

  faults = model.columns
    .map(column => size_faults(column.key, column.limits, column.members.size))
    .filter(choices => not choices.is_empty())
  :refused(:bad_sizes(given)) = answer else panic("{steps} should be refused for its sizes")
  expect given.size == faults.size
  for at, refusal in given { expect faults[at].has(refusal) }
  start
}

// Most steps can be made, or a long revision would hardly ever get to its end. Half the time, the
// last steps give each group that's outside its limits new ones that just fit.
fn draw_revision(edit rng: random.Rng, start: Model) -> List<Step> {
  var steps = List<Step>(), model = copy start
  for _ in 0..rng.below(16) {
    step = draw_step(edit rng, model)
    next = model.ignoring_limits(step)
    if next is not none or rng.below(12) == 0 { steps.push(step) }
    model = next else model
  }

  if rng.below(2) == 0 { return steps }
  for column in model.columns {
    size = column.members.size
    if not size_faults(column.key, column.limits, size).is_empty() {
      steps.push(:set_limits(column.key, Limits { min: size, max: size }))
    }
  }

  steps
}

test "a revision agrees with the model, whether it's tried or made" (seed: u32) {
  var rng = random.new(seed), real = Roster<Int, Int>.new(), model = Model {}
  for _ in 0..40 {
    steps = draw_revision(edit rng, model)
    tried = answer_of(() => real.try_revision(steps))
    expect answer_of(() => real.revise(steps)) == tried
    model = expect_answer(tried, model, steps)
    expect_same(real, model)
    model = take_step(edit real, model, draw_step(edit rng, model))
  }
}
