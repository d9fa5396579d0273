// Whole jobs, set beside a plain model of the bridge and the truck. The proofs are about native
// code, so this is what checks the same rules on the page's JavaScript. It's written from SPEC.md
// and README.md, and does its own counting.
import random
import ./checklist { last_check }
import ./job { Job }
import ./length { Height }
import ./log { Release, Restack }
import ./order { order_for }
import ./plan { Layout, Plan }
import ./samples { four_jacks, noon, stock_of }
import ./stack { Stack }
import ./stroke { Stroke }

const sizes = [500, 300, 200]

type Side = Int where 2 <= it <= 3
type Count = Int where 0 <= it <= 9
type Longest = Int where 20 <= it <= 600
type Clearance = Int where 0 <= it <= 300

// `truck` and each of `stacks` have a count for each of `sizes`.
data Site {
  plan: Plan,
  heights: List<Height>,
  seats: List<Height>,
  truck: List<Int>,
  stacks: List<List<Int>>,
  is_going_up: Bool = true,
  is_halted: Bool = false,
  is_packed: Bool = false,
  offers_seats: Bool = false,
  // The deck has been up and packed since the last turn.
  has_held: Bool = false,
  // This was the last stroke, if it was down and its jack didn't move.
  stuck: Stroke? = none,
  picked: Size? = none,
  // The crew was told to change these jacks' stacks, and broke that step off.
  in_hand: Set<Size> = Set(),
  strokes: Int = 0,
}

fn Site.stacked(self, jack: Int) -> Int {
  List.filled_by(3, size => @stacks[jack][size] * sizes[size]).sum()
}

fn Site.packed_to(self, jack: Int) -> Int { @stacked(jack) - @plan.clearance }

// Where the gap is measured to.
fn Site.backed_to(self, jack: Int) -> Int {
  if @is_going_up { @packed_to(jack) } else { max(@packed_to(jack), @seats[jack]) }
}

fn Site.limit(self, a: Int, b: Int) -> Int {
  girders = @plan.layout.girders
  if a / girders == b / girders { 350 } else if a % girders == b % girders { 550 } else { 650 }
}

fn Site.would_halt(self, heights: [Height]) -> Bool {
  for a, height in heights {
    if height < @packed_to(a) - 50 or height < @seats[a] - 50 { return true }
    for b, other in heights {
      if height - other > @limit(a, b) { return true }
    }
  }

  false
}

fn Site.would_refuse(self, seats: [Height]) -> Bool {
  for a, seat in seats {
    if seat < -@plan.clearance or seat > @heights[a] + 50 { return true }
    for b, other in seats {
      if seat - other > @limit(a, b) - 50 { return true }
    }
  }

  false
}

fn Site.sign(self) -> Int {
  if @is_going_up { 1 } else { -1 }
}

fn Site.goal(self, jack: Int) -> Int {
  if @is_going_up { 1000 } else { @seats[jack] }
}

// The jacks that haven't arrived.
fn Site.waiting(self) -> List<Size> {
  List
    .filled_by(@heights.size, jack => Size(jack))
    .filter(jack => @sign() * (@goal(jack) - @heights[jack]) > 50)
}

// Moves a jack a tick at a time, until something stops it. It may not get anywhere.
fn Site.stroke_of(self, jack: Size) -> Stroke {
  (from, sign) = (@heights[jack], @sign())
  others = List.filled_by(@heights.size, other => other).filter(other => other != jack)
  var to: Int = from
  while to != @goal(jack)
      and (to - from).abs() < @plan.max_stroke
      and others.all(other => sign * (to - @heights[other]) < @limit(jack, other) - 50) {
    to += sign
  }

  readable = if @is_going_up { to.floor_div(10) * 10 } else { to.ceil_div(10) * 10 }
  is_rounded = to != @goal(jack) and sign * (readable - from) > 0
  Stroke { jack, from, to: if is_rounded { readable } else { to } }
}

// With no pick, that's the stroke of the lowest jack going up, and the highest going down.
fn Site.stroke_due(self) -> Stroke? {
  behind = @waiting().sorted_by(it => (@sign() * @heights[it], it))
  @stroke_of(@picked else try behind.first())
}

fn Site.with_jack_at(self, jack: Int, height: Height) -> List<Height> {
  List.filled_by(@heights.size, other => if other == jack { height } else { @heights[other] })
}

// Tries every choice of the jack's own plates and the truck's, and gives the highest top that fits.
fn Site.tallest(self, jack: Int, ceiling: Int) -> Int {
  have = List.filled_by(3, size => @truck[size] + @stacks[jack][size])
  var best = -@plan.clearance
  for thick in 0..=have[0] {
    for middling in 0..=have[1] {
      for thin in 0..=have[2] {
        height = thick * sizes[0] + middling * sizes[1] + thin * sizes[2] - @plan.clearance
        if height <= ceiling { best = max(best, height) }
      }
    }
  }

  best
}

fn Site.move_plates(edit self, jack: Int, thickness: Int, into_stack: Int) {
  size = sizes.find(thickness) else panic("the truck never had that size")
  @stacks[jack][size] += into_stack
  @truck[size] -= into_stack
  expect @stacks[jack][size] >= 0 and @truck[size] >= 0
}

// The jacks whose stacks would have to go back, and have plates that reach above the deck.
fn Site.too_tall(self) -> List<Size> {
  List
    .filled_by(@heights.size, jack => Size(jack))
    .filter(jack => @in_hand.has(jack) and @stacked(jack) > 0 and @packed_to(jack) > @heights[jack])
}

fn Site.break_off(edit self, changes: [Restack]) {
  for change in changes { @in_hand.add(change.jack) }
}

fn pack(edit site: Site, edit job: Job) {
  expect site.too_tall().is_empty()
  expect (last_check(job) is some(:everyone_out)) == (site.has_held and site.waiting().size > 0)
  site.in_hand = Set()
  for change in job.changes() {
    swap = change.swap()
    for pile in swap.take_out { site.move_plates(change.jack, pile.thickness, -pile.count) }
    for pile in swap.put_in { site.move_plates(change.jack, pile.thickness, pile.count) }
    expect site.stacked(change.jack) == change.after.height
    if change.after.height > 0 {
      expect site.packed_to(change.jack) <= site.heights[change.jack]
      expect site.is_going_up or site.packed_to(change.jack) > site.seats[change.jack]
    }
  }

  warned_of = job.descent_warnings().map(shortage => shortage.jack)
  job.confirm_packing(noon)
  site.is_packed = true
  if job.step is :hold { (site.offers_seats, site.has_held) = (true, true) }
  if job.stroke() is some(stroke) {
    deck = if site.is_going_up { site.heights } else { site.with_jack_at(stroke.jack, stroke.to) }
    for jack, height in deck {
      expect (height - site.backed_to(jack) > 100) == warned_of.has(jack)
    }
  }
}

fn read_gauges(edit site: Site, edit job: Job, heights: List<Height>) {
  told = job.stroke()
  is_bad = site.would_halt(heights)
  site.break_off(job.changes())
  job.record(heights, noon)
  site.picked = none
  if told is some(stroke) {
    site.strokes += 1
    site.stuck = if not site.is_going_up and heights[stroke.jack] == stroke.from {
      told
    } else {
      none
    }
  }

  (site.heights, site.is_halted, site.is_packed) = (heights, site.is_halted or is_bad, false)
  :gauges_read(logged) = job.log[job.log.size - 1].event else panic("the reading wasn't logged")
  expect logged.heights == heights and logged.stroke == told
  expect logged.breaches.is_empty() != is_bad
}

fn check_stroke(site: Site, job: Job, stroke: Stroke) {
  order = order_for(job) else panic("a stroke has an order")
  (verb, sign) = if site.is_going_up { ("Raise", 1) } else { ("Lower", -1) }
  [said, _, "by", amount, "mm"] = order.headline.words().list() else panic("that isn't an order")
  distance = ticks_in(amount)
  expect site.is_packed and said == verb and 0 < distance <= site.plan.max_stroke
  expect site.heights[stroke.jack] + sign * distance == ticks_in(order.stop_at)
  expect site.stroke_due() == stroke
  expect job.other_jacks()
    == site.waiting().filter(jack => jack != stroke.jack and site.stroke_of(jack).amount() > 0)

  if order.halts_above is some(figure) {
    highest = ticks_in(figure)
    expect not site.would_halt(site.with_jack_at(stroke.jack, highest))
    expect site.would_halt(site.with_jack_at(stroke.jack, highest + 1))
    expect ticks_in(order.stop_at) + 50 <= highest
  } else {
    expect not site.is_going_up and site.backed_to(stroke.jack) <= stroke.to
    expect stroke.to > site.seats[stroke.jack] or site.stacked(stroke.jack) == 0
    expect not site.would_halt(site.with_jack_at(stroke.jack, stroke.to - 50))
  }
}

fn ticks_in(millimeters: Str) -> Int {
  number = millimeters.to_float() else panic("that isn't a number")
  (number * 100.0).round().to_int() else panic("that isn't a length")
}

fn check_agreement(site: Site, job: Job) {
  expect (job.step is :halted) == site.is_halted
  expect job.packing.on_truck().map(pile => Int(pile.count)) == site.truck
  expect job.offers_seats() == site.offers_seats and job.strokes_made() == site.strokes
  expect job.step is :move(_) or job.other_jacks().is_empty()
  is_stuck = site.stuck is some(last) and site.heights[last.jack] == last.from
  expect job.stuck_jack() == if is_stuck { site.stuck?.jack } else { none }
  expect job.breaches().is_empty() != site.would_halt(site.heights)
  expect job.disturbed == site.in_hand
  to_check = if job.instruction() is :check_stacks(jacks) { jacks } else { [] }
  expect job.step is not :pack(_) or to_check == site.too_tall()
  match job.step {
    :move(stroke) => check_stroke(site, job, stroke)
    :find_plates(shortage) => {
      expect site.is_going_up and shortage.reach == site.tallest(shortage.jack, shortage.height)
      expect shortage.height - max(shortage.reach, site.packed_to(shortage.jack)) > 100
    }
    :hold => for jack, height in site.heights {
      expect height >= 950 and height - site.packed_to(jack) <= 100
    }
    :done => for jack, height in site.heights {
      expect (height - site.seats[jack]).abs() <= 50 and site.stacked(jack) == 0
    }
    :pack(_) | :read_gauges | :halted => expect order_for(job) is none
  }
}

fn recount(edit site: Site, edit job: Job, counts: [Count]) {
  site.break_off(job.changes())
  job.recount(stock_of([(500, counts[0]), (300, counts[1]), (200, counts[2])]), noon)
  (site.truck, site.is_packed) = (counts.map(count => Int(count)), false)
}

fn restate(edit site: Site, edit job: Job, jack: Size, counts: [Count]) -> Bool {
  var after = copy site
  for size, count in counts {
    after.truck[size] += after.stacks[jack][size] - count
    after.stacks[jack][size] = count
  }

  stack = Stack.from_counts(stock_of([(500, counts[0]), (300, counts[1]), (200, counts[2])]))
  is_too_tall = after.stacked(jack) > 0 and after.packed_to(jack) > site.heights[jack]
  is_untouched = not site.is_halted and after.stacks == site.stacks
  if after.truck.any(left => left < 0) or (is_too_tall and not is_untouched) {
    expect job.restate(jack, stack, noon) fails :impossible_stack
    return false
  }

  job.restate(jack, stack, noon)
  site = after
  if not site.is_halted { _ = site.in_hand.swap_remove(jack) }
  true
}

fn turn(edit site: Site, edit job: Job) {
  site.break_off(job.changes())
  job.turn(if site.is_going_up { :down } else { :up }, noon)
  (site.is_going_up, site.is_packed, site.has_held) = (not site.is_going_up, false, false)
  (site.offers_seats, site.stuck, site.picked) = (true, none, none)
}

fn set_seats(edit site: Site, edit job: Job, seats: List<Height>) -> Bool {
  if not site.offers_seats or site.would_refuse(seats) {
    expect job.set_seats(seats, noon) fails _
    return false
  }

  was_up = job.step is :hold
  site.break_off(job.changes())
  job.set_seats(seats, noon)
  (site.seats, site.is_packed, site.stuck, site.picked) = (seats, false, none, none)
  expect if was_up { job.step is :hold } else { site.is_halted or job.step is :read_gauges }
  true
}

// The stroke only comes at once if the plates can follow a lift, or already suit a stroke down.
fn pick(edit site: Site, edit job: Job, jack: Size) {
  job.pick(jack, noon)
  site.picked = jack
  to = site.stroke_of(jack).to
  if site.is_going_up {
    can_follow = to - max(site.packed_to(jack), site.tallest(jack, to)) <= 100
    expect if can_follow { job.step is :move(_) } else { job.step is :find_plates(_) }
  } else {
    is_clear = site.stacked(jack) == 0 or (site.packed_to(jack) <= to and to > site.seats[jack])
    deck = site.with_jack_at(jack, to)
    gaps = List.filled_by(deck.size, other => deck[other] - site.backed_to(other))
    site.is_packed = is_clear and gaps.all(gap => gap <= 100)
    expect if site.is_packed { job.step is :move(_) } else { job.step is :pack(_) }
  }
}

test "a careless crew with too few plates is told nothing false" (
  supports: Side,
  girders: Side,
  longest: Longest,
  clearance: Clearance,
  counts: [Count; 3],
  seed: u16,
) {
  plan = Plan { ..four_jacks, layout: Layout { supports, girders }, max_stroke: longest, clearance }
  jacks = supports * girders
  var job = Job(plan, stock_of([(500, counts[0]), (300, counts[1]), (200, counts[2])]), noon)
  var site = Site {
    plan,
    heights: List.filled(jacks, Height(0)),
    seats: List.filled(jacks, Height(0)),
    truck: counts.map(count => Int(count)),
    stacks: List.filled_by(jacks, _ => [0, 0, 0]),
  }

  makes_picks = each(false, true)
  var dice = random.new(seed), last_good = copy site.heights
  for steps in 1..=120 {
    expect job.log.size == steps
    luck = dice.below(12)
    seats = List.filled_by(jacks, _ => Height(dice.below(330) - clearance - 10))
    if dice.below(12) == 0 and set_seats(edit site, edit job, seats) {
      last_good = List.filled_by(jacks, jack => max(last_good[jack], seats[jack]))
      check_agreement(site, job)
      continue
    }

    match copy job.step {
      :pack(_) | :move(_) if dice.below(40) == 0 => turn(edit site, edit job)
      :hold if luck < 9 => {
        sunk = Height(site.heights[0] - dice.below(120))
        read_gauges(edit site, edit job, site.with_jack_at(0, sunk))
      }
      // Every jack may have crept, which is what has several stacks rebuilt at once.
      _ if luck == 0 => {
        crept = List.filled_by(jacks, jack => Height(site.heights[jack] + dice.below(300) - 60))
        read_gauges(edit site, edit job, crept)
      }
      :pack(_) if luck == 1 and site.picked is not none => {
        recount(edit site, edit job, List.filled_by(3, _ => Count(dice.below(6))))
      }
      :pack(_) if site.too_tall().last() is some(jack) => {
        expect job.changes().is_empty()
        expect job.confirm_packing(noon) fails :impossible_stack
        if not restate(edit site, edit job, jack, List.filled_by(3, _ => Count(dice.below(2)))) {
          expect restate(edit site, edit job, jack, site.stacks[jack].map(count => Count(count)))
        }
      }
      // A jack settles while its stack is being changed.
      :pack(_) if luck == 2 and job.changes().first() is some(change) => {
        settled = site.packed_to(change.jack) - dice.below(51)
        read_gauges(edit site, edit job, site.with_jack_at(change.jack, settled))
      }
      :pack(_) => pack(edit site, edit job)
      :move(_) if makes_picks and not job.other_jacks().is_empty() and dice.below(3) == 0 => {
        others = job.other_jacks()
        pick(edit site, edit job, others[dice.below(others.size)])
      }
      :move(stroke) => {
        miss = if luck < 4 { dice.below(160) - 80 } else { 0 }
        landed = if luck == 4 { stroke.from } else { Height(stroke.to + miss) }
        read_gauges(edit site, edit job, site.with_jack_at(stroke.jack, landed))
      }
      :halted if luck < 5 => {
        (jack, stated) = (dice.below(jacks), List.filled_by(3, _ => Count(dice.below(2))))
        if not restate(edit site, edit job, jack, stated) {
          expect restate(edit site, edit job, jack, [0, 0, 0])
        }
      }
      :halted if site.would_halt(site.heights) => read_gauges(edit site, edit job, last_good)
      :halted => {
        job.release(Release { by: "R. Okafor", reason: "" }, noon)
        site.is_halted = false
      }
      :find_plates(_) if luck > 2 => {
        recount(edit site, edit job, List.filled_by(3, _ => Count(dice.below(6))))
      }
      :read_gauges => read_gauges(edit site, edit job, copy site.heights)
      :find_plates(_) | :hold | :done => turn(edit site, edit job)
    }

    if not site.would_halt(site.heights) { last_good = copy site.heights }
    check_agreement(site, job)
  }
}
