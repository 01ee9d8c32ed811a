// Compares the desk with a slow, plain model of the brief, in a world small enough to collide.
import json
import time { Date }
import ./dates { january, march_1, on }
import ./desk { Desk }
import ./disposal
import ./examples { found_gloves, inbound, lost_gloves }
import ./finished
import ./further
import ./queue
import ./records { Topic }
import ./runs { Journey }

type Few = Int where 0 <= it <= 2

// Times are counted in tens of minutes from 08:00.
type Tick = Int where 0 <= it <= 6

// A find may be so many days late, or be filed as an "other" called "Mittens".
table Slip     | days: Int | is_mittens: Bool {
  week         | 7         | false
  month        | 30        | false
  mittens      | 0         | true
  late_mittens | 7         | true
}

// Every window is on January 4, and every handover and disposal is on March 1.
type Cutoff = january_4 | january_5 | march_1 | march_2

const ticks_a_day = 144

type Step =
  | load_run(vehicle: Few, starts: Tick)
  | lose(loss: Few, earliest: Tick)
  | find(item: Few, vehicle: Few, found: Tick, mark: Few, slip: Slip?)
  | confirm(loss: Few, item: Few)
  | reject(loss: Few, item: Few)
  | reconsider(loss: Few, item: Few)
  | release(loss: Few, item: Few)
  | pair(loss: Few, item: Few, reason: Few)
  | ask(loss: Few, topic: Few, mark: Few)
  | reply(loss: Few, topic: Few, mark: Few)
  | withdraw(loss: Few)
  | reopen(loss: Few)
  | hand_over(loss: Few)
  | cancel(loss: Few)
  | dispose(item: Few)
  | remove(before: Cutoff)
  | reload

const marks: List<Text> = ["moose", "lynx", "swan"]
const reasons: List<Text> = ["Named it", "Had a photo", " \u{a0}"]

type Model {
  runs: List<(Int, Int)> = [],
  earliest: Map<Int, Int> = Map(),
  items: Map<Int, (Int, Int)> = Map(),
  marked: Map<Int, Int> = Map(),
  mittens: Map<Int, Bool> = Map(),
  asked: List<(Int, Int)> = [],
  hinted: List<(Int, Int)> = [],
  replies: Map<(Int, Int), Int> = Map(),
  promised: Map<Int, Int> = Map(),
  rejected: List<(Int, Int)> = [],
  released: List<(Int, Int)> = [],
  by_hand: Map<(Int, Int), Int> = Map(),
  withdrawn: List<Int> = [],
  collected: List<Int> = [],
  gone: List<Int> = [],
  removed_losses: List<Int> = [],
  removed_items: List<Int> = [],
}

fn Model.is_free(self, item: Int) -> Bool {
  not @promised.values().has(item) and not @gone.has(item)
}

fn Model.is_searching(self, loss: Int) -> Bool {
  not @promised.has(loss) and not @withdrawn.has(loss)
}

// A run is at the passenger's stop one tick after it starts, and their window is two ticks long.
fn Model.could_carry(self, earliest: Int, vehicle: Int, found: Int) -> Bool {
  fitting = @runs.filter(run => earliest <= run.1 + 1 <= earliest + 2)
  if fitting.is_empty() or not @runs.any(run => run.0 == vehicle) { return true }
  fitting.any(run => run.0 == vehicle and run.1 + 1 <= found)
}

// Returns the tests that a pair fails, or none if it's out of the question.
fn Model.failures(self, loss: Int, item: Int) -> List<Text>? {
  earliest = try @earliest.get(loss)
  (vehicle, found) = try @items.get(item)
  if found < earliest or found > earliest + 2 + 30 * ticks_a_day { return none }
  var failures = List<Text>()
  if not @could_carry(earliest, vehicle, found) { failures.push("tram") }
  if found > earliest + 2 + 7 * ticks_a_day { failures.push("week") }
  if @mittens.get(item) == true { failures.push("words") }
  failures
}

fn Model.fits(self, loss: Int, item: Int) -> Bool { @failures(loss, item)?.size == 0 }

fn Model.is_guarded(self, loss: Int, item: Int) -> Bool {
  @failures(loss, item)?.size is some(0 | 1) or @by_hand.has((loss, item))
}

fn Model.is_found_in_time(self, loss: Int, item: Int) -> Bool {
  @earliest.get(loss) is some(earliest) and @items.get(item) is some(it) and it.1 >= earliest
}

fn Model.is_possible(self, loss: Int, item: Int) -> Bool {
  is_by_hand = @by_hand.has((loss, item)) and @is_found_in_time(loss, item)
  (@fits(loss, item) or is_by_hand) and not @rejected.has((loss, item)) and @is_free(item)
}

fn Model.is_open(self, loss: Int) -> Bool { not @withdrawn.has(loss) and not @collected.has(loss) }

fn Model.keeps(self, loss: Int, item: Int) -> Bool { @is_open(loss) and @is_possible(loss, item) }

fn Model.is_near_miss(self, loss: Int, item: Int) -> Bool {
  @is_open(loss)
    and @is_free(item)
    and @failures(loss, item)?.size == 1
    and not @by_hand.has((loss, item))
}

fn Model.keeps_near_miss(self, loss: Int, item: Int) -> Bool {
  @is_near_miss(loss, item) and not @rejected.has((loss, item)) and not @released.has((loss, item))
}

fn Model.shows_near_miss(self, loss: Int, item: Int) -> Bool {
  @is_searching(loss) and @is_near_miss(loss, item) and not @rejected.has((loss, item))
}

// Each item's one detail has one key word.
fn Model.is_lead(self, loss: Int, item: Int) -> Bool {
  mark = @marked.get(item) else return false
  @shows_near_miss(loss, item)
    and not @hinted.has((loss, mark))
    and [0, 1, 2].any(topic => @replies.get((loss, topic)) == mark)
}

fn Model.is_listed(self, item: Int) -> Bool {
  @items.has(item)
    and @is_free(item)
    and not [0, 1, 2].any(loss => @keeps(loss, item) or @keeps_near_miss(loss, item))
}

fn Model.allows(self, step: Step) -> Bool {
  match step {
    :load_run(_, _) | :reconsider(_, _) | :reopen(_) | :remove(_) | :reload => true
    :lose(loss, _) => not @promised.has(loss) and not @removed_losses.has(loss)
    :find(item, _, _, _, _) => @is_free(item) and not @removed_items.has(item)
    :release(loss, item) => @is_near_miss(loss, item)
    :pair(loss, item, reason) =>
      reason != 2 and @is_searching(loss) and @is_free(item) and @is_found_in_time(loss, item)
    :confirm(loss, item) => @is_searching(loss) and @is_possible(loss, item)
    :reject(loss, item) => @earliest.has(loss) and @items.has(item) and @is_searching(loss)
    :withdraw(loss) => @earliest.has(loss) and @is_searching(loss)
    :ask(loss, topic, mark) => @earliest.has(loss)
      and @is_searching(loss)
      and not @asked.has((loss, topic))
      and not [0, 1, 2].any(item => @is_guarded(loss, item) and @marked.get(item) == mark)
    :reply(loss, topic, _) => @asked.has((loss, topic))
    :hand_over(loss) | :cancel(loss) => @promised.has(loss) and not @collected.has(loss)
    :dispose(item) => @is_listed(item)
  }
}

fn Model.apply(edit self, step: Step) {
  match step {
    :load_run(vehicle, starts) => @runs.push((vehicle, starts))
    :lose(loss, earliest) => @earliest[loss] = earliest
    :find(item, vehicle, found, mark, slip) => {
      @items[item] = (vehicle, found + (slip?.days else 0) * ticks_a_day)
      @mittens[item] = slip?.is_mittens == true
      @marked[item] = mark
    }
    :confirm(loss, item) => @promised[loss] = item
    :reject(loss, item) => @rejected.push((loss, item))
    :reconsider(loss, item) => @rejected.retain(it => it != (loss, item))
    :release(loss, item) => @released.push((loss, item))
    :pair(loss, item, reason) => {
      @by_hand[(loss, item)] = reason
      @rejected.retain(it => it != (loss, item))
    }
    :ask(loss, topic, mark) => {
      @asked.push((loss, topic))
      @hinted.push((loss, mark))
    }
    :reply(loss, topic, mark) => @replies[(loss, topic)] = mark
    :withdraw(loss) => @withdrawn.push(loss)
    :reopen(loss) => @withdrawn.retain(it => it != loss)
    :hand_over(loss) => @collected.push(loss)
    :cancel(loss) => if @promised.swap_remove(loss) is some(item) { @rejected.push((loss, item)) }
    :dispose(item) => @gone.push(item)
    :remove(before) => @remove(before)
    :reload => {}
  }
}

fn Model.remove(edit self, before: Cutoff) {
  var losses = List<Int>(), items = List<Int>()
  if before != :january_4 { losses.extend(@withdrawn) }

  if before == :march_2 {
    losses.extend(@collected)
    items = @gone + @collected.map(loss => @promised[loss])
  }

  @removed_losses.extend(losses)
  @removed_items.extend(items)
  for loss in losses {
    @earliest.swap_remove(loss)
    @promised.swap_remove(loss)
    @withdrawn.retain(it => it != loss)
    @collected.retain(it => it != loss)
    @asked.retain(it => it.0 != loss)
    @hinted.retain(it => it.0 != loss)
    @replies.retain((it, _) => it.0 != loss)
  }

  for item in items {
    @items.swap_remove(item)
    @marked.swap_remove(item)
    @mittens.swap_remove(item)
    @gone.retain(it => it != item)
  }

  @rejected.retain(it => not losses.has(it.0) and not items.has(it.1))
  @released.retain(it => not losses.has(it.0) and not items.has(it.1))
  @by_hand.retain((it, _) => not losses.has(it.0) and not items.has(it.1))
}

fn Cutoff.date(self) -> Date {
  match self {
    :january_4 => january(4)
    :january_5 => january(5)
    :march_1 => march_1()
    :march_2 => Date.from_day_number(march_1().day_number() + 1)
  }
}

fn time_at(tick: Int) -> Int { on(4, "08:00") + 10 * tick }

fn apply(edit desk: Desk, step: Step) {
  match step {
    :load_run(vehicle, starts) => desk.put_runs([inbound("{vehicle}", time_at(starts))])
    :lose(id, earliest) => {
      var loss = lost_gloves("{id}")
      loss.journey = Journey {
        ..loss.journey,
        earliest: time_at(earliest),
        latest: time_at(earliest + 2),
      }

      desk.put_loss(loss)
    }
    :find(id, vehicle, found, mark, slip) => {
      var item = found_gloves("{id}", "{vehicle}", time_at(found))
      item.found += (slip?.days else 0) * 24 * 60
      if slip?.is_mittens == true {
        (item.look.kind, item.look.description) = (:other, "Mittens")
      }

      item.details[0].text = "A {marks[mark]}"
      desk.put_item(item)
    }
    :confirm(loss, item) => desk.confirm("{loss}", "{item}", march_1())
    :reject(loss, item) => desk.reject("{loss}", "{item}")
    :reconsider(loss, item) => desk.reconsider("{loss}", "{item}")
    :release(loss, item) => desk.release("{loss}", ["{item}"])
    :pair(loss, item, reason) => desk.pair_by_hand("{loss}", "{item}", reasons[reason])
    :ask(loss, topic, mark) => desk.ask("{loss}", Topic.all[topic], "Any {marks[mark]}?")
    :reply(loss, topic, mark) => desk.record_reply("{loss}", Topic.all[topic], "A {marks[mark]}")
    :withdraw(loss) => desk.withdraw("{loss}")
    :reopen(loss) => desk.reopen("{loss}")
    :hand_over(loss) => desk.hand_over("{loss}", march_1())
    :cancel(loss) => desk.cancel_pickup("{loss}")
    :dispose(item) => desk.dispose(["{item}"], march_1())
    :remove(before) => desk.remove_finished(before.date(), finished.find(desk, before.date()))
    :reload => desk = json.try_decode<Desk>(json.encode(desk)) else panic("a saved desk reads back")
  }
}

test "the refusals, the queue, the pickups and the disposal list agree with the model" (
  has_lead: Bool,
  has_handover: Bool,
  steps: List<Step>,
) {
  var desk = Desk(), model = Model {}
  desk.holding_days = 10
  start = [
    Step.lose(0, 0), :lose(1, 2), :find(0, 0, 3, 0, none), :find(1, 1, 6, 1, none), :load_run(0, 1),
  ]

  // Item 2 is a near miss for claim 0, and its claimant has described it.
  lead: List<Step> = [
    :find(1, 0, 3, 0, none), :find(2, 0, 3, 2, :mittens), :ask(0, 0, 1), :reply(0, 0, 2),
  ]
  handover: List<Step> = if has_handover { [:confirm(1, 1), :hand_over(1)] } else { [] }
  for step in start + (if has_lead { lead } else { [] }) + handover + steps {
    var is_taken = true
    apply(edit desk, step) catch _ { is_taken = false }
    expect is_taken == model.allows(step)
    if is_taken { model.apply(step) }
    cases = queue.cases(desk)
    listed = disposal.list(desk, march_1())
    holds = disposal.holds(desk, march_1())
    near_misses = disposal.near_misses(desk, march_1())
    for case in cases {
      loss = case.loss.id.to_int() else panic("the ids are numbers")
      shown = further.near_misses(desk, case.loss).map(it => (it.item.id, it.is_lead()))
      expected = [0, 1, 2]
        .filter(item => model.shows_near_miss(loss, item))
        .sorted_by(item => (not model.is_lead(loss, item), model.items.get(item)?.1 else 0))
      expect shown == expected.map(item => (Text("{item}"), model.is_lead(loss, item)))
      expect case.lead_count == expected.count(item => model.is_lead(loss, item))
    }

    for id in 0..=2 {
      expect desk.losses.has("{id}") == model.earliest.has(id)
      expect desk.items.has("{id}") == model.items.has(id)
      expect desk.questions_to("{id}").size == model.asked.count(it => it.0 == id)
    }

    for item in 0..=2 {
      expect listed.any(it => it.id == "{item}") == model.is_listed(item)
      for loss in 0..=2 {
        is_proposed = cases.any(case => {
          case.loss.id == "{loss}" and case.pairs.any(pair => pair.item.id == "{item}")
        })

        is_held =
          holds.any(hold => hold.item.id == "{item}" and hold.losses.any(it => it.id == "{loss}"))
        expect is_held == model.keeps(loss, item)
        failed = near_misses
          .filter(it => it.loss.id == "{loss}")
          .flat_map(it => it.held.filter(miss => miss.item.id == "{item}"))
          .map(miss => Text(miss.failed.name))
        if model.keeps_near_miss(loss, item) {
          expect model.failures(loss, item) == failed
        } else {
          expect failed.is_empty()
        }

        reason = model.by_hand.get((loss, item)).map(it => reasons[it])
        expect desk.reason_for("{loss}", "{item}") == reason
        expect is_proposed == (model.is_searching(loss) and model.is_possible(loss, item))
        expect (desk.pickups.get("{loss}")?.item == "{item}") == (model.promised.get(loss) == item)
      }
    }
  }
}
