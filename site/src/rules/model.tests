// Compares the desk with a slow, plain model of the brief, in a world small enough to collide.
import ./desk { Desk }
import ./disposal
import ./examples { found_gloves, inbound, january, lost_gloves, on }
import ./queue
import ./runs { Journey }

type Few = Int where 0 <= it <= 2

// Times are counted in tens of minutes from 08:00.
type Tick = Int where 0 <= it <= 6

type Step =
  | load_run(vehicle: Few, starts: Tick)
  | lose(loss: Few, earliest: Tick)
  | find(item: Few, vehicle: Few, found: Tick)
  | confirm(loss: Few, item: Few)
  | reject(loss: Few, item: Few)
  | withdraw(loss: Few)
  | hand_over(loss: Few)
  | cancel(loss: Few)
  | dispose(item: Few)

type Model {
  runs: List<(Int, Int)> = [],
  earliest: Map<Int, Int> = Map(),
  items: Map<Int, (Int, Int)> = Map(),
  promised: Map<Int, Int> = Map(),
  rejected: List<(Int, Int)> = [],
  closed: List<Int> = [],
  gone: List<Int> = [],
}

fn Model.is_free(self, item: Int) -> Bool {
  not @promised.values().has(item) and not @gone.has(item)
}

fn Model.is_searching(self, loss: Int) -> Bool { not @promised.has(loss) and not @closed.has(loss) }

// A run is at the passenger's stop one tick after it starts, and their window is two ticks long.
fn Model.is_possible(self, loss: Int, item: Int) -> Bool {
  earliest = @earliest.get(loss) else return false
  (vehicle, found) = @items.get(item) else return false
  if found < earliest or @rejected.has((loss, item)) or not @is_free(item) { return false }
  fitting = @runs.filter(run => earliest <= run.1 + 1 <= earliest + 2)
  if fitting.is_empty() or not @runs.any(run => run.0 == vehicle) { return true }
  fitting.any(run => run.0 == vehicle and run.1 + 1 <= found)
}

fn Model.is_listed(self, item: Int) -> Bool {
  @items.has(item)
    and @is_free(item)
    and not [0, 1, 2].any(loss => not @closed.has(loss) and @is_possible(loss, item))
}

fn Model.apply(edit self, step: Step) {
  match step {
    :load_run(vehicle, starts) => @runs.push((vehicle, starts))
    :lose(loss, earliest) => if not @promised.has(loss) { @earliest[loss] = earliest }
    :find(item, vehicle, found) => if @is_free(item) { @items[item] = (vehicle, found) }
    :confirm(loss, item) => if @is_searching(loss) and @is_possible(loss, item) {
      @promised[loss] = item
    }
    :reject(loss, item) => if @is_searching(loss) { @rejected.push((loss, item)) }
    :withdraw(loss) => if @is_searching(loss) { @closed.push(loss) }
    :hand_over(loss) => if @promised.has(loss) { @closed.push(loss) }
    :cancel(loss) => if not @closed.has(loss) and @promised.swap_remove(loss) is some(item) {
      @rejected.push((loss, item))
    }
    :dispose(item) => if @is_listed(item) { @gone.push(item) }
  }
}

fn time_at(tick: Int) -> Int { on(4, "08:00") + 10 * tick }

fn apply(edit desk: Desk, step: Step) {
  match step {
    :load_run(vehicle, starts) => desk.put_runs([inbound("{vehicle}", time_at(starts))])
    :lose(id, earliest) => {
      var loss = lost_gloves("{id}")
      loss.journey = Journey {
        ..loss.journey,
        earliest: time_at(earliest),
        latest: time_at(earliest + 2),
      }

      desk.put_loss(loss)
    }
    :find(item, vehicle, found) =>
      desk.put_item(found_gloves("{item}", "{vehicle}", time_at(found)))
    :confirm(loss, item) => desk.confirm("{loss}", "{item}", january(31))
    :reject(loss, item) => desk.reject("{loss}", "{item}")
    :withdraw(loss) => desk.withdraw("{loss}")
    :hand_over(loss) => desk.hand_over("{loss}", january(31))
    :cancel(loss) => desk.cancel_pickup("{loss}")
    :dispose(item) => desk.dispose(["{item}"], january(31))
  }
}

test "the queue, the pickups and the disposal list agree with the model" (steps: List<Step>) {
  var desk = Desk(), model = Model {}
  desk.holding_days = 10
  start = [Step.lose(0, 0), :lose(1, 2), :find(0, 0, 3), :find(1, 1, 6), :load_run(0, 1)]
  for step in start + steps {
    model.apply(step)
    apply(edit desk, step) catch _ {}
    cases = queue.cases(desk)
    listed = disposal.list(desk, january(31))
    for item in 0..=2 {
      expect listed.any(it => it.id == "{item}") == model.is_listed(item)
      for loss in 0..=2 {
        is_proposed = cases.any(case => {
          case.loss.id == "{loss}" and case.pairs.any(pair => pair.item.id == "{item}")
        })

        expect is_proposed == (model.is_searching(loss) and model.is_possible(loss, item))
        expect (desk.pickups.get("{loss}")?.item == "{item}") == (model.promised.get(loss) == item)
      }
    }
  }
}
