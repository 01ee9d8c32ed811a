// The pickup notices, from confirmation until the item is handed over.
import icons { Icon }
import locale
import widgets/dialog
import widgets/toasts
import ../app { Layout }
import ../parts/thing { Thing }
import ../rules/notices { Notice }
import ../state

view Pickups() at "/pickups" in Layout {
  live collected = notices.collected(state.desk)
  var to_print: Notice? = none

  // Another tab may end the pickup while its dialog is open.
  live printing = state.waiting_notices.first_where(notice => notice == @to_print)

  <title>"Pickups · Lost on the Tram"</title>
  <main class="flow">
    <header>
      <hgroup>
        <h1>"Pickups"</h1>
        <p>"Each of these items is set aside for one person, and is never listed for disposal."</p>
      </hgroup>
    </header>
    if state.waiting_notices.is_empty() {
      <div class="empty">
        <Icon name={icons.ticket}/>
        <p>
          "Nothing is waiting to be collected. Confirm a pair in the "
          <a href="/">"queue"</a>
          " to make a notice."
        </p>
      </div>
    }
    <div class="notices" tabindex="-1">
      for notice in state.waiting_notices key notice.loss.id {
        <div class="notice">
          <Letter notice={notice}/>
          <Counter notice={notice} on.print={@to_print = notice}/>
        </div>
      }
    </div>
    if not @collected.is_empty() { <Collected all={@collected}/> }
    if @printing is some(notice) {
      <dialog.Dialog aria-label="Print the notice" on.close={@to_print = none}>
        <Letter notice={notice}/>
        <div class="row print-buttons">
          <button on.click={@to_print = none}>"Close"</button>
          <button class="primary" on.click={Window.print()}>"Send to the printer"</button>
        </div>
      </dialog.Dialog>
    }
  </main>
}

view Letter(notice: Notice) {
  <article class="letter">
    <header>
      <hgroup>
        <p class="eyebrow">"Noutoilmoitus · Pickup notice"</p>
        <h2 class="code">{notice.pickup.item}</h2>
      </hgroup>
      <Thing look={notice.loss.look} size={52}/>
    </header>
    for i, paragraph in notice.paragraphs() key i { <p>{paragraph}</p> }
  </article>
}

// The stub is the clerk's half, and isn't printed.
view Counter(notice: Notice, on.print) {
  name = notice.loss.name

  <div class="stub">
    <p class="muted">
      "To {if notice.loss.contact.is_empty() { name } else { notice.loss.contact }}"
    </p>
    <Reason notice={notice}/>
    <div class="row">
      <button class="small" aria-label="Copy {name}’s notice" on.click={copy_letter(notice)}>
        <Icon name={icons.copy_icon}/>"Copy"
      </button>
      <button class="small" aria-label="Print {name}’s notice" on.click={on.print()}>
        <Icon name={icons.printer}/>"Print"
      </button>
      <button class="small" aria-label="Not {name}’s after all" on.click={cancel(notice)}>
        "Not theirs"
      </button>
      <button class="small primary" aria-label="Hand over to {name}" on.click={hand_over(notice)}>
        "Hand over"
      </button>
    </div>
  </div>
}

// A reason may quote a detail, so it's no part of a notice, and is left off any printout.
view Reason(notice: Notice) {
  if state.desk.reason_for(notice.loss.id, notice.pickup.item) is some(reason) {
    <p class="reason"><b>"Paired by hand."</b> " Reason: {reason}"</p>
  }
}

view Collected(all: [Notice]) {
  <section>
    <h2>"Back with their owners"</h2>
    <ul class="list">
      for notice in all key notice.loss.id {
        <li>
          <Thing look={notice.loss.look}/>
          <div>
            {notice.loss.name} <small>"{notice.loss.look.title()}, {notice.pickup.item}"</small>
            <Reason notice={notice}/>
          </div>
          if notice.pickup.collected is some(day) { <span class="muted">{locale.date(day)}</span> }
        </li>
      }
    </ul>
  </section>
}

action copy_letter(notice: Notice) {
  skip if running

  is_copied = await Clipboard.write(notice.letter())
  toasts.show(if is_copied { "The notice was copied." } else { "This browser wouldn’t copy it." })
}

fn hand_over(notice: Notice) {
  today = state.today
  if state.decide(desk => desk.hand_over(notice.loss.id, today)) {
    toasts.show("{notice.pickup.item} is back with {notice.loss.name}.", kind: :success)
  }
}

fn cancel(notice: Notice) {
  if state.decide(desk => desk.cancel_pickup(notice.loss.id)) {
    toasts.show(
      "{notice.pickup.item} is back on the shelf, and {notice.loss.name} is back in the queue."
    )
  }
}
