// The item's details, the question that's drafted from one, and the claimant's replies.
import browser
import icons { Icon }
import widgets/toasts
import ../parts/labels { Marked }
import ../rules/desk { Question }
import ../rules/giveaways
import ../rules/questions
import ../rules/queue { Case }
import ../rules/records { Detail, Identity, Item, Loss, Topic }
import ../rules/replies
import ../sample/sample
import ../state
import ./place

// What's half typed is kept here, so that it outlasts a look at another pair.
var typed_questions = Map<(Identity, Topic), Text>()
var typed_replies = Map<(Identity, Topic), Text>()

pub view Asking(case: Case, item: Item) {
  live next = questions.detail_to_ask(item, case.loss, case.questions)
  live guarded = state.desk.guarded_items(case.loss)

  <section class="panel">
    <h2>"Only the owner would know"</h2>
    for i, detail in item.details key i { <Secret detail={detail} item={item} case={case}/> }
    for question in case.questions key question.topic {
      <Exchange question={question} item={item} case={case}/>
    }
    if case.stage() == :waiting { return }
    if @next is some(detail) {
      // An untouched draft starts over if a new or corrected item makes its wording unsafe.
      drafted = questions.draft(detail.topic, @guarded) else ""
      <Draft
        loss={case.loss}
        item={item}
        guarded={@guarded}
        topic={detail.topic}
        drafted={drafted}
        key="{detail.topic.name} {drafted}"
      />
    } else if item.details.is_empty() {
      <p class="muted">"No identifying detail was recorded for this item."</p>
    } else {
      <p class="muted">"There’s nothing more to ask about this item."</p>
    }
  </section>
}

view Secret(detail: Detail, item: Item, case: Case) {
  reply = queue.reply_about(detail, case.questions)
  echo = replies.echo(detail, item, case.loss, reply else "", asked: case.questions)
  given_away = giveaways.given_away(detail, item, case.questions)

  <div class="secret">
    <p class="eyebrow"><Icon name={icons.eye_off}/>"{detail.topic.label} · staff only"</p>
    <p class="detail"><Marked text={detail.text} marked={echo.matched}/></p>
    if given_away is some(secret) {
      <small class="danger">
        "An earlier question gave away “{secret}”. Its words don’t count in a reply."
      </small>
    }
    if reply is not none {
      <small class={if echo.is_strong() { "success" } else { "warning" }}>
        "The reply has {echo.matched.size} of its {echo.total.with_noun("key word", "key words")}."
      </small>
      if echo.contradicts {
        <p class="check">"But it gives a different number or different initials."</p>
      }
    } else if given_away is none and questions.is_told(detail, item, case.loss, case.questions) {
      <small>"Already in a description, so it won’t be asked."</small>
    }
  </div>
}

view Exchange(question: Question, item: Item, case: Case) {
  <div class="exchange">
    <p class="bubble asked">{question.text}</p>
    if question.reply is some(reply) {
      details = item.details.filter(detail => detail.topic == question.topic)
      matched = details.flat_map(
        detail => replies.echo(detail, item, case.loss, reply, asked: case.questions).matched
      )
      <p class="bubble replied"><Marked text={reply} marked={matched}/></p>
    } else {
      <ReplyForm loss={case.loss} topic={question.topic}/>
    }
  </div>
}

view ReplyForm(loss: Loss, topic: Topic) {
  live typed = @typed_replies.get((loss.identity(), topic)) else ""

  <form on.submit={record_reply(loss, topic, @typed.trim())}>
    <label>
      "Their reply"
      <textarea
        id="message"
        rows="2"
        value={@typed}
        on.input={@typed_replies[(loss.identity(), topic)] = value}
      ></textarea>
    </label>
    <div class="row">
      <button class="small" disabled={@typed.is_blank()}>"Save reply"</button>
      if sample.reply(loss, topic) is some(reply) {
        <button type="button" class="small primary" on.click={record_reply(loss, topic, reply)}>
          "Get a made-up reply"
        </button>
      }
    </div>
  </form>
}

// The reply may put another item first, so that one is shown.
fn record_reply(loss: Loss, topic: Topic, reply: Text) {
  if not state.change(desk => desk.record_reply(loss.id, topic, reply)) { return }
  _ = @typed_replies.swap_remove((loss.identity(), topic))
  shown = place.pair?.item.id
  place.go_to(loss.id)
  if place.pair?.item.id is some(best) and shown != best {
    toasts.show("After that reply, {best} is the likeliest.")
  }
}

view Draft(loss: Loss, item: Item, guarded: [Item], topic: Topic, drafted: Text) {
  var text = @typed_questions.get((loss.identity(), topic)) else drafted
  live giveaway = giveaways.giveaway(@text, guarded)

  // A field that's left empty gets its draft back next time.
  fn reword(typed: Text) {
    @text = typed
    if typed.is_blank() {
      _ = @typed_questions.swap_remove((loss.identity(), topic))
    } else {
      @typed_questions[(loss.identity(), topic)] = typed
    }
  }

  <form on.submit={ask(loss, item, topic, @text)}>
    <label>
      "Question to ask"
      <textarea
        id="message"
        rows="2"
        placeholder="Every drafted wording touches a detail, so write your own."
        aria-invalid={@giveaway is not none}
        value={@text}
        on.input={reword(value)}
      ></textarea>
    </label>
    if @giveaway is some(secret) {
      <p class="check danger" role="alert">
        <Icon name={icons.shield_alert}/>"“{secret}” would give a detail away."
      </p>
    } else if not @text.is_blank() {
      <p class="check success">
        <Icon name={icons.shield_check}/>"Uses no key word of any pair or near miss."
      </p>
    }
    <button class="ask" disabled={@text.is_blank() or @giveaway is not none}>
      <Icon name={icons.message_circle_question_mark}/>"Ask"
    </button>
  </form>
}

// The page can't send anything, so the question goes to the clipboard.
action ask(loss: Loss, item: Item, topic: Topic, text: Text) {
  overlap if running

  if not state.change(desk => desk.ask(loss.id, topic, text)) { return }
  _ = @typed_questions.swap_remove((loss.identity(), topic))
  place.go_to(loss.id, item: item.id)
  recipient = if loss.contact.is_empty() { loss.name } else { loss.contact }
  is_copied = await Clipboard.write(text)
  toasts.show(
    "{if is_copied { "Question copied" } else { "Question noted" }}. Send it to {recipient}."
  )
}
