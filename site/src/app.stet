// A lost property desk for a tram network. This is the frame around its screens.
import browser
import calls { CallError }
import icons { Icon }
import router
import widgets/dialog
import widgets/toasts
import ./help { Help }
import ./ledger/editor { Editor }
import ./ledger/ledger
import ./queue/by_hand { PairForm }
import ./queue/screen
import ./rules/deeds
import ./rules/desk { Desk }
import ./rules/notices { Notice }
import ./screens/overdue
import ./screens/pickups
import ./screens/trams
import ./state

// The page copies nothing for a claimant but a question that's accepted and saved, or a notice.
claim before Clipboard.write(copied) {
  (Desk.ask(text: copied) returned _ and state.change returned true)
    or Notice.letter returned copied
}

// An earlier desk is put back only if it forgets nothing that was done, or the clerk has said yes.
claim before state.put_back(restored) {
  deeds.forgotten(earlier: restored) returned none or dialog.confirm returned true
}

// Finished records are removed only once the clerk has said yes.
claim before Desk.remove_finished { dialog.confirm returned true }

pub view Layout(children: view()) {
  live to_review = state.cases.count(case => case.stage() is :replied | :to_review)

  <div class="shell" on.keydown={help.press(event)}>
    <header class="dark">
      <a class="brand" href="/"><Icon name={icons.tram_front}/>"Lost on the Tram"</a>
      <nav>
        <NavLink to="/" icon={icons.inbox} label="Queue" count={@to_review}/>
        <NavLink to="/trams" icon={icons.route} label="Trams"/>
        <NavLink
          to="/pickups"
          icon={icons.ticket}
          label="Pickups"
          count={state.waiting_notices.size}
        />
        <NavLink
          to="/disposal"
          icon={icons.archive_x}
          label="Disposal"
          count={state.disposal_list.size}
        />
        <NavLink to="/records" icon={icons.notebook_tabs} label="Records"/>
      </nav>
      <div class="row tools">
        <button
          class="ghost"
          aria-label="Undo"
          disabled={not state.can_undo}
          on.click={state.undo()}
        >
          <Icon name={icons.undo_2}/>
          <span class="tool-name">"Undo"</span>
        </button>
        <button class="ghost" aria-label="How it works" on.click={help.open()}>
          <Icon name={icons.circle_question_mark}/>
          <span class="tool-name">"How it works"</span>
        </button>
      </div>
    </header>
    if state.is_unreadable {
      <p class="alert danger" role="alert">
        "What this browser had saved couldn’t be read, so this is the made-up sample."
      </p>
    }
    children()
    <Editor/>
    <PairForm/>
    <Help/>
    <dialog.ConfirmDialog/>
    <toasts.ToastList/>
  </div>
}

view NavLink(to: Href, icon: icons.Drawing, label: Str, count: Int = 0) {
  <a
    href={to}
    aria-label={label}
    aria-current={if "/{router.segments().join("/")}" == "{to}" { "page" }}
  >
    <Icon name={icon}/>
    {label}
    if count > 0 { <span class="count">"{count}"</span> }
  </a>
}

view NotFound(error: CallError) at else in Layout {
  <main class="flow narrow">
    <h1>"This page is lost too"</h1>
    <p>"{error.message} " <a href="/">"Go back to the queue."</a></p>
  </main>
}
