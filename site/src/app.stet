// A watch workshop's interview, which decides the fate of an off-size balance staff.
must only panic explicitly

import calls { CallError }
import icons { Icon }
import router
import widgets/dialog
import widgets/toasts
import widgets/tooltips
import ./drawer_screen
import ./drawing_screen
import ./interview_screen
import ./log_screen
import ./loss_warning { LossWarning }
import ./saving
import ./shop
import ./ticket_screen
import ./transcript { Transcript }

// Nothing that the workshop keeps is thrown away without a yes.
claim before shop.withdraw(_) { dialog.confirm returned true }
claim before shop.record(_, event) { event != :fitted or dialog.confirm returned true }
claim before shop.take_back_step(_) { dialog.confirm returned true }
claim before shop.remove_spare(_) { dialog.confirm returned true }
claim before shop.remove_samples() { dialog.confirm returned true }
claim before shop.restore_drawing() { dialog.confirm returned true }

fn current(section: Str) -> Literal? {
  if (router.segments().first() else "") == section { "page" } else { none }
}

pub view Layout(children: view()) {
  <div class="shell">
    <header>
      <a class="brand" href="/"><Icon name={icons.watch}/>"Rework, Pair or Scrap"</a>
      <nav>
        <a href="/" aria-current={current("")}><Icon name={icons.ruler}/>"Interview"</a>
        <a href="/spares" aria-current={current("spares")}><Icon name={icons.archive}/>"Spares"</a>
        <a href="/log" aria-current={current("log")}><Icon name={icons.scroll_text}/>"Log"</a>
        <a href="/drawing" aria-current={current("drawing")}>
          <Icon name={icons.drafting_compass}/>"Drawing"
        </a>
      </nav>
    </header>
    <LossWarning/>
    if saving.is_out_of_date { <OutOfDate/> } else { children() }
    <dialog.ConfirmDialog/>
    <toasts.ToastList/>
    <tooltips.Tooltips/>
  </div>
}

// It takes the place of every screen, since any of them could show what's no longer so.
view OutOfDate() {
  <title>"Out of date · Rework, Pair or Scrap"</title>
  <main class="flow narrow">
    <h1 tabindex="-1" autofocus>"This tab is out of date, and has to be reloaded"</h1>
    <p>
      "It couldn't save a change, and another tab has saved since. Reloading keeps your interview, "
      "but any other change that wasn't saved will have to be made again."
    </p>
    <p><button class="primary" on.click={Nav.reload()}>"Reload"</button></p>
    if router.segments().is_empty() { <Transcript/> }
  </main>
}

view NotFound(error: CallError) at else in Layout {
  <title>"Not found"</title>
  <main class="flow narrow">
    <h1>{error.message}</h1>
    <p><a href="/">"Go to the interview"</a></p>
  </main>
}
