// A watch workshop's interview, which decides the fate of an off-size balance staff.
import calls { CallError }
import icons { Icon }
import ./interview_screen

pub view Layout(children: view()) {
  <div class="shell">
    <header>
      <a class="brand" href="/"><Icon name={icons.watch}/>"Rework, Pair or Scrap"</a>
    </header>
    children()
  </div>
}

view NotFound(error: CallError) at else in Layout {
  <title>"Not found"</title>
  <main class="flow narrow">
    <h1>{error.message}</h1>
    <p><a href="/">"Go to the interview"</a></p>
  </main>
}
