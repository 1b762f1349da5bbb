// One logged verdict with its sums, to print and keep with the staff.
import icons { Icon }
import locale
import router
import widgets/dialog
import ./app { Layout }
import ./callouts { marks }
import ./chain_card { ChainCards }
import ./figure { Figure }
import ./next_step { NextStep }
import ./rejection_toast { show_rejection }
import ./shop
import ./state_badge { StateBadge }
import ./step_list { StepList }
import ./ticket { Ticket }
import ./verdict_card { VerdictCard }
import ./warnings { ticket_warnings }
import ./words { deviation, finish_label, spare_name }

view TicketScreen(number: Int) at "/log/{number}" in Layout {
  <title>"Ticket {number} · Rework, Pair or Scrap"</title>
  if shop.ticket(number) is some(ticket) {
    <main class="bench">
      <div class="conversation">
        <TicketBar ticket={ticket}/>
        <VerdictCard
          case={ticket.case}
          verdict={ticket.verdict}
          warnings={ticket_warnings(ticket)}
          has_reading={ticket.has_reading()}
        >
          <Facts ticket={ticket}/>
          <StepList ticket={ticket}/>
        </VerdictCard>
        <NextStep key={(number, ticket.steps.size)} ticket={ticket}/>
        <section class="sheet after-picture" aria-label="The sums">
          <ChainCards case={ticket.case} verdict={ticket.verdict}/>
        </section>
      </div>
      <aside>
        <Figure marks={marks(ticket.case, ticket.verdict)} caption="The sizes on ticket {number}."/>
      </aside>
    </main>
  } else {
    <main class="flow narrow">
      <h1>"There's no ticket {number}"</h1>
      <p>"It may have been withdrawn. " <a href="/log">"See the log"</a> "."</p>
    </main>
  }
}

view TicketBar(ticket: Ticket) {
  fn withdraw() {
    number = ticket.number
    outcome = if ticket.verdict is :pair(spare) {
      "The {spare_name(spare)} will be free for another staff, so make sure that it's in the drawer."
    } else {
      "It will be removed from the log."
    }

    detail = if shop.workshop.ticket_before(ticket) is some(before) {
      "{outcome} Ticket {before.number} will be put back as it was."
    } else {
      outcome
    }

    if await dialog.confirm(
      "Withdraw ticket {number}?",
      detail: detail,
      accept: "Withdraw it",
      is_destructive: true,
    ) {
      shop.withdraw(number) catch rejection { return show_rejection(rejection) }
      router.replace("/log")
    }
  }

  <header class="row">
    <h2>"Ticket {ticket.number}"</h2>
    <StateBadge state={shop.workshop.state(ticket)}/>
    <div class="row end screen-only">
      if ticket.steps.is_empty() {
        <button class="ghost" on.click={await withdraw()}>
          <Icon name={icons.undo_2}/>"Withdraw"
        </button>
      }
      <button class="ghost" on.click={Window.print()}><Icon name={icons.printer}/>"Print"</button>
      <a class="button primary" href="/">"Next staff"</a>
    </div>
  </header>
}

view Facts(ticket: Ticket) {
  case = ticket.case
  limits = case.drawing.limits(case.dimension)

  <dl class="facts">
    if not ticket.job.is_empty() { <div><dt>"Job"</dt><dd>{ticket.job}</dd></div> }
    <div>
      <dt>{case.dimension.label}</dt><dd>"{case.size} µm, {deviation(case.size, limits)}"</dd>
    </div>
    <div><dt>"Drawing"</dt><dd>{limits.label()}</dd></div>
    <div><dt>"Finish"</dt><dd>{finish_label(case.finish)}</dd></div>
    <div><dt>"Logged"</dt><dd>{locale.date(ticket.day)}</dd></div>
    if shop.workshop.ticket_before(ticket) is some(before) {
      <div>
        <dt>"Replaces"</dt><dd><a href="/log/{before.number}">"Ticket {before.number}"</a></dd>
      </div>
    }
    if shop.workshop.ticket_after(ticket) is some(after) {
      <div>
        <dt>"Replaced by"</dt><dd><a href="/log/{after.number}">"Ticket {after.number}"</a></dd>
      </div>
    }
  </dl>
  if ticket.progress() == :to_approve { <p class="signature">"Approved by, and date"</p> }
}
