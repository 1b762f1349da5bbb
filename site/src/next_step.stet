// The controls for what a ticket is waiting for. They aren't printed.
import router
import unicode
import widgets/dialog
import ./bench
import ./case { Spare }
import ./microns { Span }
import ./rejection_toast { show_rejection }
import ./shop
import ./size_form { SizeForm }
import ./ticket { Event, Ticket }
import ./words { how_to_measure, noun, spare_name }

fn record(ticket: Ticket, event: Event) {
  shop.record(ticket, event) catch rejection { show_rejection(rejection) }
}

pub view NextStep(ticket: Ticket) {
  if shop.workshop.state(ticket) == :replaced { return }
  match ticket.progress() {
    :to_approve => <Approval ticket={ticket}/>
    :to_cut => if ticket.verdict is :rework(target) { <Reading ticket={ticket} target={target}/> }
    :to_fit => if ticket.verdict is :pair(spare) { <Fitting ticket={ticket} spare={spare}/> }
    else => {}
  }

  if ticket.can_decide_again() { <DecideAgain ticket={ticket}/> }
}

// This isn't a form, since Enter in the name would then count as an approval.
view Approval(ticket: Ticket) {
  var name = ""

  <section class="sheet next-step screen-only">
    <h2>"Has it been approved?"</h2>
    <div class="row">
      <label>"Name of whoever decided" <input autocomplete="off" value={edit @name}/></label>
      <button on.click={record(ticket, :approved(unicode.trim(@name)))}>"Approved"</button>
      <button on.click={record(ticket, :refused(unicode.trim(@name)))}>"Refused"</button>
    </div>
  </section>
}

// The field leaves the focus on the verdict, or a phone would scroll past the ticket's warnings.
view Reading(ticket: Ticket, target: Span) {
  dimension = ticket.case.dimension

  <section class="sheet next-step screen-only">
    <h2>"What does the {noun(dimension)} measure now?"</h2>
    <p class="muted">"{how_to_measure(dimension)} The target is {target.label()}."</p>
    <SizeForm
      limits={ticket.case.drawing.limits(dimension)}
      accept="Record it"
      takes_focus={false}
      on.size={record(ticket, :measured(value))}
    />
  </section>
}

view Fitting(ticket: Ticket, spare: Spare) {
  fn fit() {
    seen = copy ticket
    if await dialog.confirm(
      "Record that {spare.tag} is fitted?",
      detail: "This can't be taken back. The spare will leave the drawer for good.",
      accept: "It's fitted",
      is_destructive: true,
    ) {
      record(seen, :fitted)
    }
  }

  <section class="sheet next-step screen-only">
    <h2>"Has {spare_name(spare)} been fitted?"</h2>
    <button class="primary" on.click={await fit()}>"Record the fitting"</button>
  </section>
}

view DecideAgain(ticket: Ticket) {
  fn decide() {
    seen = copy ticket
    if seen.is_within(shop.drawing) { return record(seen, :closed(shop.drawing)) }
    if bench.is_in_the_way_of(seen) {
      is_sure = await dialog.confirm(
        "Give up the interview that's under way?",
        detail: "It hasn't been logged, so its answers will be lost.",
        accept: "Give it up",
        is_destructive: true,
      )
      if not is_sure { return }
    }

    bench.decide_again(seen)
    router.push("/")
  }

  <section class="sheet next-step screen-only">
    <p>
      if ticket.is_within(shop.drawing) {
        "At {ticket.size()} µm it's within today's drawing, so deciding again will close this ticket."
      } else {
        "A new interview can start from the staff as it is now, at {ticket.size()} µm."
      }
    </p>
    <button on.click={await decide()}>"Decide again"</button>
  </section>
}
