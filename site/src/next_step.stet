// The controls for what a ticket is waiting for. They aren't printed.
import unicode
import widgets/toasts
import ./refusal { Refusal }
import ./shop
import ./ticket { Event, Ticket }

pub fn explain(refusal: Refusal) { toasts.show(refusal.message(), kind: :error, duration: 15s) }

fn record(ticket: Ticket, event: Event) {
  shop.record(ticket, event) catch refusal { explain(refusal) }
}

pub view NextStep(ticket: Ticket) {
  match ticket.progress() {
    :to_approve => <Approval ticket={ticket}/>
    else => {}
  }
}

// This isn't a form, since Enter in the name would then count as an approval.
view Approval(ticket: Ticket) {
  var name = ""

  <section class="sheet next-step screen-only">
    <h2>"Has it been approved?"</h2>
    <div class="row">
      <label>"Name of whoever decided" <input autocomplete="off" value={edit @name}/></label>
      <button on.click={record(ticket, :approved(unicode.trim(@name)))}>"Approved"</button>
      <button on.click={record(ticket, :refused(unicode.trim(@name)))}>"Refused"</button>
    </div>
  </section>
}
