// The form that changes one pair of limits on the drawing.
import widgets/dialog
import ./limits { BadLimits, Subject }
import ./movement { Drawing }
import ./rejected_change { RejectedChange }
import ./shop

pub view LimitsDialog(subject: Subject, on.close) {
  var low: Int? = subject.limits(shop.drawing).low
  var high: Int? = subject.limits(shop.drawing).high
  var problem: Text? = none

  fn save() {
    (some(least), some(most)) = (@low, @high) else {
      @problem = "Give both limits, in whole microns."
      return
    }

    shop.set_limits(subject, least, most) catch failure {
      @problem = match failure {
        BadLimits(bad) => bad.message
        RejectedChange(rejection) => rejection.message()
      }

      return
    }

    on.close()
  }

  <dialog.AlertDialog aria-label={subject.label()} on.close={on.close()}>
    <h2>{subject.label()}</h2>
    <p class="muted">"The standard drawing has {subject.limits(Drawing {}).label()}."</p>
    <form on.submit={save()} on.input={@problem = none}>
      <label>"Least, in µm" <input type="number" value={edit @low}/></label>
      <label>"Most, in µm" <input type="number" value={edit @high}/></label>
      if @problem is some(message) { <p class="danger" role="alert">{message}</p> }
      <footer>
        <button type="button" on.click={on.close()}>"Cancel"</button>
        <button class="primary">"Save"</button>
      </footer>
    </form>
  </dialog.AlertDialog>
}
