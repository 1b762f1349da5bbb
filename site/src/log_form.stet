// Ends the interview by logging its verdict, which is also what promises a spare.
import router
import ./bench
import ./case { Case, Verdict }
import ./rejection_toast { show_rejection }
import ./shop

pub view LogForm(case: Case, verdict: Verdict) {
  fn log() {
    number = shop.log(
      case, verdict, bench.interview.job, bench.interview.replacing,
    ) catch rejection {
      bench.save_again()  // The rejection may call for a reload.
      return show_rejection(rejection)
    }

    bench.start_over()
    router.push("/log/{number}")
  }

  <form class="row log-form" on.submit={log()}>
    <label>
      "Job or serial number, if it has one"
      <input maxlength="60" value={bench.interview.job} on.input={bench.set_job(value)}/>
    </label>
    <button class="primary">
      if verdict is :pair(spare) { "Promise {spare.tag} and log it" } else { "Log it" }
    </button>
  </form>
}
