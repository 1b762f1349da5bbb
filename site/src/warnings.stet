// What a machinist should know before acting on a verdict, and above all before scrapping.
import ./advice { advise }
import ./case { Case, Spare, Verdict }
import ./movement { Clearance, Dimension, Part }
import ./routes { is_mate, standing }
import ./samples { is_sample }
import ./ticket { Ticket }
import ./words { capitalized, deviation, noun, spare_name }

// Those on the verdict that ends an interview. A scrap has more there than its ticket will.
pub fn interview_warnings(
  case: Case,
  verdict: Verdict,
  spares: [Spare],
  tickets: [Ticket],
) -> List<Text> {
  var found = shared_warnings(case, verdict)
  if verdict != :scrap { return found }

  if could_be_saved_by_skipped(case, spares) {
    found.push("A measurement that you skipped might still save it. Take that answer back to try.")
  }

  found
    + might_be_off_size(unmeasured_spares(case, spares))
    + tickets.filter_map(ticket => missed_spare(case, ticket))
}

// Those on a ticket, where its steps add some.
pub fn ticket_warnings(ticket: Ticket) -> List<Text> {
  lapped_too_far(ticket.now())
    + closed_in_doubt(ticket)
    + shared_warnings(ticket.case, ticket.verdict)
}

// Those that are in both places, since they don't depend on the drawer or the log.
fn shared_warnings(case: Case, verdict: Verdict) -> List<Text> {
  made_up_spare(verdict)
    + faulty_movement(case, verdict)
    + faulty_mates(case, verdict)
    + blanks_relied_on(case, verdict)
}

fn lapped_too_far(case: Case) -> List<Text> {
  excess = -case.allowance_left()
  if case.finish != :hardened or excess <= 0 { return [] }
  [
    "The staff has lost {excess} µm more than its allowance, with {case.lost()} µm lapped off in all.",
  ]
}

fn closed_in_doubt(ticket: Ticket) -> List<Text> {
  some(:closed(drawing)) = ticket.steps.last()?.event else return []
  doubt = doubts(Case { ..ticket.now(), drawing }, :as_is) else return []
  ["The staff is within its drawing at {ticket.size()} µm, but {doubt}."]
}

fn made_up_spare(verdict: Verdict) -> List<Text> {
  :pair(spare) = verdict else return []
  if not is_sample(spare) { return [] }
  [
    "{capitalized(spare_name(spare))} is made up. It's one of the samples that the drawer starts with, and not a real part.",
  ]
}

fn faulty_movement(case: Case, verdict: Verdict) -> List<Text> {
  if verdict == :scrap { return [] }
  doubt = doubts(case, verdict) else return []
  ["The movement must be put right before this staff is fitted, since {doubt}."]
}

// Such as "endshake (85–103 µm) isn't sure to hold", or none if every clearance is.
fn doubts(case: Case, verdict: Verdict) -> Text? {
  var names = case.in_doubt(verdict).map(clearance => {
    "{clearance.label.lower_ascii()} ({case.gap(verdict, clearance).label()})"
  })

  last = try names.pop()
  subject = if names.is_empty() { "{last} isn't" } else { "{names.join(", ")} and {last} aren't" }
  "{subject} sure to hold"
}

// The staff shouldn't take the blame for another part that's wrong.
fn faulty_mates(case: Case, verdict: Verdict) -> List<Text> {
  case.answers.filter_map((dimension, answer) => {
    :measured(size) = answer else return none
    limits = case.drawing.limits(dimension)
    if limits.has(size) or verdict.replaces(dimension) { return none }
    "The {noun(dimension)} is itself {deviation(size, limits)}. Check that too, before you act on this."
  })
}

// Spares are often kept for being off size, so a blank is a weaker bet than the movement's own
// part.
fn blanks_relied_on(case: Case, verdict: Verdict) -> List<Text> {
  :pair(spare) = verdict else return []
  blanks_in(spare, case.at_stake(verdict)).map(dimension => {
    limits = case.drawing.limits(dimension).label()
    "The {noun(dimension)} of {spare_name(spare)} hasn't been measured, and is taken to be within the drawing ({limits}). Check it before fitting."
  })
}

pub fn blanks_in(spare: Spare, sums: [Clearance]) -> List<Dimension> {
  claim every d: Dimension {
    result.has(d)
      == (d.part == spare.part and not spare.sizes.has(d) and any c in sums { c.involves(d) })
  }

  spare.part.dimensions().filter(dimension => {
    not spare.sizes.has(dimension) and sums.any(sum => sum.involves(dimension))
  })
}

// A scrap rests on the sums of the staff as it is, and on those of each spare that was tried.
pub fn unmeasured_spares(case: Case, spares: [Spare]) -> List<Spare> {
  claim every spare in spares {
    if is_mate(case, spare.part) and not blanks_in(spare, case.at_stake(:pair(spare))).is_empty() {
      result.has(spare)
    }
  }

  sums = case.at_stake(:scrap)
  mates = Part.all.filter(part => is_mate(case, part))
  spares.filter(spare => {
    not blanks_in(spare, sums).is_empty()
      or (mates.has(spare.part) and not blanks_in(spare, case.at_stake(:pair(spare))).is_empty())
  })
}

const most_named = 5

fn might_be_off_size(spares: [Spare]) -> List<Text> {
  var names = spares[..min(spares.size, most_named)].map(spare => copy spare.tag)
  if spares.size > most_named { names.push("{spares.size - most_named} more") }
  last = names.pop() else return []
  (subject, one) = if names.is_empty() {
    ("Spare {last} has", "It")
  } else {
    ("Spares {names.join(", ")} and {last} each have", "One")
  }

  [
    "{subject} a size in these sums that hasn't been measured. {one} might save the staff if it's off size, so measure it and correct it on Spares.",
  ]
}

fn could_be_saved_by_skipped(take case: Case, spares: [Spare]) -> Bool {
  case.answers.retain((_, answer) => answer != :skipped)
  case.skipped_blanks.clear()
  advise(case, spares) != :scrap
}

fn missed_spare(case: Case, ticket: Ticket) -> Text? {
  :pair(spare) = ticket.verdict else return none
  if ticket.is_fitted() { return none }
  verb = match standing(case, [spare], :pair) {
    :works(_) => "would"
    :open(_, _) => "might"
    :closed(_) => return none
  }

  "{capitalized(spare_name(spare))} {verb} save it, but it's promised to ticket {ticket.number}."
}
