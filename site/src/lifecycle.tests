// Random days in a workshop, compared with a plain model that stores each state as it goes. Some
// changes come from a bench that saw the ticket a while ago.
import json
import random { Rng }
import time
import ./advice { advise }
import ./case { Finish, Verdict }
import ./interview { Interview, deciding_again }
import ./movement { staff_dimensions }
import ./samples { sample_workshop }
import ./ticket { Event, State, Step, Ticket }
import ./workshop { Workshop }

const day = time.Date { year: 2027, month: 1, day: 9 }

// How a staff stands after one step.
data Standing { state: State, size: Int, is_refused: Bool, is_short: Bool = false }

// `history` has how the ticket started, and then an entry for each step.
data Card { made: Int, history: List<Standing>, replaces: Int?, is_replaced: Bool = false }

fn Card.now(self) -> Standing { @history[@history.size - 1] }

fn Card.can_decide(self) -> Bool { @now().state == :to_decide or @now().is_short }

data Bench {
  workshop: Workshop,
  cards: Map<Int, Card> = Map(),
  fitted: List<Int> = [],
  seen: List<Ticket> = [],
}

// Holds the interview to its end, and returns whether its verdict was logged.
fn Bench.log(
  edit self,
  edit rng: Rng,
  take interview: Interview,
  made: Int,
  is_refused: Bool,
) -> Bool {
  loop {
    :weighing(case) = interview.stage(@workshop.drawing) else return false
    verdict: Verdict = match advise(case, @workshop.free_spares()) {
      :ask(_, question) => {
        asked = question.dimension
        interview.answers[asked] = :measured(rng.between(asked.low - 1, asked.high + 1))
        continue
      }
      :save(_, advised) => advised
      :scrap => :scrap
    }

    replacing = copy interview.replacing
    number = @workshop.log(case, verdict, "", day, replacing: replacing) catch _ { return false }
    needs_approval = case.needs_approval(verdict)
    expect not (is_refused and needs_approval)
    if verdict is :pair(spare) { expect not @fitted.has(spare.id) }
    if verdict is :rework(target) and case.finish == :hardened {
      expect max((made - target.low).abs(), (made - target.high).abs()) <= 15
    }

    state: State = match verdict {
      :scrap => :scrapped
      :pair(_) => :to_fit
      else => if needs_approval { :to_approve } else { :to_cut }
    }

    @cards[number] = Card {
      made,
      history: [Standing { state, size: case.size, is_refused }],
      replaces: replacing?.number,
    }

    if replacing is some(earlier) { @cards[earlier.number].is_replaced = true }
    return true
  }
}

// Where the step leads, or none if it has to be rejected.
fn after(card: Card, ticket: Ticket, event: Event) -> Standing? {
  now = card.now()
  off = ticket.case.dimension
  toward = if off == :roller_shoulder { 1 } else { -1 }
  match (now.state, event, ticket.verdict) {
    (:to_approve, :approved(name), _) if name != " " => Standing {
      ..now,
      state: if ticket.verdict == :as_is { :done } else { :to_cut },
    }
    (:to_approve, :refused(name), _) if name != " " => Standing {
      ..now,
      state: :to_decide,
      is_refused: true,
    }
    (:to_cut, :measured(size), :rework(target)) if (size - now.size) * toward > 0 => {
      is_short = if toward == 1 { size < target.low } else { size > target.high }
      state: State = if is_short {
        :to_cut
      } else if target.low <= size <= target.high {
        :done
      } else {
        :to_decide
      }

      Standing { ..now, state, size, is_short }
    }
    (:to_fit, :fitted, _) => Standing { ..now, state: :done }
    (_, :closed(_), _) if card.can_decide() and off.low <= now.size <= off.high => Standing {
      ..now,
      state: :done,
      is_short: false,
    }
    else => none
  }
}

fn Bench.start(edit self, edit rng: Rng) {
  off = staff_dimensions[rng.below(staff_dimensions.size)]
  size = if rng.below(3) == 0 { off.low - 1 - rng.below(12) } else { off.high + 1 + rng.below(20) }
  interview = Interview { dimension: off, size, finish: Finish.all[rng.below(3)] }
  expect @log(edit rng, interview, size, false)
}

fn Bench.change(edit self, edit rng: Rng, ticket: Ticket) {
  number = ticket.number
  if not @workshop.tickets.has(ticket) or @cards[number].is_replaced {
    expect @workshop.record(ticket, Step { day, event: :measured(ticket.size() - 1) }) fails _
    expect @workshop.take_back_step(ticket) fails _
    expect not @log(edit rng, deciding_again(ticket), ticket.case.first_size(), ticket.is_refused())
    return
  }

  card = copy @cards[number]
  (now, off) = (card.now(), ticket.case.dimension)
  match rng.below(10) {
    0 => {
      is_allowed = card.history.size == 1
      expect ({
        @workshop.withdraw(number)
        true
      } catch _ {
        false
      }) == is_allowed

      if not is_allowed { return }
      _ = @cards.swap_remove(number)
      if card.replaces is some(earlier) { @cards[earlier].is_replaced = false }
    }
    1 => {
      is_allowed = card.history.size > 1 and ticket.verdict is not :pair(_)
      expect ({
        @workshop.take_back_step(ticket)
        true
      } catch _ {
        false
      }) == is_allowed

      if is_allowed { _ = @cards[number].history.pop() }
    }
    2 | 3 | 4 => expect @log(edit rng, deciding_again(ticket), card.made, now.is_refused)
      == (card.can_decide() and not off.low <= now.size <= off.high)
    else => {
      name = if rng.below(5) == 0 { " " } else { "QC" }
      reading = Event.measured(now.size + rng.between(-12, 12))
      events: List<Event> = [
        :approved(name),
        :refused(name),
        reading,
        reading,
        :fitted,
        :closed(@workshop.drawing),
      ]
      event = events[rng.below(events.size)]
      expected = after(card, ticket, event)
      expect ({
        @workshop.record(ticket, Step { day, event })
        true
      } catch _ {
        false
      }) == (expected is not none)

      @cards[number].history.push(expected else return)
      if event == :fitted and ticket.verdict is :pair(spare) { @fitted.push(spare.id) }
    }
  }
}

fn checked_day(seed: u32) -> Bench {
  var rng = random.new(seed), bench = Bench { workshop: sample_workshop() }
  for _ in 0..80 {
    tickets = copy bench.workshop.tickets
    if tickets.is_empty() or rng.below(15) == 0 {
      bench.start(edit rng)
    } else {
      bench.seen.push(tickets[rng.below(tickets.size)])
      at = if rng.below(6) == 0 { rng.below(bench.seen.size) } else { bench.seen.size - 1 }
      bench.change(edit rng, copy bench.seen[at])
    }

    expect bench.workshop.tickets.size == bench.cards.size
    for ticket in bench.workshop.tickets {
      card = bench.cards[ticket.number]
      expect bench.workshop.state(ticket)
        == if card.is_replaced { :replaced } else { card.now().state }
      expect ticket.size() == card.now().size and ticket.can_decide_again() == card.can_decide()
      expect ticket.now().lost() == (card.made - card.now().size).abs()
      expect bench.workshop.ticket_before(ticket)?.number == card.replaces
    }

    expect bench.workshop.spares
      == sample_workshop().spares.filter(spare => not bench.fitted.has(spare.id))
  }

  expect json.try_decode<Workshop>(json.encode(bench.workshop)) == bench.workshop
  bench
}

test "tickets go through the states that a plain model gives them" (seed: u32) {
  set_time_limit(120s)
  _ = checked_day(seed)
}

test "so they do on a fixed set of days, which has every state and staffs with three tickets" {
  set_time_limit(120s)
  days = List.filled_by(200, seed => checked_day(u32(seed)))
  for state in State.all {
    expect days.any(it => it.workshop.tickets.any(ticket => it.workshop.state(ticket) == state))
  }

  expect days.any(it => it.cards.any((_, card) => card.is_replaced and card.replaces is not none))
  expect days.any(it => not it.fitted.is_empty())
}
