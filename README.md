# Rework, Pair or Scrap

This web page helps a watch workshop decide what to do with a balance staff that has come out a few
microns off size. You say what's wrong with the staff, and the page asks you to measure another part
only where that could settle the matter. It then advises you to rework the staff, have it approved
as it is, pair it with a particular spare, or scrap it, and it shows its sums.

These are the words that it uses:

- A **staff** is the tiny axle of a watch's balance wheel. Its ends are **pivots**, which turn in
  the holes of **jewels**. It goes into a **movement**, where it has to work with its **mating
  parts**.
- The **drawing** gives the **limits** of each dimension in **microns** (µm), or thousandths of a
  millimeter.
- A **clearance** is the gap between two parts, or the overlap of a press fit, and has limits too.
  One is **side shake**, the room that a pivot has in its hole.
- A **chain** is the dimensions that are added and subtracted to give one clearance, such as the
  hole less the pivot. A verdict's **sums** are the chains that have the off-size dimension, or any
  other size that's outside the drawing.
- A **rework** cuts metal off. A soft staff is **turned** in a lathe, and a hardened one is
  **lapped**, or ground finely, by no more than its **allowance**. Soft, hardened and plated are its
  **finishes**.
- A **spare** is a mating part in the workshop's **drawer**, and a **blank** is a size of one that
  hasn't been measured. A **pairing** uses a spare in place of the movement's own part.
- A **route** is one way to save a staff. The **verdict** is the one that's advised, or else scrap,
  and **logging** it makes a **ticket**. Approval is **refused**, and a change that the page turns
  down is **rejected**.

## Decide your first staff

You need Stet and Node 22.15 or later. Run `stet run --watch` in this folder, and open
http://127.0.0.1:8080. The page starts with a made-up drawing and some made-up spares, called
**samples**.

Suppose that a hardened staff's lower pivot should be 88–92 µm, but has been polished down to 83.

1. Under "Which dimension is off?", press **Lower pivot diameter**.
2. Type `83` and press **Next**. You could also give it in millimeters, as `0.083`.
3. Press **Hardened**. The page says "Measure the lower jewel hole", since a hole of 98–100 µm would
   let you use the staff as it is.
4. Type `103` and press **Next**. That leaves 20 µm of side shake, which has to be 5–17, and no cut
   can make a pivot thicker. So the verdict is "Pair it with lower jewel LJ-1". That spare's hole is
   95 µm, and the sum is 95 − 83 = 12. A warning says that LJ-1 is made up.
5. Press **Promise LJ-1 and log it**. Ticket 1 opens, ready to print, and its state is To fit.
6. Press **Record the fitting** and then **It's fitted**. The ticket is Done, and LJ-1 leaves the
   drawer.

In any interview you can skip a measurement, take back an answer, or settle for another route that
already works, and the first screen has four more examples. Before you decide a real staff, put your
movement's limits into **Drawing**, and replace the samples on **Spares**. **Log** keeps the
tickets.

## The rules that must always hold

A rule that's *proved* holds for every input, and the name in parentheses is where to find its claim
in site/src. A rule that's *only tested* has been tried on examples or on random cases.

1. Clearances are added up in whole microns, and anything unmeasured is taken at its worst case,
   which is anywhere within its limits. If a verdict that saves a staff is followed, every clearance
   in its sums then holds, wherever in its target a cut ends. The one exception is the last resort,
   described below. This is proved (`a_saved_staff_fits`).
2. A rework never adds metal by cutting, and satisfies every clearance that shares the dimension. It
   takes nothing off a plated staff. This is proved (`a_rework_only_removes_metal`,
   `a_saved_staff_fits`).
3. A spare is promised to only one pairing, and the free spares are just those that aren't promised.
   This is proved (`Workshop`, `Workshop.free_spares`).
4. Across all of a staff's tickets, no advised cut takes a hardened staff past that day's allowance,
   counted from the size that it was made to. After a refusal, no verdict needs approval, whatever
   route you choose, and a question is asked only for a pairing or for a cut that needs none. This
   is proved (`later_tickets_keep_to_earlier_ones`, `a_rework_only_removes_metal`,
   `a_refusal_stands`).
5. A staff has just one ticket that isn't Replaced. This is proved (`a_staff_has_one_live_ticket`).
6. A fitted spare is never freed, offered or promised again, and its ticket never changes or leaves
   the log. This is proved (`a_fitted_spare_is_gone`, `Workshop`). That it holds in every tab, even
   after a failed save, and that a scrap's warnings leave the spare out, are only tested.
7. A correction changes no other spare, and one that's rejected changes nothing. This is proved
   (`Workshop.correct_spare`).
8. No two spares in the drawer have the same tag, ignoring case and spaces at either end. This is
   proved of every change (`Workshop`), but isn't checked when a saved drawer is read back.
9. An interview always shows every answer that it holds, and uses no others. This is only tested.
10. A sample is never chosen over one of the workshop's own spares that's tried and works. This is
    proved (`advise`), but which spares are samples is only tested.

## The other rules

The brief left these open, so they're decided here.

### Choosing a verdict

The best route is a rework to within the drawing. After that come approval as it is, a pairing, and
a cut that stops short of the drawing. The **last resort**, before scrap, is for a faulty movement:
the staff is cut to within its drawing anyway, if every clearance that shares the dimension then
holds and no other measured size of the staff is off.

These are proved, for any limits, answers and drawer:

- Working out the next question or the verdict always ends, and never panics (`advise`).
- The worst case is one that could happen. If a verdict fails it, some watch that agrees with every
  reading has a clearance outside its limits (`a_verdict_fails_only_if_a_watch_could`).
- A verdict other than a pairing needs approval just if it leaves any measured size of the staff
  outside its drawing. A pairing needs none (`no_off_size_staff_goes_in_unapproved`).
- Scrap is advised only when every route is ruled out: the staff as it is, any one free spare, and
  any cut toward its drawing that its finish permits. A route is ruled out if it fails at its worst
  case, and no unskipped readings within their limits could change that. After a refusal, so is
  whatever needs approval, and any spare that isn't tried (`nothing_usable_is_scrapped`).
- If a spare that's tried would save a scrapped staff once its blanks were filled in, even with
  sizes outside the drawing, it's in the list that the scrap's warning is made from
  (`no_unmeasured_spare_is_overlooked`).
- A staff that a cut could make standard is scrapped only if the clearances that share the dimension
  rule that cut out (`no_staff_is_scrapped_for_another_parts_fault`).
- The last resort is advised only in place of scrap, and can't be chosen over another route
  (`a_doubt_is_left_only_in_place_of_scrap`, `advise`). Any clearance that it may fail is listed as
  in doubt (`a_saved_staff_fits`).
- A route is advised only when every better one is ruled out, unless you choose it yourself
  (`no_better_way_is_passed_over`).

These are only tested:

- A soft staff can lose any amount, and the allowance is 15 µm unless you change it. Plating isn't
  offered as a way to add metal.
- A verdict does one thing. It never cuts another dimension, uses two spares, or both cuts and
  pairs.
- A cut goes toward the drawing and never past it, even if a mating part that's off size would suit.
- A chain with no size known to be off isn't checked, even if your limits let good parts fail it.
  Drawing warns of such limits.
- A spare is **tried** if it shares a chain with the off-size dimension, or is in a chain that fails
  because another size is outside the drawing too. It needn't be measured before it's promised.
- Of the workshop's own spares that work, or else of the samples, the one with the most room in the
  tightest clearance of its sums is chosen. Of equals, it's the one that was added first.
- A route that you choose is followed for as long as it works.
- After a refusal, a pairing that works is advised even if every clearance holds without its spare.

### Questions and answers

These are proved:

- A staff is judged just when the size that you give is outside its drawing, and on just this
  interview's answers and skips (`Interview.stage`).
- A question that's been answered or skipped isn't asked again while that answer stands. A spare is
  asked about only for a pairing, and only for a blank (`advise`).
- Taking back an answer about the movement or a spare drops no other (`Interview.take_back_answer`,
  `Interview.take_back_spare_answer`). Taking back the dimension also drops its size and any chosen
  route (`Interview.take_back_dimension`).
- Correcting a spare's size drops the reading or the skip for that size, and a spare that leaves the
  drawer takes its answers with it. Every other answer stays (`Interview.without_dropped_answers`).
- A spare's reading fills one blank of one free spare, and never replaces a size. Taking it back
  blanks just that size, and only if the spare is still free and has that reading
  (`Workshop.fill_blank`, `Workshop.take_back_reading`).

These are only tested:

- A size is asked for only if readings within their limits could make its verdict work. It's the one
  with the widest tolerance in the first chain that fails.
- A spare's size can be left blank. It's asked for when pairing is the best route left and no free
  spare works yet, not even a sample. Spares that might work are taken one at a time, starting with
  the one that leaves the most room or misses by least at its worst case. Of equals, it's the one
  that was added first.
- A spare's reading goes into the drawer at once, and later interviews use it. A skip lasts for one
  interview.
- A reading finer than a micron is rejected and not rounded. So is one that's under half or over
  twice the drawing's size, which is taken for a slipped decimal point.
- Once the dimension is taken back, the first screen shows the other answers and the job, which
  still count, and offers Start over.
- A question has a **forecast** of where each reading leads, unless its limits are over 100 µm
  apart.

### Warnings

These are only tested. The first four are on both the verdict and its ticket, and the rest only on
the verdict.

- The last resort names each clearance in the sums that isn't sure to hold, and says that the
  movement must be put right first.
- A mating part that measures outside its drawing is used as measured, with a warning. A spare's
  reading is only marked as over or under, since spares are often kept for being off size.
- A pairing with a sample says that the spare is made up.
- A pairing whose sums have one of its spare's blanks says that this is taken to be within the
  drawing, and to check it before fitting.
- A scrap says so if a skipped measurement or a promised spare might save the staff.
- A scrap has one warning for the free spares that have a blank in its sums, which are those of the
  staff as it is and of each spare that was tried. It names the first five that were added, counts
  any more, and says to measure and correct them.

### Changing the drawer and the drawing

Correct opens a spare's form, where its tag and sizes can be changed, filled in or cleared together.

These are proved:

- Adding or removing a spare leaves the others alone (`Workshop.add_spare`,
  `Workshop.remove_spare`).
- A promised spare stays in the drawer until it's fitted, and its tag and sizes can't change, since
  its ticket relies on them (`Workshop`).
- A corrected spare keeps its place and its kind, and gets just the tag and sizes that were given.
  The drawer rejects a correction just if the spare has changed or gone since the form was opened,
  the tag is blank or another spare's, or it would change a promised spare. Saving with nothing
  changed isn't a correction (`Workshop.correct_spare`).
- Changing one pair of limits changes no other, and a rejected change changes nothing
  (`limits.set_limits`).

These are only tested:

- The form checks every size, changed or not, by today's drawing, as it does when a spare is added.
  It gives the reason for a rejection, and says that a promised spare's ticket has to be withdrawn
  first.
- A correction counts at once in every tab's interview, and an answer that it drops never comes
  back.
- A corrected sample is the workshop's own, even if it's changed back, and "Remove the samples"
  leaves it.
- A dimension's limits can be at most 1000 µm apart.

### Following a ticket

Logging a pairing promises its spare. A ticket offers only its next step, and shows and prints each
recorded step with its date. This table is only tested.

| State | Its next step | Leads to |
|-|-|-|
| To approve | Approved or Refused, with a name that isn't blank, in place of the line for a signature | To cut, or Done if there's no cut. To decide if it's refused |
| To cut | A reading | Done within the target, To cut short of it, and To decide past it |
| To fit | The spare is fitted. It leaves the drawer, and its tag can be used again | Done |
| To decide | Decide again, which is also offered once a cut has stopped short | Done or Replaced |
| Done, Scrapped, Replaced | None | |

These are proved:

- Logging adds one ticket, with the verdict that it was given and a number that's never been used.
  The log rejects it just if something that the verdict relies on no longer stands: the drawing, its
  free spare, or the ticket that it would replace, which has to be this staff's, unchanged and open
  to deciding again (`Workshop.log`).
- Withdrawing takes out that ticket alone, and frees its spare and no other. It's rejected just if
  the ticket has a step (`Workshop.withdraw`).
- Nothing else removes a ticket, nothing rewrites a verdict or its sums, and a ticket doesn't change
  while it's Replaced (`Workshop`).
- A step is added to one ticket, or taken off its end, and only if the ticket is still as it was
  seen (`Workshop.record`, `Workshop.take_back_step`). A cut's reading has to show metal taken off
  since the last, and comes after any approval that the cut needs (`Ticket.record`, `Ticket`).
- Deciding again starts from the ticket's dimension, latest size and finish, and remembers the size
  that the staff was made to and any refusal (`deciding_again`, `Interview.stage`).
- The page gets a yes before it withdraws a ticket, records a fitting, takes back a step, removes
  spares or restores the standard drawing (app.stet). This relies on Stet's experimental model of a
  page.

These are only tested:

- Log can filter by state. It counts each staff once, as saved unless its latest ticket is Scrapped.
- Once a ticket has a reading, it says that the amount to take off is in all, and from the size that
  this ticket was written for. The reading's own step gives what's left.
- If a hardened staff has lost more than its allowance in all, its ticket warns by how much. A
  reading and that warning go by the drawing that the ticket was written with.
- If the latest size of the ticket's own dimension is within today's drawing, deciding again closes
  the ticket as Done, which counts as a step. It names any clearance in the sums that isn't sure to
  hold by that drawing, in the same words if it's sure to fail.
- Otherwise it opens an interview, after a yes if that would lose an unfinished one. The dimension,
  size and finish are fixed, the job and the readings are carried over, and today's drawing and
  drawer are used. The old ticket is Replaced only once the new one is logged, and withdrawing that
  puts the old one back as it was.
- The verdict, the forecast and the working name earlier lapping or a refusal where it has narrowed
  a cut or closed a route.
- Job numbers aren't matched against the log. So any other interview is taken for a new staff, with
  a whole allowance and no refusal.
- A ticket offers to take back its latest step, unless that's a fitting or the ticket is Replaced.
  If a step, taking one back or a replacement is rejected, the page gives the reason.

### When a save fails or is damaged

These are only tested:

- A tab that couldn't save a change goes on working, and its next save includes that change. But a
  ticket, a step, taking one back or a correction is undone and rejected, with the reason. Such a
  ticket still uses up its number.
- A failed save erases no other tab's ticket. If another tab saves first, this one says that it's
  out of date and has to be reloaded, in place of every screen. It gives no verdict and changes no
  ticket, spare or limit, but still shows its answers.
- The reload keeps its interview. A change that it couldn't save, such as a new spare or a spare's
  reading, has to be made again.
- A saved workshop is unreadable if it's damaged, or breaks the rules about promises, ids, numbers,
  steps or replacements. It's replaced by the standard drawing and the samples, or by an earlier
  release's copy. Every screen then warns that the drawing, the spares and the tickets were lost,
  and to check the limits before following any verdict. That stays until it's dismissed, which it
  can be once something has been saved.

## Where the proofs stop

- A size that isn't measured is assumed to be within its limits. If it isn't, a saved staff may not
  fit, and a scrapped one might have.
- The proofs about fit and approval are of the verdict, and not of a ticket that's Done. Deciding
  again can close a ticket whose cut missed its target or was refused, though a clearance fails or
  another size is off.
- The proofs about the drawer and the log are of one copy of the workshop. Saving it, reading it
  back and keeping the tabs in step are only tested.
- No proof says what the page shows, or that it passes the right things to the rules. It's only
  tested that it records each answer, gives the advice only free spares and the workshop's own
  limits, and logs the verdict that it showed. It also rejects some things that the proved rules
  would accept, such as a size that looks mistyped.
- The proofs take the chains and the standard limits as given in movement.stet. That the chains are
  the right ones is only tested.
- Only the advice is proved to finish. The page's own code is proved never to overflow, index out of
  range or break a type's limits, except that it checks at run time that the counters of spares and
  tickets don't overflow and that the samples' tags differ. No proof covers Stet's libraries,
  running out of memory, or how long anything takes.

## Limits

There's no server and no export, so clearing the browser's data loses every ticket and promise.
Closing a tab loses its unfinished interview, and a reload loses a reading or a dialog's text that
hasn't been entered yet. Stet's pages are experimental, and this one has only been tried in
Chromium.

The browser's storage holds about 3,500 finished tickets if every limit is the workshop's own.
Logging is then rejected, and a ticket that has a step can't be removed to make room.

A promise holds among the tabs of one browser, and not between computers. The browser's storage has
no lock, so if two tabs save within a few milliseconds of each other, one's ticket or reading may be
lost.

An answer about a spare that was never saved can show, after a reload, under the next spare that's
added. A skip then counts for that one until it's taken back.

An out-of-date tab's notes, such as "5 µm under", go by its old drawing.

Don't go back to a release that lacks steps or corrections. The one would drop the steps, and
couldn't read a workshop in which a spare has been fitted. The other would let "Remove the samples"
take a corrected sample. Reload any tab that was left open on an old release, since it may reject or
lose its tickets, and neither tab says so.

## The code

    stet test       # runs the tests
    stet prove      # proves the claims
    stet release    # writes site/dist, whose host should answer any address with index.html

It's all in site/src.

| To find | Read |
|-|-|
| The advice | microns, movement, chains, case, questions, routes and advice, in that order |
| How it's explained | restrictions, forecast, working, reasons, warnings and words |
| What's kept | interview, ticket, workshop, samples, limits and rejected_change |
| The page's state | bench for a tab's interview, shop for each change to the workshop, and saving for its storage |
| The views | app, and a `_screen` file for each address |
| The proved rules | guarantees/about_advice and about_log, whose terms are in definitions and whose lemmas are beside them. A claim about one function or type is at its top |
| The tests | A `.tests` file for each module or subject, such as failed_saves. They share page_helpers and rule_helpers |

Four test files compare random cases with a plain model. advice.tests has the standard drawing, and
knows every size. own_limits.tests adds random limits, faulty parts, skips, cuts and refusals.
lifecycle.tests follows tickets, and corrections_model.tests follows corrections. The models and the
spec functions look like copies of the code and of each other, but keep them separate, since a
shared slip would go unseen.

A ticket stores only the limits that weren't standard, so a change to movement.stet changes old
tickets' sums too. Two fields are saved under older names: a workshop's `spares` as "stock", and a
ticket's `job` as "name".

The page uses Stet's look, icons, tabs, dialogs, toasts, tooltips and data table. It leaves these
parts:

- It doesn't use extra/data_table for a chain's sum, which has a fixed order and a total, and
  nothing to sort.
- It doesn't use extra/zoomable, since the picture shows all that it has at its own size.
- It doesn't use extra/undo, since any one answer can be taken back, and not just the latest.
- It doesn't use widgets/range_slider, since limits are typed from a drawing, to the micron.
