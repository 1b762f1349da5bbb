# Rework, Pair or Scrap

A watch workshop's interview for a balance staff that has come out a few microns off its drawing.
Say which dimension is off, what it measures, and whether the staff is soft, hardened or plated. The
page asks you to measure a mating part only where that could settle the matter. Then it advises a
rework, approval as it is, a pairing with a particular spare, or the scrap bin, and shows its sums.

- **Interview.** Type sizes in microns (`94`) or millimeters (`0.094`). You can skip a measurement,
  take back any answer, or settle for another route that already works. Four examples are ready.
- **Spares** is the drawer that pairings come from. It starts with samples, which you can remove.
  A size can be left blank until an interview asks for it, and a tag or a size can be corrected.
- **Log** has a printable ticket for each verdict, which follows the staff until it's finished.
  Logging a pairing promises its spare, and withdrawing the ticket before it's fitted frees it.
- **Drawing** has every limit. They're plausible but made up, so put in your own movement's.

There's no server, and everything is kept in the browser. It's written in Stet, whose pages are
experimental, and has only been tried in Chromium. It needs Node 22.15 or later to build.

    stet run --watch    # serves it at http://127.0.0.1:8080
    stet prove          # proves the claims
    stet test           # runs the tests
    stet release        # writes site/dist, whose host should answer any address with index.html

## The rules

1. Clearances are added up in whole microns. Anything unmeasured is taken at its worst case, which
   is anywhere within its limits.
2. A rework never adds metal by cutting, and satisfies every clearance that shares the dimension.
3. A stocked part is promised to only one pairing.
4. Across all of a staff's tickets, no advised cut takes it past its lapping allowance, and no verdict
   after a refusal needs approval.
5. A staff has just one ticket that isn't Replaced.
6. A fitted spare is never freed, offered or promised again, by any tab, even after a failed save.
7. A correction changes no other spare, and one that's refused changes nothing.
8. No two spares in the drawer have the same tag.
9. An interview always shows every answer that it holds.
10. A sample is never chosen over one of the workshop's own spares that works.

The brief left these open, so they're decided here:

- The order of preference is a rework to within the drawing, approval as it is, a pairing, a cut that
  stops short of the drawing (which needs approval too), and scrap. A pairing needs no approval.
- Where a faulty movement leaves only scrap, the staff is cut to within its drawing anyway, if every
  clearance that shares the dimension then holds and no other measured size of the staff is off. That
  needs no approval, and can't be chosen over another route. The verdict and its ticket name each
  clearance in the sums that isn't sure to hold, and say that the movement must be put right first.
- A soft staff can lose any amount, a hardened one 15 µm unless you change that, and a plated one
  nothing. Plating isn't offered as a way to add metal.
- A verdict does one thing. It never cuts another dimension, uses two spares, or both cuts and pairs.
- A cut goes toward the drawing and never past it, even if a mating part that's off size would suit.
- A chain with no size known to be off isn't checked, even if your limits let good parts fail it.
  Drawing warns of such limits.
- A spare is tried if it shares a chain with the off-size dimension, or is in a chain that fails
  because another size is outside the drawing too.
- Of the spares that work, the workshop's own come before any sample. Within each group, the one that
  leaves the most room in its tightest clearance is chosen. Every clearance in its sums counts, and of
  equals, the one that was added first is chosen.
- A pairing with a sample says that the spare is made up, on its verdict and its ticket. While a sample
  works, the page doesn't ask about the blanks of one of the workshop's own spares.
- If pairing is the best route left and no free spare works yet, the page asks for a free spare's
  blank size as it would for one of the movement's. Spares that might work are tried one at a time:
  first the one that leaves the most room, or misses by least, at its worst case, and of equals the
  one that was added first. For each, it asks for the widest tolerance in the first chain that fails.
- A spare needn't be measured before it's promised. If one of its blanks is in the pairing's sums, the
  verdict and its ticket say that it's taken to be within the drawing, and to check it before fitting.
- A scrap verdict has one warning for the free spares that have a blank in its sums, since one that's off
  size might save the staff. It names the first five that were added, counts any more, and says to measure
  and correct them. Its sums are those of the staff as it is, and of each spare that was tried.
- A spare's reading goes into the drawer at once, and later interviews use it. Taking it back blanks
  the size again, unless the spare is promised by then. A skip lasts for one interview, or until its
  size is corrected.
- Taking back the dimension drops its size and any chosen route. The first screen then shows the other
  answers and the job, which still count, and offers Start over. An answer about a spare that has left
  the drawer is dropped.
- A reading finer than a micron is refused and not rounded. So is one that's under half or over twice
  the drawing's size, which is taken for a slipped decimal point.
- A mating part that measures outside its own drawing is used as measured, with a warning that its
  ticket keeps. A spare's reading is only marked as over or under, since spares are often kept for
  being off size.

### Correcting a spare

Correct opens the form for adding a spare, filled in. The tag and each size can be changed, and a size
can be filled in or cleared, but the kind of part is fixed. Saving makes all the changes together.

- **A promised spare can't be corrected until its ticket is withdrawn,** not even its tag, and its form
  says so. The ticket's sums rely on its sizes, and the ticket names it by its tag, which another spare
  could then take.
- The tag and every size, changed or not, are checked as when a spare is added, by today's drawing.
  Its own tag doesn't count as taken.
- A correction is also refused, with the reason, if the spare has changed or left the drawer since the
  form was opened, or if it can't be saved.
- It's still the same spare, and keeps its place among equals. A corrected sample is the workshop's own,
  even if it's changed back, and "Remove the samples" leaves it. Saving with nothing changed isn't a correction.
- It counts at once, in every tab's interview. An answer about a size that has since been corrected is
  dropped for good, whether it was a reading or a skip, so a cleared size can be asked for again.
  Answers about the spare's other sizes stay.

### Following a ticket

A ticket shows its state, offers only its next step, and shows and prints each recorded step with
its date. Its verdict and sums never change. Log can filter by state, and counts each staff once, by
its latest ticket: it's saved unless that one is Scrapped.

| State | Its next step | Leads to |
|-|-|-|
| To approve | Approved or Refused, with a name that isn't blank, in place of the line for a signature | To cut, or Done if there's no cut. To decide if it's refused |
| To cut | A reading, which has to show metal taken off since the last | Done within the target, To cut short of it, and To decide past it |
| To fit | The spare is fitted, after a yes. It leaves the drawer, and its tag can be used again | Done, for good |
| To decide | Decide again, which is also offered once a cut has stopped short | Done or Replaced |
| Done, Scrapped, Replaced | None | |

- Once a ticket has a reading, it says that the amount to take off is in all, and from the size that
  this ticket was written for. The reading's own step gives what's left.
- A scrap ticket keeps the warning about a mating part that's outside its drawing. It doesn't keep those
  about a skipped measurement, a promised spare or a spare's blank.
- If a hardened staff has lost more than its allowance in all, its ticket warns by how much. A reading
  and that warning go by the drawing that the ticket was written with.
- If the staff's latest size is within today's drawing, deciding again closes the ticket as Done, and
  names any clearance in the sums that isn't sure to hold by that drawing. As in a first interview,
  only the ticket's own dimension decides this. The wording is the same for a clearance that's sure to
  fail, and the ticket's sums are still those of its verdict.
- Otherwise it opens an interview, after a yes if that would lose an unfinished one. The dimension,
  latest size and finish are fixed. The job and the readings are carried over, but skips aren't. It
  uses today's drawing and drawer. Logging it makes a new ticket, and only then is the old one Replaced.
- In that interview, all that has been lapped off counts against the allowance. Once approval has been
  refused, nothing that needs it is advised, asked about or open to choice. The verdict, the forecast
  and the working name either of these where it has narrowed a cut or closed a route.
- After a refusal, any pairing that works is advised, even if every clearance holds without its spare.
- Job numbers aren't matched against the log, so a new interview is always taken for a new staff.
- The latest step can be taken back after a yes, unless it's a fitting or the ticket is Replaced.
  Closing a ticket counts as a step. A ticket that has a step can't be withdrawn, and withdrawing one
  that replaced another puts that one back as it was.
- A step, taking one back, or a replacement is refused, with the reason, if the ticket has changed
  meanwhile or if it can't be saved.

### When a save fails or is damaged

- A tab that couldn't save a change goes on working, and its next save includes that change. A ticket,
  a step or a correction is undone instead.
- If another tab saves first, this one says that it's out of date and has to be reloaded, in place of
  every screen. It gives no verdict and changes no ticket, spare or limit, but still shows its answers.
- The reload keeps its interview. A change that it couldn't save, such as a new spare or a spare's
  reading, has to be made again.
- A saved workshop that can't be read is replaced by the standard drawing and the samples, or by an
  earlier version's copy. Every screen then warns that the drawing, the spares and the tickets were lost,
  and to check the limits before following any verdict. That stays until it's dismissed, which it can be
  once something has been saved.

## What's proved

About the advice, for any limits, answers and drawer (site/src/guarantees.stet and advice.stet):

- **There's always an answer.** Working out the next question or the verdict ends, and never panics.
- **A staff fits if the verdict that saves it is followed.** Every clearance whose chain has the
  off-size dimension, or any other size that's outside the drawing, is then within its limits. That
  holds at the worst case, and wherever in its target a cut ends. The one exception is a staff that's
  cut to its drawing for a faulty movement. A clearance that doesn't share the dimension may then fail,
  but is listed as in doubt. Putting that list on the verdict and the ticket is only tested.
- **The worst case is one that could happen.** If a verdict fails it, there's a watch that agrees with
  every reading and has such a clearance outside its limits.
- **A rework only removes metal,** never from a plated staff, and from a hardened one no more than
  the allowance, counted from the size that it was made to.
- **A verdict that leaves the staff outside its drawing needs approval,** unless it's a pairing. That
  goes for every size of the staff that was measured. A cut that leaves them all within it needs none.
- **After a refusal, no verdict needs approval,** whatever route you choose. A question is then asked
  only for a pairing, or for a cut that would leave every measured size of the staff within its drawing.
- **Scrap is advised only when every route is ruled out:** using the staff as it is, any one free spare,
  and any cut toward its drawing that its finish and allowance permit. A route is ruled out if it fails
  at its worst case, and no readings within their limits could change that, leaving aside what you've
  skipped. After a refusal, so is whatever needs approval, and any spare that the rules above wouldn't try.
- **A scrap overlooks no unmeasured spare.** If a spare that's tried would work once its blanks were filled
  in, even with sizes outside the drawing, it's in the list that the warning is made from. That the list has
  no more than the rules say, and the warning's names and count, are only tested.
- **A sample is never chosen over one of the workshop's own spares that works,** of those that the rules
  above try. Which spares are samples, and saying that one is made up, are only tested.
- **A fault in another chain doesn't scrap a staff that a cut could make standard.** That's scrapped
  only if the clearances that share the dimension rule the cut out.
- **A clearance is left in doubt only in place of scrap,** whatever route you choose.
- **A route is advised only when every better one is ruled out,** unless you choose it yourself.
- **An interview doesn't repeat a question that's been answered or skipped,** unless you take the answer
  back or correct that size. A spare is asked about only for a pairing, and only for a size that it's missing.

About the interview and the drawing (interview.stet and limits.stet):

- **A staff is judged just when the size that you give is outside its drawing,** and on just this
  interview's answers and skips. Deciding again starts from the ticket's dimension, latest size and
  finish, and remembers the size that the staff was made to, and any refusal.
- **Taking back an answer about the movement or a spare drops that answer and no other.**
- **Correcting a spare's size drops the answer about that size,** and a spare that leaves the drawer takes
  its answers with it. Every other answer stays. That the page shows all the answers that are left, and
  uses no others, is only tested.
- **Changing one pair of limits changes no other,** and a change that's refused changes nothing.

About the drawer and the log (ticket.stet, workshop.stet, guarantees.stet and app.stet):

- **No two tickets promise the same spare,** and the free spares are just those that aren't promised.
- **A promised spare stays in the drawer until it's fitted,** and its tag and sizes don't change.
- **A fitting is final.** Its ticket never changes or leaves the log, and its spare is never in the
  drawer again. Leaving it out of a scrap verdict's warnings is only tested.
- **No change gives two spares the same tag,** ignoring case and spaces at either end. A saved drawer
  isn't checked for this when it's read back.
- **A correction changes no other spare, and one that's refused changes nothing.** Its spare keeps its
  place and its kind, and gets just the tag and sizes that were given. It's refused just if the spare
  has changed or gone, the tag is blank or another's, or it would change a promised spare.
- **Logging adds one ticket,** with the verdict that it was given and a number that's never been used.
  It's refused just if something that the verdict relies on no longer stands: the drawing, its free
  spare, or the ticket that it would replace, which has to be this staff's and open to deciding again.
- **Withdrawing takes out that ticket alone,** and frees its spare and no other. It's refused just if
  the ticket has a step. Nothing else removes a ticket, and nothing rewrites a verdict or its sums.
- **A step is added to one ticket, or taken off its end,** and only if the ticket is still as it was
  seen. A cut's reading always shows metal taken off, and comes after any approval that the cut needs.
  Which other steps are accepted, and the state that each leads to, are only tested.
- **A staff has just one ticket that isn't Replaced,** and one that's Replaced doesn't change.
- **Deciding again forgets neither a cut nor a refusal.** A cut that's advised for a hardened staff ends
  within that day's allowance of the size on its first ticket. Nothing that's advised needs approval if
  any of its earlier tickets was refused.
- **Adding or removing a spare leaves the others alone.**
- **A spare's reading fills one blank of one free spare,** and never replaces a size. Taking it back
  blanks just that size, and only if the spare is free and still has that reading.
- **The page gets a yes first** before it withdraws a logged ticket, records a fitting, takes back a
  step, removes spares or restores the standard drawing. This relies on Stet's model of a page, which is experimental.

### Where the proofs stop

- **A size that isn't measured is assumed to be within its limits.** If it isn't, a saved staff may
  not fit, and a scrapped one might have.
- **A ticket that's Done isn't proved to be a staff that fits or was approved.** The proofs about fit
  and approval are of the verdict. Deciding again can close a ticket whose cut missed its target or was
  refused, though a clearance fails or another of the staff's sizes is off. Its warnings are only tested.
- **A staff's history is kept only by Decide again.** Any other interview is taken for a new staff, with
  a whole allowance and no refusal, even if its job number is already in the log.
- **The drawer's and the log's rules are about one copy of the workshop,** and keeping the tabs in step
  is only tested, as is stopping one that's out of date. Limits has more on tabs.
- **Saving and reading back are only tested,** as is undoing a ticket, a step or a correction that
  couldn't be saved. The rules about promises, ids, numbers, steps and replacements are checked each
  time that a workshop is read back, and one that breaks them counts as unreadable.
- **No proof says what the page shows,** or that it passes the right things to these rules. Besides the
  refusals above, it refuses a size that looks mistyped, and some changes that it can't save.
- **The proofs take the chains and the standard limits as given** in movement.stet. A ticket stores
  only the limits that weren't standard, so a change to that file changes old tickets' sums too.
- **Only the advice is proved to finish.** The page's own code is proved never to overflow, index out of
  range or break a type's limits, with three things still checked at run time: that the counters of
  spares and of tickets don't overflow, and that the samples' tags differ. No proof covers Stet's
  libraries, such as storage and the widgets, running out of memory, or how long anything takes.

## What's only tested

- That the chains are the right ones for the movement. Interviews about random watches are compared
  with two plain models. One has the standard drawing, and knows every size, including those that the
  drawer has blank. The other has random limits, mating parts that measure outside them, and skips.
  It also checks the width of a rework's target, the choice among spares, and the advice after a cut
  or a refusal.
- A ticket's states, and how much its readings add up to. Random days in a workshop are compared with
  a plain model, with some changes made from an old view of a ticket.
- Which spares are still samples, and what the form for a correction shows and passes on. Random
  corrections and answers are compared with a plain model, with some made from an old form.
- When the allowance or a refusal is named as the reason, what a closed ticket names, the links between
  tickets, Log's count, and the yes before an unfinished interview is given up.
- That a size is asked for only if readings within their limits could make its verdict work, and the
  order of the questions and of the spares.
- Reading typed sizes, which limits and tags are refused, taking a chosen route, and the warnings,
  including those about a faulty movement, a spare's blanks, a sample and a damaged save.
- The page itself: that it records each answer, gives the advice only free spares and the workshop's
  own limits, logs the verdict that it showed, and prints a line for approval where that's needed.
  The rest of what it shows, draws and saves is only tested too, with two tabs as well as one.
- That a failed save erases no other tab's ticket, and lets no spare be promised twice. Each kind of
  change is made to fail, and once another tab has saved, the first has to be up to date or ask for a reload.

## Limits

There's no export, so clearing the browser's data loses every ticket and promise. Closing a tab loses
its unfinished interview, and a reload loses a reading or a dialog's text that hasn't been entered yet.

The browser's storage holds about 3,500 finished tickets if every limit is the workshop's own. Logging
is then refused, and a ticket that has a step can't be removed to make room.

A promise holds among the tabs of one browser, and not between computers. The browser's storage has
no lock, so if two tabs save within a few milliseconds of each other, one's ticket or reading may be lost.

An answer about a spare that was never saved can show, after a reload, under the next spare that's
added. A skip then counts for that one until it's taken back.

An out-of-date tab's notes, such as "5 µm under", go by its old drawing.

Don't go back to a release from before tickets had steps. It would drop them, and couldn't read a
workshop in which a spare has been fitted. One from before corrections keeps the corrected tags and sizes,
but forgets that they were corrected, so "Remove the samples" would take a corrected sample. Reload any
tab that was left open on an old release. Once this one has saved, such a tab either refuses to log or,
if it's from before 535dfb6, logs tickets that never reach the log, and neither tab says so.

## The code

It's all in site/src. The rules have no vars or views, and read best in this order: microns,
movement, chains, case, questions, routes, advice, restrictions, ticket, workshop and guarantees. The
state is in shop and bench, and each `_screen` file is one address.

The page uses Stet's look, icons, tabs, dialogs, toasts, tooltips and data table. It leaves these parts:

- extra/data_table, for a chain's sum. That's a piece of arithmetic in a fixed order with a total
  under it, and has nothing to sort, search or page.
- extra/zoomable, since the picture is a diagram that shows all that it has at its own size.
- extra/undo, since any one answer can be taken back, and not just the latest.
- widgets/range_slider, since limits are typed from a drawing, to the micron.
