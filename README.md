# Rework, Pair or Scrap

A watch workshop's interview for a balance staff that has come out a few microns off its drawing.
Say which dimension is off, what it measures, and whether the staff is soft, hardened or plated. The
page asks you to measure a mating part only where that could settle the matter. Then it advises a
rework, approval as it is, a pairing with a particular spare, or the scrap bin, and shows its sums.

- **Interview.** Type sizes in microns (`94`) or millimeters (`0.094`). You can skip a measurement,
  take back any answer, or settle for another route that already works. Four examples are ready.
- **Spares** is the drawer that pairings come from. It starts with samples, which you can remove.
  A size can be left blank until an interview asks for it.
- **Log** has a printable ticket for each verdict. Logging a pairing promises its spare, and
  withdrawing the ticket frees it.
- **Drawing** has every limit. They're plausible but made up, so put in your own movement's.

There's no server, and everything is kept in the browser. It's written in Stet, whose pages are
experimental, and has only been tried in Chromium. It needs Node 22.15 or later to build.

    stet run --watch    # serves it at http://127.0.0.1:8080
    stet prove          # proves the claims
    stet test           # runs the tests
    stet release        # writes site/dist, whose host should answer any address with index.html

## The rules

1. Clearances are added up in whole microns. Anything unmeasured is taken at its worst case, which
   is anywhere within its limits.
2. A rework never adds metal by cutting, and satisfies every clearance that shares the dimension.
3. A stocked part is promised to only one pairing.

The brief left these open, so they're decided here:

- The order of preference is a rework to within the drawing, approval as it is, a pairing, a cut that
  stops short of the drawing (which needs approval too), and scrap. A pairing needs no approval.
- A soft staff can lose any amount, a hardened one 15 µm unless you change that, and a plated one
  nothing. Plating isn't offered as a way to add metal.
- A verdict does one thing. It never cuts another dimension, uses two spares, or both cuts and pairs.
- Of the spares that work, the one that leaves the most room in its tightest clearance is chosen.
- If pairing is the best route left and no free spare works yet, the page asks for a free spare's
  blank size as it would for one of the movement's. Spares that might work are tried one at a time:
  first the one that leaves the most room, or misses by least, at its worst case, and of equals the
  one that was added first. For each, it asks for the widest tolerance in the first chain that fails.
- A spare's reading goes into the drawer at once, and later interviews use it. Taking it back blanks
  the size again, unless the spare is promised by then. A skip lasts for one interview.
- A reading finer than a micron is refused and not rounded. So is one that's under half or over twice
  the drawing's size, which is taken for a slipped decimal point.
- A mating part that measures outside its own drawing is used as measured, with a warning. A spare's
  reading is only marked as over or under, since spares are often kept for being off size.

## What's proved

For any drawing, any answers and any drawer (site/src/guarantees.stet and advice.stet):

- **A staff that's saved fits.** Whatever sizes the unmeasured parts have within their limits, and
  wherever in its target a cut ends, a clearance is within its limits if its chain has the off-size
  dimension or any other size that's outside the drawing.
- **A rework only removes metal,** never from a plated staff, and from a hardened one no more than
  the allowance.
- **Scrap is the last resort.** It's advised only if no unskipped measurements, of the movement or of
  a spare's blanks, could make the staff pass with readings within their limits: as it is, with a
  mating spare, or after a cut toward its drawing. Which spares count as mating, and that the pass
  isn't too strict, are only tested.
- **A question that's been answered or skipped isn't asked again,** unless you take the answer back.
  A spare is asked about only for a pairing, and only for a size that it's missing.

For the drawer and the log (site/src/workshop.stet):

- **No two tickets promise the same spare,** a promised spare stays in the drawer, and the list of
  free spares has none that's promised.
- **A promised spare's sizes never change.**
- **A reading fills one blank of one free spare,** and never replaces a size. Taking it back blanks
  just that size, and only if the spare is free and still has that reading.

## What's only tested

- That the chains are the right ones for the movement, and that the best route is the one advised.
  Interviews about random watches are compared with a plain model that knows every size, including
  those that the drawer has blank.
- That each question has an answer that keeps its route open, on the standard drawing. With other
  limits, the page may ask something that turns out not to help, since it weighs each chain alone.
- That a spare's blank is asked about only if readings could make its pairing work, and the order of
  the spares. For this the chains are also weighed two at a time, but not three. So with other limits
  on the sizes, or a reading that's outside the drawing, a blank may still turn out not to help.
- Reading typed sizes, the width of a rework's target, the choice among spares, and the warnings.
- The page itself: that it gives the advice only free spares and this interview's skips, and what it
  shows, draws and saves.

A promise holds among the tabs of one browser, and not between computers. The browser's storage has
no lock, so if two tabs save within a few milliseconds of each other, one's ticket or reading may be lost.

## The code

It's all in site/src. The rules have no vars or views, and read best in this order: microns,
movement, chains, case, questions, routes, advice, guarantees and workshop. The state is in shop and
bench, and each `_screen` file is one address.

The page uses Stet's look, icons, tabs, dialogs, toasts and data table. It leaves these parts:

- extra/data_table, for a chain's sum. That's a piece of arithmetic in a fixed order with a total
  under it, and has nothing to sort, search or page.
- extra/zoomable, since the picture is a diagram that shows all that it has at its own size.
- extra/undo, since any one answer can be taken back, and not just the latest.
- widgets/range_slider, since limits are typed from a drawing, to the micron.
