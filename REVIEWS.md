# Reviews

## 2027-01-09, of 1ac3ae7

One bug was found. It takes a failed save and a second tab, and it damages nothing that's saved.

### What was tried

All of it was in Chromium, and apart from the project's own 252 tests, which pass there, on the built site.

- 900 random interviews with every size given or skipped, and with random limits, drawers and faulty
  parts. Each verdict, target and spare agreed with a separate model that tries every cut and spare.
- Corrections during an interview, of a promised spare and from another tab. Double clicks, odd tags,
  limits typed in millimeters, and a ticket's printed form.
- Storage that's really full, a saved workshop cut short, a killed browser, and two tabs logging at once.
- 8,000 tickets, 2,000 spares, limits 1,000 µm apart and the farthest readings. Each took under a second.

### Bug: after a failed save, a tab frees and offers a spare that has been fitted

**Input.** Start afresh, with the samples.

1. In tab A, log a lower pivot of 83, hardened, with a lower jewel hole of 103. Ticket 1 promises LJ-1.
2. Fill the site's local storage, add a collet "NEW" in A, and free the storage again.
3. In tab B, open ticket 1 and record the fitting. It's Done.
4. In A, open ticket 1 and withdraw it. Look at Spares, and hold step 1's interview again.

**The right answer.** The withdrawal is refused, LJ-1 isn't free, and the interview gives scrap, or else
A says that it's out of date and has to be reloaded. README.md's rule 6 is "A fitted spare is never
freed, offered or promised again", and a ticket that has a step can't be withdrawn. Its Limits excuse
such a tab only from logging and saving.

**What it did.** A showed ticket 1 as To fit, and took the withdrawal. Log then said "Nothing has been
logged yet", Spares had LJ-1 as Free, and the interview said "Pair it with lower jewel LJ-1". The only
warning was "Your changes couldn't be saved on this device", which doesn't say that the tab is out of
date. Logging was rightly refused, and a reload showed ticket 1 as Done.

Such a tab misses corrections too, which are to count "at once, in every tab's interview". With UJ-1
corrected to 120 in B, A said "Scrap this staff" for an upper pivot of 110, plated. After a reload it
said "Pair it with upper jewel UJ-1".

### For the owner to decide

Each of these was seen, follows README.md, and could hurt. The gaps that the owner has already ruled on
are left out: no cut past the drawing, no cut with a spare, unchecked chains, and no export.

1. **Should a scrap verdict mention a blank spare that would work if it's off size?** Clear UJ-2's hole,
   which is really 108. An upper pivot of 100, plated, gets "Scrap this staff", with no question and no
   warning. With 108 filled in, it's paired. Spares are often kept for being off size.
2. **Should a spare that mends nothing get round a refusal?** Add a collet of 481 and 500, which is as
   drawn. A length of 3006, plated, with a cock height of 2050, is refused approval. Deciding again pairs
   it with that collet, with no approval, though every clearance held without it.
3. **Should a new interview notice a job that's already in the log?** Job J7, an upper pivot of 105,
   hardened, is lapped to 95. A new interview for J7 at 95 advises 88–92, which is up to 17 µm in all
   against an allowance of 15, and Log counts two staffs. A refusal is forgotten in the same way.
4. **Should closing a ticket look at the staff's other sizes?** A length of 3008, soft, with a wheel
   shoulder of 1710, is refused approval. Widen the length to 2995–3010 and decide again. It's Done, and
   says "The staff is within its drawing", above the warning that the shoulder is 2 µm over.
5. **Should a closed ticket say when a clearance is sure to fail?** An upper pivot of 105, soft, with a
   hole of 108, is to be turned to 91–92, and reads 88. Closed, it says that a side shake of 20 µm "isn't
   sure to hold". The most is 17, and the ticket's sum, which is for the target, still says "Holds".
6. **Is it enough that two tabs seldom save at the same instant?** With both promising LJ-1 within 5 ms,
   one ticket was lost in all 5 tries, and its tab showed the other's ticket 1 with no warning. At 20 ms
   apart, only one could promise it.

## 2027-01-09, a second review, of d67a57b

One more bug was found, which takes a damaged save. None was found in ordinary use. The code hasn't
changed since the review above, so its bug and its questions still stand.

### What was tried

All of it was on the built site in Chromium, in places where the review above didn't look.

- 30 random days in two tabs, with reloads, new spares and changes to the drawing. They had 542 tickets,
  139 of them decided again, and 616 steps. States, sums, Log's count and the free spares agreed with a
  separate model. No verdict broke an allowance or a refusal, and 175 forecasts came true.
- Workshops and interviews saved by three earlier releases, which all opened intact, and a tab of each
  left open beside this one.
- A tab that was frozen or brought back by Back, Back during a question that needs a yes, no network,
  no storage, and a browser killed after a fitting and after a correction.
- Five time zones and languages, odd addresses, odd text in jobs and names, a 320-pixel screen, and
  printing in dark mode.
- Sorting and searching 1,030 tickets, and correcting a spare on a later page. With 500 spares, half of
  them blank, and seven tolerances of 100 µm, each answer took under half a second.

### Bug: a damaged save loses the workshop's limits without saying so, and the wrong cut is advised

**Input.** Start afresh.

1. On Drawing, set the upper pivot to 98–102 and the upper jewel hole to 108–114. An upper pivot of 105,
   soft, now gets "Turn the upper pivot diameter to 98–102 µm".
2. Cut the last 20 characters off `stet-account/:unsent/workshop` in local storage, and reload. The
   damage was done by hand, and no way was found to make the page do it.
3. Hold the same interview, log it, and record a reading of 90.

**The right answer.** The warning says that the drawing has been lost too, and that its limits have to be
checked before any verdict is followed. README.md allows an unreadable workshop to be replaced "with a
warning", and the drawing is the part of it that every verdict relies on.

**What it did.** It went back to the made-up limits, and said "Turn the upper pivot diameter to 88–92 µm"
and "That brings it within its drawing". The ticket ended as Done, with a pivot that's 8 µm under the
workshop's drawing and can't be put back. The only warning was "The saved spares and tickets couldn't be
read, so these are the samples or an old copy. Check your printed tickets before you promise a spare."
That gives no reason to doubt a cut, and Drawing doesn't say that it was reset either.

### For the owner to decide

Each of these was seen, isn't ruled out by README.md, and could hurt.

1. **Should a pairing say that its spare is a made-up sample?** Add a real lower jewel of 97, and leave
   the samples. A lower pivot of 83, hardened, with a hole of 103, is paired with LJ-1, which doesn't
   exist, though the real one works too. Neither the verdict nor the ticket says that it's a sample.
2. **Should a scrap ticket keep its verdict's warnings?** With LJ-1 promised, skip the hole for that
   pivot. The verdict says that the skipped measurement might save it, and that LJ-1 would. The ticket,
   which is what's printed and kept with the staff, says neither.
3. **Should the first screen show the answers that it still holds?** Take back the dimension, and it reads
   just as a fresh one does, with no Start over. The next staff isn't asked for its finish, and gets the
   last one's finish, readings and job, which show again only once a dimension is picked. A pivot of 105
   was told to lap on the last staff's "Hardened", and was logged under that staff's job.
4. **What should a workshop do when its log is full?** With every limit its own, storage holds about 3,500
   finished tickets. Logging is then refused with "free some", but a ticket that has a step can't be
   removed, and clearing the browser's data loses everything.
5. **Could a tab from before 535dfb6 still be open anywhere?** Once this release has saved, a ticket that's
   logged in such a tab never reaches the log, and neither tab says so. The two later releases that were
   tried refuse to log instead.
