# Reviews

## 2027-01-09, of 1ac3ae7

One bug was found. It takes a failed save and a second tab, and it damages nothing that's saved.

### What was tried

All of it was in Chromium, and apart from the project's own 252 tests, which pass there, on the built site.

- 900 random interviews with every size given or skipped, and with random limits, drawers and faulty
  parts. Each verdict, target and spare agreed with a separate model that tries every cut and spare.
- Corrections during an interview, of a promised spare and from another tab. Double clicks, odd tags,
  limits typed in millimeters, and a ticket's printed form.
- Storage that's really full, a saved workshop cut short, a killed browser, and two tabs logging at once.
- 8,000 tickets, 2,000 spares, limits 1,000 µm apart and the farthest readings. Each took under a second.

### Bug: after a failed save, a tab frees and offers a spare that has been fitted

**Input.** Start afresh, with the samples.

1. In tab A, log a lower pivot of 83, hardened, with a lower jewel hole of 103. Ticket 1 promises LJ-1.
2. Fill the site's local storage, add a collet "NEW" in A, and free the storage again.
3. In tab B, open ticket 1 and record the fitting. It's Done.
4. In A, open ticket 1 and withdraw it. Look at Spares, and hold step 1's interview again.

**The right answer.** The withdrawal is refused, LJ-1 isn't free, and the interview gives scrap, or else
A says that it's out of date and has to be reloaded. README.md's rule 6 is "A fitted spare is never
freed, offered or promised again", and a ticket that has a step can't be withdrawn. Its Limits excuse
such a tab only from logging and saving.

**What it did.** A showed ticket 1 as To fit, and took the withdrawal. Log then said "Nothing has been
logged yet", Spares had LJ-1 as Free, and the interview said "Pair it with lower jewel LJ-1". The only
warning was "Your changes couldn't be saved on this device", which doesn't say that the tab is out of
date. Logging was rightly refused, and a reload showed ticket 1 as Done.

Such a tab misses corrections too, which are to count "at once, in every tab's interview". With UJ-1
corrected to 120 in B, A said "Scrap this staff" for an upper pivot of 110, plated. After a reload it
said "Pair it with upper jewel UJ-1".

### For the owner to decide

Each of these was seen, follows README.md, and could hurt. The gaps that the owner has already ruled on
are left out: no cut past the drawing, no cut with a spare, unchecked chains, and no export.

1. **Should a scrap verdict mention a blank spare that would work if it's off size?** Clear UJ-2's hole,
   which is really 108. An upper pivot of 100, plated, gets "Scrap this staff", with no question and no
   warning. With 108 filled in, it's paired. Spares are often kept for being off size.
2. **Should a spare that mends nothing get round a refusal?** Add a collet of 481 and 500, which is as
   drawn. A length of 3006, plated, with a cock height of 2050, is refused approval. Deciding again pairs
   it with that collet, with no approval, though every clearance held without it.
3. **Should a new interview notice a job that's already in the log?** Job J7, an upper pivot of 105,
   hardened, is lapped to 95. A new interview for J7 at 95 advises 88–92, which is up to 17 µm in all
   against an allowance of 15, and Log counts two staffs. A refusal is forgotten in the same way.
4. **Should closing a ticket look at the staff's other sizes?** A length of 3008, soft, with a wheel
   shoulder of 1710, is refused approval. Widen the length to 2995–3010 and decide again. It's Done, and
   says "The staff is within its drawing", above the warning that the shoulder is 2 µm over.
5. **Should a closed ticket say when a clearance is sure to fail?** An upper pivot of 105, soft, with a
   hole of 108, is to be turned to 91–92, and reads 88. Closed, it says that a side shake of 20 µm "isn't
   sure to hold". The most is 17, and the ticket's sum, which is for the target, still says "Holds".
6. **Is it enough that two tabs seldom save at the same instant?** With both promising LJ-1 within 5 ms,
   one ticket was lost in all 5 tries, and its tab showed the other's ticket 1 with no warning. At 20 ms
   apart, only one could promise it.
