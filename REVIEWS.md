# Reviews

## 2027-01-07, at 7ac3644
**No bug was found.**

### For the owner to decide
These follow NOTES.md, but each could hurt a user. A and W are the batch and the vector in the floor's ticket.

1. **A pinned model shows a floor and still answers 0.** Upload A, pin fit 1, upload `[0.9, 0.1]` with label 1 twice, and set the floor to 1000. The model shows `ready` and `floor` 1000, and W gets `[1000000, 0]`. Neither that reply nor the list of fits says that the fit in use has no floor. The ticket says that a `ready` model uses the new floor, and the ticket before it says that a kept fit never changes, so this is the open question in NOTES.md. README.md's way out is to pin the new fit, but that also takes in every batch since the pin: W then gets `[400200, 599800]`, and not `[999000, 1000]`. To get the pinned answers with a floor, a team has to withdraw those batches.
2. **Trying floors drops earlier fits for good.** Upload two batches, to make fits 1 and 2, and then set the floor to 100, 200 and so on up to 1000, waiting for `ready` each time. The kept fits are 3 to 12, all of the same samples, and `"fit": 1` gets 404 `no_fit`. A team that hadn't pinned it can no longer roll back to it.
3. **Steady withdrawals keep a model from getting any new fit.** On a model of 5,000,000 samples and two classes, whose fit takes 2 seconds, withdraw the oldest batch and upload another about twice a second. No fit finished in 20 seconds, and one did 2 seconds after we stopped. Each withdrawal abandons the running fit, so any rolling window that moves faster than a fit does this, and a fit at the full quota took 21 seconds. The model does show `fitting`, but it goes on answering from a fit that has the withdrawn batches.

### What was tried, on the built server
- **Answers.** Nine callers of three teams made 7,700 random uploads, held batches, withdrawals, refits, floors, pins and checks, across 72 kills, and retried with an `Idempotency-Key`. Probabilities, tables and the lists of fits and batches matched a separate plain version, and no kept fit's answers changed.
- **Input.** Floors, fits, labels and batch numbers at and past their limits, and written in odd ways. Unknown, repeated and null fields, odd names, and 12 MB bodies of far too many vectors. Tiny, subnormal and nearly halfway scores, 250,000 at a time, gave the plain version's answers.
- **Strangers and repeats.** Another team got the same 404 as for no model. One upload sent 16 times at once was stored once, and a repeat after a kill or with another API key got the first receipt. A deleted team's key stopped working, and a new team of that name saw nothing.
- **Size.** A full quota as 20 classes of 5,000,000 samples fitted in 21 seconds, and as 100,000 batches of 10 samples and 10 classes in 18. Deleting the latter took 47 seconds in the background, and another team's upload and fit took at most 0.5 meanwhile. Of 45 largest uploads at once, just the 39 that had room were accepted.
- **Fairness.** A small fit took at most 0.04 seconds beside three teams' refits of 5,000,000 samples, 1 second beside four and 2 beside eight, which is the wait that NOTES.md allows.
- **Restarts and files.** A huge fit finished after ten kills in a row, and a deleted account's 100 models were cleaned up after one. The last build's data opened in the middle of a fit. That build took the data back until a floor was set, and then refused to start. So did this one, on a journal or a table file that was cut short, and on a folder that was in use. A folder reached through a link worked.

A full disk and a low memory limit weren't tried.
