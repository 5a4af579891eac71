# Reviews

## 2027-01-07, at 7ac3644
**No bug was found.**

### For the owner to decide
These follow NOTES.md, but each could hurt a user. A and W are the batch and the vector in the floor's ticket.

1. **A pinned model shows a floor and still answers 0.** Upload A, pin fit 1, upload `[0.9, 0.1]` with label 1 twice, and set the floor to 1000. The model shows `ready` and `floor` 1000, and W gets `[1000000, 0]`. Neither that reply nor the list of fits says that the fit in use has no floor. The ticket says that a `ready` model uses the new floor, and the ticket before it says that a kept fit never changes, so this is the open question in NOTES.md. README.md's way out is to pin the new fit, but that also takes in every batch since the pin: W then gets `[400200, 599800]`, and not `[999000, 1000]`. To get the pinned answers with a floor, a team has to withdraw those batches.
2. **Trying floors drops earlier fits for good.** Upload two batches, to make fits 1 and 2, and then set the floor to 100, 200 and so on up to 1000, waiting for `ready` each time. The kept fits are 3 to 12, all of the same samples, and `"fit": 1` gets 404 `no_fit`. A team that hadn't pinned it can no longer roll back to it.
3. **Steady withdrawals keep a model from getting any new fit.** On a model of 5,000,000 samples and two classes, whose fit takes 2 seconds, withdraw the oldest batch and upload another about twice a second. No fit finished in 20 seconds, and one did 2 seconds after we stopped. Each withdrawal abandons the running fit, so any rolling window that moves faster than a fit does this, and a fit at the full quota took 21 seconds. The model does show `fitting`, but it goes on answering from a fit that has the withdrawn batches.

### What was tried, on the built server
- **Answers.** Nine callers of three teams made 7,700 random uploads, held batches, withdrawals, refits, floors, pins and checks, across 72 kills, and retried with an `Idempotency-Key`. Probabilities, tables and the lists of fits and batches matched a separate plain version, and no kept fit's answers changed.
- **Input.** Floors, fits, labels and batch numbers at and past their limits, and written in odd ways. Unknown, repeated and null fields, odd names, and 12 MB bodies of far too many vectors. Tiny, subnormal and nearly halfway scores, 250,000 at a time, gave the plain version's answers.
- **Strangers and repeats.** Another team got the same 404 as for no model. One upload sent 16 times at once was stored once, and a repeat after a kill or with another API key got the first receipt. A deleted team's key stopped working, and a new team of that name saw nothing.
- **Size.** A full quota as 20 classes of 5,000,000 samples fitted in 21 seconds, and as 100,000 batches of 10 samples and 10 classes in 18. Deleting the latter took 47 seconds in the background, and another team's upload and fit took at most 0.5 meanwhile. Of 45 largest uploads at once, just the 39 that had room were accepted.
- **Fairness.** A small fit took at most 0.04 seconds beside three teams' refits of 5,000,000 samples, 1 second beside four and 2 beside eight, which is the wait that NOTES.md allows.
- **Restarts and files.** A huge fit finished after ten kills in a row, and a deleted account's 100 models were cleaned up after one. The last build's data opened in the middle of a fit. That build took the data back until a floor was set, and then refused to start. So did this one, on a journal or a table file that was cut short, and on a folder that was in use. A folder reached through a link worked.

A full disk and a low memory limit weren't tried.

## 2027-01-07, at 241bbf6
**No bug was found.** This review looked where the one above didn't. That one's three points still stand.

### For the owner to decide
The spec rules out none of these, but each could hurt a user, and neither README.md nor NOTES.md mentions it. A, B and V are those in the ticket on kept fits.

1. **An option in the URL is ignored if the route doesn't take it there.** Upload A and B, and calibrate V by `POST /models/:id/calibrate?fit=1`, which is how the table's download names a fit. It gets 200 and `[400000, 600000]`, where fit 1 gives `[500000, 500000]`. Only the reply's `"fit": 2` shows the slip, though an unknown field in the body gets 400. Likewise an upload with `?refit=false` starts a refit, and `DELETE /models/:id?batch=5` deletes the whole model, pinned fit and all.
2. **A fit that keeps failing just shows `fitting`, and can't be hurried once the cause is gone.** With `STET_MEMORY=256M`, a model of two classes accepts 5,000,000 samples, but each try at fitting them runs out of memory. That's more than README.md's "200 MB" for a full quota would suggest, and 512M was enough. Only the log says so, and /healthz stays 200. After five minutes of that, we restarted with no limit and asked for a refit, which got 202. The fit takes 2 seconds, but came after 232, since the wait between tries had grown. A damaged table file also leaves a model `fitting`, and answering from its earlier fit.
3. **A team can send only 100,000 writes a day with an `Idempotency-Key`.** README.md advises one on every upload. Send one-sample batches, each with its own key: after 100,000 of them, which is a fifth of the quota at two classes, they get 429 `too_many` and a `Retry-After` of nearly a day. Uploads with no key still work, but aren't safe to retry. A team that uploads to 100 models once a minute would get there.

### What was tried, on the built server
- **One model, many callers.** Twelve callers at once made 24,000 uploads, withdrawals, floors, pins and reads, on one model in each of 25 rounds. A fit's number always gave the same answers and table, and each round's last fit matched the plain version in test/reference.py.
- **Low memory.** Four teams' fits of 5,000,000 samples all finished in 512 MB, after some retries. With 128 MB filled by fits, uploads got 507, while calibrating, pinning, withdrawing and a restart worked, and deleting models made room. Thirty models of 1,000 classes idled in 33 MB with one fit each, and in 35 with twenty.
- **A failing disk.** With the process's file size limited during a fit, uploads got 507 and calibrating went on. Once the limit was lifted, the fit was saved and each retried upload was stored once. A flipped bit in the journal stopped the server from starting. One in a table file gave 500 `damaged`, and no wrong answer. A disk that's really full still hasn't been tried.
- **Clean stops and the oldest data.** A full quota's fit finished after four SIGTERMs in its midst. Data from before fits had numbers opened with a running fit, a waiting one, held batches and a cleanup under way, and then took floors and a withdrawal.
- **Many batches.** 500,000 batches of one sample fitted in 6 seconds. A full quota of 1,000 classes refitted in 24 with every other batch withdrawn. A rolling window of 100 batches didn't slow down over 40,000 uploads.
- **A noisy neighbor.** Beside 60 of one team's largest uploads or calibrations at a time, another's small upload took at most 0.4 seconds, and its fit 1.6. Beside 64 stalled uploads, even its largest took under 0.1.
- **Keys.** A key that was revoked in the middle of an upload got 401, and stored nothing. A key can't list or make keys or delete the account, and another team can't revoke it. After ten minutes, making a key or deleting the account needed the password.
- **Input.** A null, NaN, quoted or infinite score in the last of 125,000 samples, two documents in one body, a cut one and gzip were all refused. So were 12 MB of empty samples, and huge or deeply nested `fit`s. Chunked bodies, HEAD and a score of 12,000,000 digits worked.
