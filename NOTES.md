# Notes

## Open questions about the spec
None.

## Rules that must always hold
1. A higher score never gets a lower value from a class's map, and tied scores get the same value.
2. A fit counts each of our samples exactly once: pooling keeps the total weight and the total positives.
3. Our probabilities are each 0 to 1,000,000, and add up to exactly 1,000,000. The rounding remainder goes to the largest raw entries first, and on a tie to the lower class index.
4. The same samples and floor always give us the same probabilities, however they were ordered or batched. A floor of 0 gives just what we got before there were floors.
5. No other team can see or change our data.
6. A batch that was accepted is never lost unless we withdraw it, and a refit that was accepted always happens, even after a crash.
7. Another team's huge refit doesn't hold up our small one.
8. A model's counts agree with its stored samples and its fits, and a fit's reliability table counts each of its samples once for each class.
9. Once we withdraw a batch, or delete a model or our account, its samples are removed, even after a crash. A model's fits go with it.
10. A team never has more scores in the store than its quota, even counting its deleted models' and its withdrawn batches'.
11. For as long as a fit is kept, its number gives exactly the same probabilities and table.
12. While a fit is pinned it is kept, and no upload, refit, withdrawal, new floor or crash changes our answers.
13. A fit made after a withdrawal is exactly what we'd have got had that batch never been uploaded.
14. A vector that's calibrated with a floor has no probability below it.
15. A floor never puts a class with a smaller raw entry ahead of one with a larger.
16. A request with an option that its route doesn't take is refused, and changes nothing.
17. The floor that a calibration's reply gives is the one that its probabilities were worked out with.

## Other rules that a user would notice
### Probabilities
- Each sample weighs 1.
- A map's value is its pool's share of positives, to the nearest millionth, with a half rounded up. The reliability table's rates round the same way.
- A map is a staircase, with no interpolation: a score gets the value of the nearest fitted score at or below it, or the lowest value if there's none.
- Scores are read as 64-bit floats, and tie if those are equal, as 0 and -0 are.
- A "raw entry" is a class's value from its map, before renormalizing. The rounding remainder is spread one millionth each, going down from the largest.
- A class that was never the label has a raw value of 0 for every score.
- If every map gives 0, the classes are treated as equal, even one that was never the label. So three get 333,334, 333,333 and 333,333.
- The reliability table describes the samples that the fit was made from, so it's kinder than held-out data would be. It has no row for an empty bin.

### Fits
- An upload starts a refit unless it says not to, and a withdrawal always does. A team can also ask for one.
- A refit uses all the samples that the model had when it was asked for, including those sent with `"refit": false`. Requests that come during a fit are served together by the next.
- A model's finished fits are numbered from 1. A refit with no upload, withdrawal or new floor since the latest fit makes none.
- A model keeps its ten newest fits, and the ten different fits that were pinned most recently. Pinning a fit again makes it the most recent. Any other is dropped for good.
- A request that names no fit uses the pinned one, or else the latest. Before the first, it gets 409 `not_fitted`.
- A whole number that isn't a kept fit gets 404 `no_fit`, even if it's negative or huge, or the model has no fit yet. Anything else gets 400, including `null`, `"1"`, a number with an exponent and an empty `?fit=`. `1.0` is fit 1.
- A fit that fails is tried again after a second, and the wait doubles up to a minute. It's never given up. A refit request or a withdrawal on a `fitting` model has all of the team's failed fits tried again at once. So does a restart, but an upload or a new floor doesn't. A refit request that comes during a try doesn't shorten the wait after it.
- A fit that the store won't take, as when its disk or its memory is full, waits to be saved. Its model is `failing` from five seconds on, and the team's other fits wait behind it. A restart loses that fit, and clears `failing` until it has been made again.
- A team's own models are fitted one at a time.
- Once four teams hold every worker, a small fit waits for one of their classes to finish. More teams make that longer.

### Floors
- A floor is a whole number of millionths, from 0 to 1,000,000 divided by the number of classes, rounded down. Anything else gets 400. `1000.0` is 1000.
- Every class first gets the floor, even one that was never the label. The rest is shared in proportion to the raw entries, which a floor doesn't change. The reliability table uses the same probabilities.
- Each fit has the floor that its model had when the fit began. So a new floor on a fitted model starts a fit, which takes the next number and counts among the ten newest. Until it's done, the model is `fitting`, and the fit in use answers with its own floor.
- A pinned or named fit answers with the floor that it was made with, even if that's 0 and the model's `floor` is another. To get the new floor, unpin, or pin the fit that it made.
- A new floor's fit leaves out the samples that are still held back by `"refit": false`. A model that has only those stays `unfitted`.
- Setting the floor that the model already has changes nothing. Changing it and changing it back may still make a fit.
- A fit that's running when the floor changes is finished with the floor that it began with, and another follows.

### Batches
- A batch with any bad sample is refused whole. Samples can't be changed, and are removed only by withdrawing their batch or deleting their model.
- A model's batch numbers start at 1 and rise, with gaps. None is reused.
- A model's only remaining batch can't be withdrawn.
- A withdrawal abandons any fit of the model that's running, which gets no number. Its own refit serves that request too, and makes a fit even if the samples are those of the latest.
- Retrying a withdrawn batch's upload with its `Idempotency-Key` gives the first receipt, and doesn't bring the batch back.
- A write that would pass a quota gets 409.
- Withdrawing a batch or deleting a model frees its quota at once. A deleted model's samples are removed in the background. An upload that comes meanwhile removes as many scores as it adds, so it takes longer.

### Options
- An option is checked after sign-in and before the model is looked up, so a bad one gets 400 even if there's no such model.
- The account's routes refuse an unknown field too, whether it's sent as JSON or in a form.
- Where a route takes no body, a JSON object's first field gets `unknown_name`, and anything else gets `bad_request`. `{}` may have spaces in and around it.

### Teams
- A team is one account. Its people share the login, and its pipelines have API keys.
- Anyone can sign up, and quotas are for each team. If many teams fill the server, everyone's uploads get 507.
- Ten minutes after logging in, making a key or deleting the account needs `password` in the body.
