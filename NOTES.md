# Notes

## Open questions about the spec
None.

## Rules that must always hold
1. A higher score never gets a lower value from a class's map, and tied scores get the same value.
2. Each of our samples is counted exactly once. Pooling keeps the total weight and the total positives, a fit's reliability table counts each of its samples once for each class, and a model's counts agree with its stored samples and its fits.
3. Our probabilities add up to exactly 1,000,000, and none is below the floor that their reply gives, which is the one that they were worked out with. The rounding remainder goes to the largest raw entries first, and on a tie to the lower class index. A floor never puts a class with a smaller raw entry ahead of one with a larger.
4. The same samples and floor always give us the same probabilities, however they were ordered or batched. A fit made after a withdrawal is exactly what we'd have got had that batch never been uploaded.
5. For as long as a fit is kept, its number gives exactly the same probabilities and table. A pinned fit is kept, so no upload, refit, withdrawal, new floor or crash changes our answers while it's pinned.
6. A batch that was accepted is never lost unless we withdraw it, and a refit that was accepted always happens, even after a crash.
7. Once we withdraw a batch, or delete a model or our account, its samples are removed, even after a crash. A model's fits go with it.
8. A team never has more scores in the store than its quota, even counting its deleted models' and its withdrawn batches'.
9. No other team can see or change our data.
10. Another team's huge refit doesn't hold up our small one.
11. A request with an option that its route doesn't take is refused, and changes nothing.

## Other rules that a user would notice
### Probabilities
- Each sample weighs 1.
- A map's values and the reliability table's rates round half a millionth up.
- A map is a staircase, with no interpolation: a score gets the value of the nearest fitted score at or below it, or the lowest value if there's none.
- Scores are read as 64-bit floats, and tie if those are equal, as 0 and -0 are.
- A class that was never the label has a raw value of 0 for every score.
- If every map gives 0, the classes are treated as equal, even one that was never the label. So three get 333,334, 333,333 and 333,333.
- The reliability table describes the samples that the fit was made from, so it's kinder than held-out data would be. It has no row for an empty bin.

### Fits
- A refit takes in the samples that were held back before it was asked for. Requests that come during a fit are served together by the next.
- A refit with no upload, withdrawal or new floor since the latest fit makes none.
- Pinning a fit again makes it the most recently pinned, and it counts once among those ten.
- Before a model's first fit, a request that names none gets 409 `not_fitted`.
- A whole number that isn't a kept fit gets 404 `no_fit`, even if it's negative or huge, or the model has no fit yet. Anything else gets 400, including `null`, `"1"`, a number with an exponent and an empty `?fit=`. `1.0` is fit 1.
- The wait after a failed try starts at a second and doubles, and a fit is never given up. A refit request or a withdrawal ends the wait only if its model is `fitting`, and then does so for all of the team's failed fits. A restart ends it too, but an upload or a new floor doesn't.
- A fit that the store won't take, as when its disk or its memory is full, waits to be saved. Its model is `failing` from five seconds on, and the team's other fits wait behind it. A restart loses that fit, and clears `failing` until it has been made again.
- A team's own models are fitted one at a time.

### Floors
- A floor that's out of range or isn't a whole number gets 400. `1000.0` is 1000.
- A new floor's fit counts among the ten newest.
- A model that has only held-back samples stays `unfitted` when its floor is set.
- Changing a floor and changing it back may still make a fit.
- A fit that's running when the floor changes is finished with the floor that it began with, and another follows.

### Batches
- A batch with any bad sample is refused whole.
- A model's batch numbers start at 1 and rise, with gaps. None is reused.
- A model's only remaining batch can't be withdrawn.
- A fit that a withdrawal abandons gets no number. The withdrawal's own refit serves that request too, and makes a fit even if the samples are those of the latest.
- Retrying a withdrawn batch's upload with its `Idempotency-Key` gives the first receipt, and doesn't bring the batch back.
- Each team has its own `Idempotency-Key`s. One that's sent again with another request gets 409 `key_reused`.
- A write that would pass a quota gets 409.
- Withdrawing a batch or deleting a model frees its quota at once. A deleted model's samples are removed in the background. An upload that comes meanwhile removes as many scores as it adds, so it takes longer.

### Options
- An option is checked after sign-in and before the model is looked up, so a bad one gets 400 even if there's no such model.
- The account's routes refuse an unknown field in a form, as they do in JSON.
- Where a route takes no body, a JSON object's first field gets `unknown_name`, and anything else gets `bad_request`. `{}` may have spaces in and around it.

### Teams
- A team is one account. Its people share the login, and its pipelines have API keys, which outlast a logout but not the account.
- If many teams fill the server, everyone's uploads get 507.
- Once four teams hold every worker, each further team makes a small fit's wait longer.
- Ten minutes after logging in, making a key or deleting the account needs `password` in the body.
