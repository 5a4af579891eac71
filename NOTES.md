# Notes

## Open questions about the spec
- **Is the remainder spread out?** "The rounding remainder goes to the largest raw entries first" is read as one millionth each, going down from the largest, and not as all of it to one entry. A "raw entry" is a class's value from its map, before renormalizing.
- **What if every map gives 0?** The classes are then treated as equal, so three get 333,334, 333,333 and 333,333. That includes a class that was never the label, and it's common with few samples: after `[0.9, 0.1, 0]` as class 0 and `[0.1, 0.9, 0]` as class 1, `[0.89, 0.11, 0]` gets those thirds. The alternative is each class's share of the labels.
- **Can a sample have a weight?** The spec speaks of total weight, but uploads only scores and labels. So each sample weighs 1.
- **What does a score between two fitted scores get?** A map is a staircase, with no interpolation: a score gets the value of the nearest fitted score at or below it, or the lowest value if there's none.
- **Who starts a refit?** An upload does, unless it says not to. A team can also ask for one.
- **Which samples does the reliability table describe?** Those that the fit was made from, so it's kinder than held-out data would be.
- **Is a team one account?** Yes. Its people share the login, and its pipelines have API keys.
- **Should anyone be able to sign up?** They can, and quotas are for each team, so a stranger with many teams can fill the server. Everyone's uploads then get 507. Memory goes first: six teams' one-sample models of 1,000 classes filled a server that had 300 MB. The alternative is sign-up by invitation.
- **May several huge refits delay a small one at all?** Once four teams hold every worker, a small fit waits for one of their classes to finish, which took under a second at the largest size. More teams make that longer. The alternative is to keep a worker for small fits.

## Rules that must always hold
1. A higher score never gets a lower value from a class's map, and tied scores get the same value.
2. A fit counts each of our samples exactly once: pooling keeps the total weight and the total positives.
3. Our probabilities are each 0 to 1,000,000, and add up to exactly 1,000,000. The rounding remainder goes to the largest raw entries first, and on a tie to the lower class index.
4. The same samples always give us the same probabilities, however they were ordered or batched.
5. No other team can see or change our data.
6. A batch that was accepted is never lost, and a refit that was accepted always happens, even after a crash.
7. Another team's huge refit doesn't hold up our small one.
8. A model's counts agree with its stored samples and its fit, and its reliability table counts each fitted sample once for each class.
9. Once we delete a model or our account, its samples are removed, even after a crash.
10. A team never has more scores in the store than its quota, even counting its deleted models'.

## Other rules that a user would notice
- A map's value is its pool's share of positives, to the nearest millionth, with a half rounded up. The reliability table's rates round the same way.
- Scores are read as 64-bit floats, and tie if those are equal, as 0 and -0 are.
- A class that was never the label has a raw value of 0 for every score.
- A batch with any bad sample is refused whole. Samples can't be changed or removed, except by deleting their model.
- A refit uses all the samples that the model had when it was asked for, including those sent with `"refit": false`. Requests that come during a fit are served together by the next.
- The last fit keeps answering until the next has finished, and only the latest is kept. Before the first, calibrating or downloading gets 409 `not_fitted`.
- A team's own models are fitted one at a time.
- The reliability table has no row for an empty bin. Its `x-fitted-samples` header says which fit it's from.
- A batch of under 100 samples counts as 100 toward the team's quota. A write that would pass a quota gets 409.
- Deleting a model frees its quota at once, and its samples are removed in the background. An upload that comes meanwhile removes as many scores as it adds, so it takes longer.
- Ten minutes after logging in, making a key or deleting the account needs `password` in the body.
