# Notes

## Open questions about the spec
- **Can "always lightens the front" hold in whole grams?** Not strictly: 1 g that's 1 mm behind the rear axle takes far less than a gram off the front. So the exact front load always falls, and limits are judged on that. The printed load never rises, and falls whenever the effect is a gram or more.
- **Which limits count?** The spec names none. Every van has to give a maximum for the total and for each axle. A minimum for the front axle and a maximum difference between the sides are optional, and have no defaults. A loading that would lift an axle or a side off the ground is never within limits.
- **Do estimates vary together?** They're taken to be independent, even for two sheets of one material, since that can only make the worst case worse.

## Rules that must always hold
1. The front and rear axle loads add up to the total, in whole grams.
2. Weight behind the rear axle always lightens the front.
3. A loading is called within limits only if it stays so at the worst end of every estimated weight.
4. A loading is only called outside limits if some weights within the estimates would break a limit.
5. Everything on board is counted as many times as its quantities say, at the place where it sits.
6. Rounding a calculated weight never narrows its estimate.
7. A mistake in the file is refused, with its line. It never becomes a lighter van.
