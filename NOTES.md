# Notes

## Open questions
The brief is silent on these. Each has the answer that the app gives today.

- **Is a farmer bound by a price that the buyer confirms?** No. The buyer may confirm any price, so the farmer can call the harvest off until it's delivered. The buyer is bound, and can only call it off once its week has passed.
- **Does a confirmed price hold if the shrimp land in another grade?** Yes. It's one price per kilogram for the whole harvest.
- **Can a farm dispute a delivered weight?** No, and that's a way round a confirmed price. Any buyer can record 1 kg on the week's Monday, before anything has come, or correct a weight to that a year later. The farm isn't mailed, though the history shows each weight and who entered it. The alternative is for the farm to accept each weight.
- **Can a delivery that was recorded by mistake be undone?** No. Its pond has no forecast from then on, and the farmer has to start a new crop, which clears the samples.
- **What if shrimp arrive and nobody records them?** The harvest is still only confirmed, so the farm can call it off, and so can a buyer once its week has passed. Nobody is mailed about that.
- **Should expiry be final?** It isn't, if the server's clock or TZ is set back into the request's week. A buyer can then confirm it even if its pond has since been restocked or removed. If the crop has since been sold, they're refused with "another row has that key". The alternative is to save the expiry when the farm moves on.
- **Is there a limit on a farm's requests?** No. Anyone may join, ask and withdraw without end, and nothing is erased. Each 100,000 requests add up to about 0.2 s to a buyer's lists. A disabled farm's waiting requests still count in the weekly totals until they're declined or expire. The alternatives are a daily limit, or joining by invitation (share/joining.stet).
- **Does the buyer need to tell ponds and farms apart by name?** They can't always. Two farms may have one name, and a farm that renames a pond can have two requests open under its old name. A request's own screen has the farm's email address.
- **Which currency?** US dollars.
- **Can several people share a farm?** No. One account is one farm, and anyone may join as a farm.

## Rules that must always hold
Who may see and do what:
- A **farmer** sees and changes only their own ponds and samples, and sees only their own requests. They read the price list, request a harvest week, withdraw a request and call off a confirmed harvest.
- A **buyer** posts the price list, sees every request, confirms a price or declines, and records the weight that was delivered. They invite and disable farmers. They have no ponds, and see of a farm's pond only what its request says.
- An **admin** is a buyer who also gives out roles.
- A visitor sees nothing but the sign-in form.

The rules:
1. A projected size belongs to exactly one grade.
2. Larger shrimp never fetch less per kilogram.
3. No forecast is made from fewer than two samples, and no harvest is requested without a forecast.
4. Farmers see only their own ponds, and nobody else can change them.
5. The buyer never sees feed costs, or any figure that's worked out from them.
6. A confirmed price never changes, whatever happens to the price list.
7. Only a buyer posts prices, and a list that has been posted is never rewritten.
8. Only a buyer confirms a price, and never on a request of their own.
9. What a farmer asked for is never changed or erased.
10. A crop is never sold twice. A request is for the crop that's in its pond, which stays there while the request is open, and the next crop starts with no samples.
11. Each step of a request is added to its history, with who took it and when, and is never rewritten. Only a buyer records a weight.
12. A buyer can't call off a confirmed harvest before its week ends, or confirm a request after that.

## Other rules
Prices:
- A list has 1 to 20 grades with different names. The smallest starts at 0 g, the largest has no upper end, and a size on a boundary is in the larger grade.
- Each grade shows its change since the last list. If its sizes have changed by different amounts, as when a boundary moves, it shows the range.

Ponds:
- A farm has up to 200 ponds with different names. One can't be removed or restocked while a request for it is waiting or confirmed.
- Weights are in tenths of a gram. A day has at most one sample. A sample or a count can't be dated in the future, or over a year ago.
- Changing the number alive dates the count today, unless the farmer enters a date in the same form.
- Once a crop is delivered, its pond has no forecast and takes no samples until a new crop is started, which clears the old samples.
- A farmer who is made a buyer can't open their ponds until they're made a farmer again.

Forecasts:
- Growth is a straight line to the latest sample, from the newest one that's at least 14 days older, or else from the oldest. Shrimp never shrink, and stop at 200 g.
- There's no forecast if the latest sample is over 28 days old. There's a caution if it's over 10 days old, if growth was measured over fewer than 5 days, or if it's nil or over 4 g a week.
- Losses compound weekly from the day of the count, and part of a week loses its share.
- Weeks begin on Monday. This week is valued today, and each of the next five on its Monday, at today's list prices. A confirmed week is valued at its confirmed price.
- A week's value is its whole kilograms times the price, less the feed from today until then. Of two equal weeks, the earlier is advised.
- The break-even loss is the least weekly loss, from today on, at which the best week is worth no more than today.

Requests:
- A request is for one of the forecast's six weeks. It tells the buyer the farm's name and email, the pond's name, the last sample, and that week's projected size, grade and weight. Later samples don't change it, so to update it the farmer withdraws and asks again.
- A crop can't be requested again while a request for it is waiting, confirmed or delivered.
- A request that has no answer when its week ends has expired. If the server's clock or TZ is set back into that week, it waits again. A crop can then have two that are waiting, and only one can be confirmed.
- The list of harvests comes a page at a time, and is sorted by up to two columns. Its search covers every page, and knows months only in English.
- Anyone can take any name, so each step in a history also says whether it was the farm's or the packing house's. Buyers also see which buyer's address it was. Steps that an earlier release saved have only the name.
- Declining and calling off need a reason. The farm is mailed a link when a buyer confirms or declines.
- A delivery can be recorded from the Monday of its week on. A buyer can correct its weight, and the history keeps both.
