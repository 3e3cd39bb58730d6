# Notes

## Rules that must always hold
1. **Roles.** A farmer sees and changes only their own ponds, which nobody else can, and sees only their own requests. A buyer has no ponds, sees every request, and learns of a pond only what its request says. Buyers invite and disable farmers, and an admin is a buyer who also gives out roles. A visitor sees nothing but the sign-in form.
2. **Feed costs.** The buyer never sees a feed cost, or any figure that's worked out from one.
3. **Grades.** A projected size belongs to exactly one grade, and larger shrimp never fetch less per kilogram.
4. **Price lists.** Only a buyer posts prices, and a list that has been posted is never rewritten.
5. **Two samples.** No forecast is made from fewer than two samples, and no harvest is requested without a forecast.
6. **Confirmed prices.** A harvest's confirmed grades, sizes and prices never change, whatever happens to the price list.
7. **Steps.** Only its farm makes or withdraws a request, or answers its statement. Only a buyer confirms it, declines it or records its weight, and never on a request of their own. Either side may call off a confirmed harvest.
8. **History.** What a farmer asked for is never changed or erased. Each step is added to the request's history, with who took it and when, and is never rewritten.
9. **Deadlines.** A buyer can't call off a confirmed harvest before its week ends, or confirm a request after that.
10. **Weights.** Once a weight is recorded, nothing that buyers do alone can call the harvest off or undo the delivery. A statement is final only when its own farm has accepted that very statement, and then no line of it changes.
11. **Totals.** A weighed harvest's total is exactly each grade's kilograms times that grade's confirmed price, added up, and every delivered kilogram is in exactly one line.
12. **One sale.** A crop is never sold twice. It's only requested, and its price is only confirmed, while it's in its pond. While it's waiting or confirmed it stays there, and while it's waiting, confirmed or weighed it's neither requested again nor undone. A new crop starts with no samples and no requests.
13. **Undo.** Undoing a new crop brings back exactly the samples and estimates that the pond had just before it was started, and changes no other pond.
14. **The right crop.** A sample is only added to, or removed from, the crop that the farmer meant.
15. **Removed admins.** Once an admin is removed, no invitation that was open then can make a buyer or an admin.

## Other rules
Farms:
- One account is one farm, and anyone may join as a farm.
- While a farm is disabled, its waiting requests aren't in the weekly totals or the header's count, and can't be confirmed. They stay on the Open tab and can be declined, and they count again if it's enabled.
- A farmer who is made a buyer can't open their ponds until they're made a farmer again, but still answers their own statements.
- Two farms may have one name, so a request's own screen has the farm's email address. A request shows the farm's present name, and the name that the pond had when it was requested.

Invitations:
- An admin is removed by being disabled, or by being given a lower role even while they're disabled. Changing someone who is still only invited doesn't count, and nor does disabling an admin who already is disabled.
- That withdraws every unaccepted invitation to be a buyer or an admin, whoever sent it. It goes by the role that the invitation has now, and includes one that's expired or disabled. Whoever made the change is told those addresses, until they dismiss that or reload.
- A withdrawn invitation never comes back, and its address is free to join or to be invited afresh.

Prices:
- Money is in US dollars.
- A list has 1 to 20 grades with different names and prices. The smallest starts at 0 g, the largest has no upper end, and a size on a boundary is in the larger grade.
- Each grade shows its change since the last list. If its sizes have changed by different amounts, as when a boundary moves, it shows the range.

Ponds:
- A farm has up to 200 ponds with different names.
- Weights are in tenths of a gram. A day has at most one sample. A sample or a count can't be dated in the future, or over a year ago.
- A sample is for the crop that was shown when the farmer began to enter it, or opened the question about removing it. If the pond has another by the time they press, even one that looks the same, it's refused, they're told that the crop has changed, and the form is emptied. A crop that has gone and come back is the same crop.
- Removing a sample never takes one that has since replaced it on that day.
- Starting a new crop, undoing one and removing a pond are refused if the pond is no longer as it was shown: if it has another name, other estimates or samples, or another crop, even one that looks the same.
- A date that the farmer enters in a pond's form is the count's day. Otherwise a number alive that differs from the saved one is dated today, and the same number keeps its day, however it was typed or put back.
- While a crop has a weight, accepted or not, its pond has no forecast and takes no samples or edits.

Undoing a new crop:
- The pond's menu offers it until the end of the 14th day after the day that the crop was started, by the packing house's calendar.
- While the new crop is waiting, confirmed or weighed, choosing it says why it can't be undone, and the 14 days keep running. Otherwise it asks first, and says how many samples will come back and how many will be lost.
- The earlier crop comes back with its requests, and so with its forecast or harvest. The pond keeps the name that it has now.
- The new crop's samples and estimates go, and its requests stay in the list of harvests.
- Only the latest new crop can be undone, with no second step back and no redo. A pond's first crop can't be.

Forecasts:
- Growth is a straight line to the latest sample, from the newest one that's at least 14 days older, or else from the oldest. Shrimp never shrink, and stop at 200 g.
- There's no forecast if the latest sample is over 28 days old. There's a caution if it's over 10 days old, if growth was measured over fewer than 5 days, or if it's nil or over 4 g a week.
- Losses compound weekly from the day of the count, and part of a week loses its share.
- Weeks begin on Monday. This week is valued today, and each of the next five on its Monday, at today's list prices. A confirmed week is valued at the confirmed grade that holds the size now projected for it. The day of the next grade always goes by the list.
- A week's value is its whole kilograms times the price, less the feed from today until then. The most valuable week is advised, or the earlier of equals.
- A week is "close to the edge" if 95% of its projected size, not rounded, would fetch a lower price, by its confirmed grades or else by today's list. It then also shows its value at that price, on the same kilograms.
- If the advised week has that mark, the advice and the pond's card also name the most valuable unmarked one, the earlier of equals, or say that there's none. Once a week is confirmed, they name no other.
- The break-even loss is the least weekly loss, from today on, at which the best week is worth no more than today.

Requests:
- A request is for one of the forecast's six weeks. It tells the buyer the farm's name and email, the pond's name, the last sample, and that week's projected size, grade and weight. To update those, the farmer withdraws and asks again. There's no limit on how many a farm makes.
- A buyer confirms a price for every grade of the list in force. They may be any prices, even equal ones.
- Confirming is refused if another list has been posted since the form opened, even if a third has put the prices back. Posting the list unchanged doesn't count.
- Until it's weighed, a confirmed harvest's grade, price and total go by the confirmed grade that holds the request's projected size.
- A request that isn't confirmed, or has been called off, has no total in the list. Its own screen shows its projected weight at its confirmed price, or at today's list price if it has none.
- Until a weight is recorded, even if the shrimp have arrived, the farm can call a confirmed harvest off, and so can a buyer once its week has passed. That needs a reason, as declining does.
- A request that has no answer when its week ends has expired. Once the farm has removed the pond, restocked it, undone that crop or requested it again, it stays expired, even if the crop comes back. Until then, it waits again if the server's clock or TZ is set back into that week. Expiry isn't a step in the history.
- The list of harvests comes a page at a time, and is sorted by up to two columns.
- Anyone can take any name, so each step in a history also says whether it was the farm's or the packing house's. Buyers also see which buyer's address it was.
- The farm is mailed a link when a buyer confirms, declines, calls off, or records or corrects a weight. No other change to a request or a pond sends mail, and nor does withdrawing an invitation.

Weights:
- A weight is recorded as a statement: whole kilograms for each confirmed grade, and any that were rejected. A blank is 0, and at least 1 kg has to be in a grade. The delivered weight is all the lines added up, and is at most 20,000,000 kg.
- Rejected kilograms are unpaid and need a reason. If there are none, no reason is saved.
- Where a weighed harvest shows one price, it's the total over the paid kilograms, to the nearest cent with halves up, and is marked as an average even if there's one grade. Where it shows one grade, it's the one with most kilograms, or the larger of equals. The list is searched and sorted by those.
- A buyer can record a statement from the Monday of its week on, and can record it again, the same or another, until it's accepted. The form for that starts at the last one. Each awaits the farm afresh, and the history keeps them all in full.
- The farm answers for the whole statement. It can accept, dispute with a reason, or say with a reason that nothing was delivered, and after a dispute it can still give either other answer. There's no deadline, and silence accepts nothing.
- If nothing was delivered, the harvest is confirmed again at the same prices, and the pond has its samples and forecast back. That answer is refused while the crop isn't in its pond, so undoing the new crop that replaced it allows it again.
- An answer is refused if any step has been taken since the screen showed the weight, even one that left it the same.
- While a weight is awaiting or disputed, neither side can call the harvest off, and it's on both Open tabs.
- Each of the buyer's weeks shows the delivered weight and total of its harvests, accepted or not, apart from what's still to come. A late delivery counts in the week that was requested.
- Each screen that shows a weight says whether it's awaiting, disputed or accepted, and none says "You delivered" until it's accepted.

What earlier releases saved:
- A step that was saved without its account shows only a name.
- A delivery that was saved before farms could answer is awaiting the farm, and nobody is mailed about it.
- A harvest that was confirmed at one price has one grade, "Any size", which holds each of its weights.
- A crop that was started before there was an undo can't be undone.
