# Notes

## Open questions
- May an admin promote someone whose farm invitation was open when another admin was removed? They may, before or after it's accepted, since the ticket keeps farms' invitations and the role is then that admin's own gift. But the removed admin could hold that link, and nothing warns of it.
- Should an upgrade withdraw the invitations that were open when an earlier release removed an admin? It doesn't, since nothing saved says which those were. Their links end within a week of being sent, and they can be withdrawn under People.

## Rules that must always hold
Who may see and do what:
- A **farmer** sees and changes only their own ponds and samples, and sees only their own requests. They read the price list, request a harvest week, withdraw a request, call off a confirmed harvest and answer a statement.
- A **buyer** posts the price list, sees every request, confirms prices or declines, and records a statement of what was delivered. They invite and disable farmers. They have no ponds, and see of a farm's pond only what its request says.
- An **admin** is a buyer who also gives out roles.
- A visitor sees nothing but the sign-in form.

The rules:
1. A projected size belongs to exactly one grade.
2. Larger shrimp never fetch less per kilogram.
3. No forecast is made from fewer than two samples, and no harvest is requested without a forecast.
4. Farmers see only their own ponds, and nobody else can change them.
5. The buyer never sees feed costs, or any figure that's worked out from them.
6. A harvest's confirmed grades, sizes and prices never change, whatever happens to the price list.
7. Only a buyer posts prices, and a list that has been posted is never rewritten.
8. Only a buyer confirms a price, and never on a request of their own.
9. What a farmer asked for is never changed or erased.
10. A crop is never sold twice. A request is for the crop that's in its pond, which stays there while the request is waiting or confirmed, and a new crop starts with no samples and no requests.
11. Each step of a request is added to its history, with who took it and when, and is never rewritten. Only a buyer records a weight.
12. A buyer can't call off a confirmed harvest before its week ends, or confirm a request after that.
13. A statement is final only when its own farm has accepted that very statement, and then no line of it changes.
14. Once a weight is recorded, nothing that buyers do alone can call the harvest off or undo the delivery.
15. A price is only ever confirmed for a crop that's still in its pond.
16. A weighed harvest's total is exactly each grade's kilograms times that grade's confirmed price, added up, and every delivered kilogram is in exactly one line.
17. Undoing a new crop brings back exactly the samples and estimates that the pond had just before it was started.
18. Undoing a new crop changes no other pond.
19. An undo never takes away a crop that's waiting, confirmed or weighed.
20. A sample is only added to, or removed from, the crop that the farmer meant.
21. Once an admin is removed, no invitation that was open then can make a buyer or an admin.

## Other rules
Farms:
- One account is one farm, and anyone may join as a farm.
- While a farm is disabled, its waiting requests aren't in the weekly totals or the header's count, and can't be confirmed. They stay on the Open tab and can be declined, and they count again if it's enabled. Its confirmed harvests are unaffected.
- Two farms may have one name, and a farm that renames a pond can have two requests open under its old name. A request's own screen has the farm's email address.

Admins:
- Disabling an admin, or giving one a lower role even while they're disabled, withdraws every unaccepted invitation to be a buyer or an admin, whoever sent it. That goes by the role that it has now, and includes one that's expired or disabled.
- Whoever made the change is told those addresses, until they dismiss that or reload. Nobody is mailed. Enabling the admin again brings none back, and each can be invited afresh.
- Farms' invitations and accepted accounts stay. Nothing is withdrawn by changing someone who is still only invited, or by disabling an admin who already is disabled.

Prices:
- Money is in US dollars.
- A list has 1 to 20 grades with different names. The smallest starts at 0 g, the largest has no upper end, and a size on a boundary is in the larger grade.
- Each grade shows its change since the last list. If its sizes have changed by different amounts, as when a boundary moves, it shows the range.

Ponds:
- A farm has up to 200 ponds with different names. One can't be removed or restocked while a request for it is waiting or confirmed.
- Weights are in tenths of a gram. A day has at most one sample. A sample or a count can't be dated in the future, or over a year ago.
- A sample is for the crop that was shown when the farmer began to enter it, or opened the question about removing it. If the pond has another by the time they press, even one that looks the same, it's refused, they're told that the crop has changed, and the form is emptied. A crop that has gone and come back is the same crop.
- No other change refuses a sample, except that a removal never takes one that has since replaced it on that day.
- A date that the farmer enters in a pond's form is the count's day. Otherwise a number alive that differs from the saved one is dated today, and the same number keeps its day, however it was typed or put back.
- While a crop has a weight, accepted or not, its pond has no forecast and takes no samples. Starting a new crop clears the old samples.
- A farmer who is made a buyer can't open their ponds until they're made a farmer again.

Undoing a new crop:
- The pond's menu offers it until the end of the 14th day after the day that the crop was started, by the packing house's calendar.
- While the new crop's request is waiting or confirmed, or it has a weight, accepted or not, choosing it says why it can't be undone, and asks nothing. The 14 days keep running.
- Otherwise it asks first, and says how many samples will come back and how many will be lost. It's refused if the pond is no longer as it was when that was asked: if it has another name, other estimates or samples, or another crop, even one that looks the same.
- The earlier crop comes back with its samples, estimates and requests, and so with its forecast or harvest. The pond keeps the name that it has now. Nobody is mailed.
- The new crop's samples and estimates go. Its requests stay in the list of harvests, and no later crop takes them over.
- Only the latest new crop can be undone, with no second step back and no redo. A pond's first crop can't be, and nor can one that an earlier release started.

Forecasts:
- Growth is a straight line to the latest sample, from the newest one that's at least 14 days older, or else from the oldest. Shrimp never shrink, and stop at 200 g.
- There's no forecast if the latest sample is over 28 days old. There's a caution if it's over 10 days old, if growth was measured over fewer than 5 days, or if it's nil or over 4 g a week.
- Losses compound weekly from the day of the count, and part of a week loses its share.
- Weeks begin on Monday. This week is valued today, and each of the next five on its Monday, at today's list prices. A confirmed week is valued at the confirmed grade that holds the size now projected for it. The day of the next grade always goes by the list.
- A week's value is its whole kilograms times the price, less the feed from today until then. Of two equal weeks, the earlier is advised.
- A week is "close to the edge" if 95% of its projected size, not rounded, would fetch a lower price, by its confirmed grades or else by today's list. It then also shows its value at that price, on the same kilograms.
- The mark doesn't change which week is best. If the advice is for a best week that's marked, it also names the most valuable unmarked one, the earlier of equals, or says that there's none. So does the pond's card. Once a week is confirmed, it keeps its mark and the advice names no other.
- The break-even loss is the least weekly loss, from today on, at which the best week is worth no more than today.

Requests:
- A request is for one of the forecast's six weeks. It tells the buyer the farm's name and email, the pond's name, the last sample, and that week's projected size, grade and weight. Later samples don't change it, so to update it the farmer withdraws and asks again.
- A crop can't be requested again while a request for it is waiting or confirmed, or has a weight.
- There's no limit on a farm's requests, and nothing is erased. Each 100,000 add up to about 0.2 s to a buyer's lists, and more if they have many confirmed grades.
- A buyer confirms a price for every grade of the list in force. They may be any prices, even equal ones, but a larger grade never has less.
- Confirming is refused if another list has been posted since the form opened, even if a third has put the prices back. Posting the list unchanged doesn't count.
- Until it's weighed, a confirmed harvest's grade, price and total go by the confirmed grade that holds the request's projected size.
- A harvest that an earlier release confirmed has one grade, "Any size", which holds each weight that it saved.
- Until a weight is recorded, even if the shrimp have arrived, the farm can call a confirmed harvest off, and so can a buyer once its week has passed.
- A request that has no answer when its week ends has expired. Once the farm has removed the pond, restocked it, undone that crop or requested it again, it stays expired, even if the crop comes back. Until then, it waits again if the server's clock or TZ is set back into that week. Expiry isn't a step in the history.
- The list of harvests comes a page at a time, and is sorted by up to two columns. Its search covers every page. A farm's rows don't show its name, so its searches don't find that.
- Anyone can take any name, so each step in a history also says whether it was the farm's or the packing house's. Buyers also see which buyer's address it was. Steps that an earlier release saved have only the name.
- Declining and calling off need a reason. The farm is mailed a link when a buyer confirms, declines, calls off, or records or corrects a weight. Buyers aren't mailed.

Weights:
- A weight is recorded as a statement: whole kilograms for each confirmed grade, and any that were rejected. A blank is 0, and at least 1 kg has to be in a grade. The delivered weight is all the lines added up, and is at most 20,000,000 kg.
- Rejected kilograms are unpaid and need a reason. If there are none, no reason is saved.
- Where a weighed harvest shows one price, it's the total over the paid kilograms, to the nearest cent with halves up, and is marked as an average even if there's one grade. Where it shows one grade, it's the one with most kilograms, or the larger of equals. The list is searched and sorted by those.
- A buyer can record a statement from the Monday of its week on, and can record it again, the same or another, until it's accepted. The form for that starts at the last one. Each awaits the farm afresh, and the history keeps them all in full.
- Only that farm answers, for the whole statement, even if its account has since been made a buyer. There's no deadline, and silence accepts nothing.
- It can accept, dispute with a reason, or say with a reason that nothing was delivered. After a dispute it can still give either other answer.
- If nothing was delivered, the harvest is confirmed again at the same prices, and the pond has its samples and forecast back. That answer is refused while the crop isn't in its pond, so undoing the new crop that replaced it allows it again.
- An answer is refused if any step has been taken since the screen showed the weight, even one that left it the same.
- While a weight is awaiting or disputed, neither side can call the harvest off. It stays on both Open tabs.
- Each of the buyer's weeks shows the delivered weight and total of its harvests, accepted or not, apart from what's still to come. A late delivery counts in the week that was requested.
- Each screen that shows it says whether it's awaiting, disputed or accepted, and none says "You delivered" until it's accepted.
- A delivery that an earlier release saved is awaiting, and nobody is mailed about it.
