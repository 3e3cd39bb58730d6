# Notes

## Open questions
The brief is silent on these. Each has the answer that the app gives today.

- **Is a farmer bound by a price that the buyer confirms?** No. The buyer may confirm any price, so the farmer can call the harvest off until it's delivered. The buyer is bound, and can only call it off once its week has passed.
- **Does a confirmed price hold if the shrimp land in another grade?** Yes. It's one price per kilogram for the whole harvest.
- **Which currency?** US dollars.
- **Can several people share a farm?** No. One account is one farm, and anyone may join as a farm.

## Rules that must always hold
Who may see and do what:
- A **farmer** sees and changes only their own ponds and samples, and sees only their own requests. They read the price list, request a harvest week, withdraw a request and call off a confirmed harvest.
- A **buyer** posts the price list, sees every request, confirms a price or declines, and records the weight that was delivered. They invite and disable farmers. They have no ponds, and see of a farm's pond only what its request says.
- An **admin** is a buyer who also gives out roles.
- A visitor sees nothing but the sign-in form.

The rules:
1. A projected size belongs to exactly one grade.
2. Larger shrimp never fetch less per kilogram.
3. No forecast is made from fewer than two samples, and no harvest is requested without a forecast.
4. Farmers see only their own ponds, and nobody else can change them.
5. The buyer never sees feed costs, or any figure that's worked out from them.
6. A confirmed price never changes, whatever happens to the price list.
7. Only a buyer posts prices, and a list that has been posted is never rewritten.
8. Only a buyer confirms a price, and never on a request of their own.
9. What a farmer asked for is never changed or erased.
10. A crop is never sold twice.
