# Reviews

## 2027-01-09, at 9ba7a43
Two bugs were found. Nothing that I tried showed a feed cost or another farm's data, changed a confirmed price or gave a wrong total.

**Tried.** I read the server and the page. In scenes, I tried two tabs across a new crop and an undo, lost, late and repeated requests, double presses, Back and reload, screens left open for days, odd numbers and names, two buyers editing the prices, invitations, search and a phone's screen. On the built server, I tried another farm, a buyer and a visitor, ten new crops and ten undos at once, a kill and restart, a second server on the same data, a linked folder, files cut short, extreme dates and zones, and a flood of requests. I didn't try a real mail relay, or a browser in another language.

The cases start on Mar 1, 2027, with the price list and pond North of `cast()` in src/deals.tests. North was sampled at 15.5 g on Feb 22 and 17.0 g on Mar 1.

### Bugs
**1. A sample that's added or removed for one crop changes another, if the pond's crop has changed meanwhile.**
- *Input.* Ann starts a new crop. On Mar 8 she types 1.0 g for it. On another device she undoes the new crop. Back on the first, she presses "Add sample".
- *Right answer.* It's refused, or she's told that the crop has changed, as she is by the Edit form in the same situation. The sample was the new crop's, and after an undo those go and the earlier crop is "as if no new crop had been started". North is worth $9,065 today, and should wait until next week.
- *What it did.* It saved 1.0 g as the earlier crop's latest sample, and said "Harvest this week. The pond is worth $392 today." The only hint is the caution that the samples show no growth. It's the same whether or not the first screen has refreshed.
- *It can also lose a sample.* Ann starts a new crop, retypes 17.0 g for Mar 1 in it, and opens "Remove the sample of Mar 1?". She undoes the crop elsewhere, and then presses "Remove". The earlier crop's 17.0 g is deleted, and North has no forecast.
- *And the other way.* 18.5 g that was typed for the old crop is saved in a new one that was started elsewhere.

**2. Searching the harvests for what a row shows finds nothing.**
- *Input.* Nine harvests are called off, and one is accepted at 1,650 kg for $10,560.00. On the Closed tab, the buyer searches for "Called off", "1,650", "10,560" or "$10,560.00".
- *Right answer.* Nine rows for the first, and one for each of the others, since that's just how the list writes them. NOTES.md gives only one limit on the search, which is the months' language.
- *What it did.* "No results" each time, so a buyer who is checking a payment is told that there's no such harvest. "canceled", which no screen shows, finds the nine, and "10560" finds the one. "$6.40", "1700 kg" and, on the Open tab, "Awaiting the farm" also find nothing. "waiting" finds harvests that are "Awaiting the farm".

### For the owner to decide
Each of these follows NOTES.md or README.md, or isn't ruled out there. I saw each happen, and each could hurt someone.
1. **One farm can fill the server.** Anyone may join, and requests have no limit and are never erased. In three minutes, one account made and withdrew 847,000 with the longest note. That took 2.7 GB of memory and 4.8 GB of disk, and none was refused. The buyer's Closed tab then took about a second.
2. **A farm can close a delivered harvest by itself.** After 1,650 kg was recorded, Ann said that nothing was delivered and called the harvest off. It then had no total, the buyer could do nothing more with it, and she could request the crop again. Only its history has the weight.
3. **A farm never agrees to the prices.** A buyer confirmed this week at $0.01 and recorded 1,650 kg at once, for $16.50. Ann could dispute that, but could only get out of the prices by saying that nothing was delivered.
4. **Removing a pond gives up "Nothing was delivered" for good, with no warning.** With a weight awaiting, the question says only "Its samples and estimates go with it." The undo's question does warn of this.
5. **A second new crop discards the crop that an undo would have brought back,** and its form doesn't say so. After a lost reply and two minutes offline, pressing "Start" twice more did that, though the first of those presses said that the earlier try was saved.
6. **The same shrimp can be sold twice.** Ann started a new crop, gave it samples, sold it and accepted its weight, undid it, and sold the earlier crop too. The buyer's week showed 3,300 kg delivered from the one pond. This is NOTES.md's second open question.
7. **An undo is offered, and asks its question, when it will be refused** because the new crop has a waiting request. The ticket has no such refusal. This is NOTES.md's first open question.
8. **A confirmed harvest that's a day late is valued at list prices.** With $6.40 confirmed for the week of Mar 1 and Medium since cut to $4.10, on Mar 8 the pond shows $7,433 and suggests calling the harvest off if the shrimp are still there. That gives up the $6.40, at which a buyer could still record it. The buyer's weeks no longer show that harvest at all.

## 2027-01-09, again, at 0c8fd4b
One small bug was found. The code hasn't changed since the review above, so its two bugs stand. Nothing that I tried lost a saved sample or harvest, showed a feed cost or another farm's data, or gave a wrong total.

**Tried.** I read the server and the page, and then went where that review didn't.
- *Browsers.* Four other languages with their own ways to type numbers, time zones a day apart, long names and large sums on a phone, and Back after signing out. An ambiguous number such as "1.650" was always refused.
- *Mail,* through a small SMTP server of my own. Addresses that bounce, defer or hang among good ones, a kill while the relay was down, accented addresses and five forms of SITE_URL. All good mail arrived, once, except that an invitation was still unsent after five minutes behind twelve that hung.
- *Accounts.* Two admins demoting each other at once, a demotion or the end of a session under an open screen, joining when invited, and a changed ADMIN_EMAIL.
- *Forms.* Changing an entry and changing it back, removing price rows, correcting a statement, midnight with a form open, a full disk and a power cut.
- *Size.* 200 ponds with a year of daily samples each, and 3,000 accounts. Each screen opened within a second.
- *Upgrades.* From the release at 3241e54 with a form open, and back again. That release refuses the data once a new crop has been started. Until then it opens it, with nothing lost, so README.md's "refuses any pond that this one has saved" says too much.
- *Not tried.* A relay with TLS or a login, and the Dockerfile and out/backup, since `stet deploy docker` needs a tool that wasn't installed.

The cases start as they do above.

### Bugs
**1. A count that hasn't changed is dated today, so its lost shrimp come back.**
- *Input.* On Mar 29, Ann samples North at 23.0 g and presses "Edit". She types 90000 in "Shrimp alive", tabs out, thinks again and puts back 100000. She presses "Save", without having touched the date.
- *Right answer.* Nothing changes, since NOTES.md dates the count today only for "changing the number alive". It's still 100,000 on Mar 1, so 92,238 are alive, which is 2,121 kg and $13,787.
- *What it did.* It saved "100,000 on Mar 29", and said that the pond is worth $14,950. Her request then told the buyer 2,300 kg. The only sign before saving is that the date field has moved, and the old date isn't kept anywhere.
- *It can also happen with no sign.* Typing "100,000" over 100000 and pressing Enter does the same, though typing "100000" keeps Mar 1. Both ways also happen in Chromium, on the built server.

### For the owner to decide
These are in addition to the eight above. Each follows NOTES.md or README.md, or isn't ruled out there. I saw each happen.
1. **A farm has no way to say that it delivered.** If no weight is recorded, a buyer can call the harvest off as soon as its week ends. It then has no total, the farm has no answer to give, and no buyer can weigh it, even if it was called off by mistake. Before that, a farm that restocks the emptied pond is told "Withdraw it or call it off first", which would give up its confirmed prices.
2. **A buyer can stop a farm from disputing.** A buyer disabled Ann and corrected her 165 kg to 16 kg. She was mailed to check it, but couldn't sign in. It stays awaiting, and the buyer's week counts 16 kg as delivered.
3. **A disabled admin's invitations still work.** An admin invited a second address as an admin, and was then disabled. That link still set a password and gave a full admin. Whoever removes an admin has to look for invitations under People too.
4. **A pond's card gives advice without its cautions.** With 71 g typed for 17 g, the card says "Wait until Mar 22 for $74,106 more". With 1.7 g it says "Harvest this week", at $680. Only the pond's own screen warns of either.
5. **A stranger's requests look like a real farm's.** A new account named itself "ann" and requested a pond "North", and the buyer's list had two identical rows. Only the address on the request's own screen tells them apart. A stranger's pond also put "1,850,000 kg waiting" in the buyer's week.
6. **A numbered pond can't always be picked out by searching.** With a request each from "Pond 1" to "Pond 12", "Pond 5" finds one, but "Pond 2", "Pond 3" and "Pond 7" each find all twelve. This belongs with bug 2 above.
7. **A confirmed price doesn't bind the farm.** Ann called off her confirmed harvest the day before its week, and requested the same week again. So a farm can do that whenever the list rises, though a buyer has no such way out.
8. **An early harvest can't be weighed when it lands.** For a harvest that's confirmed for the week of Mar 15, a weight on Mar 13 is refused until the Monday.
