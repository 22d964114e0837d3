# Notes

## Open questions
None.

## Rules that must always hold
1. A cutter's diameter never increases.
2. A cutter is never issued to a job outside its size range, or left in use outside it by a change of range.
3. A job's smallest size is never above its largest, even when changes race.
4. Every cutter supplied is in stock, in use, away or scrapped, and only one of those.
5. Every cutter ordered is outstanding, delivered or cancelled, and only one of those, even when requests race or are repeated.
6. No workshop sees or changes another's tools, jobs or costs.
7. A request to change a job that's refused changes none of its fields.
8. Changing a job never rewrites the past. A new range changes no history and no costs, and a new rate, a stop or a restart doesn't change what an earlier day took off its cutters in use.
9. As days pass with nothing recorded, the date on which a job's cutters in use run out doesn't move before it comes.
10. A regrind is recommended only when some active job could use the result.
11. No forecast or plan counts on one cutter twice, whether it's owned or ordered, or on a new or ordered one before it can arrive.
12. No need that could be met on time is missed so that a later one can be, or so that an unmet one waits less.
13. In a forecast or a plan, a job never stands idle while a cutter that it's been given is on the shelf.
14. No other plan could get every job its cutters for its needs as early, and spend less.
15. Once a plan's batches are sent and its purchases ordered, the same plan that day buys nothing, whether or not a job runs out.
16. Stopping or restarting a job never changes which cutters a plan lists for replacement.
17. A cutter that no active job could use, however far it's ground, changes nothing that a plan buys.

## Other rules
Jobs
- A size range includes both of its ends. Families are compared exactly as they're spelled, and a job's has to be in the catalog.
- A job's range can be changed even while it's stopped, and its family can't. Issues, forecasts and plans at once treat the job as if it had been added with the new range.
- Only a cutter in use holds up a change of range, and it does so even if the job is stopped. A range whose smallest size is above its largest gets 400 before that.
- Stopping a job leaves its cutters in use until they're returned.

Cutters
- A worn cutter may be sent away whatever the plan says. A batch goes whole or not at all.
- A grinder may record the same diameter as before. A cutter that's ground below its product's smallest has to be rejected, which costs nothing.
- A `reason` is kept as it's given, spaces and all. Older history may have blank ones.
- A cutter that breaks in use is returned, and then scrapped.
- A cutter that's away keeps the size and the day that were expected when it was sent, even if its product's terms then change. Its regrind is charged at the price when its size is recorded.

Orders and deliveries
- An order keeps the price and the due day that it was placed with, even if its product's terms then change. It may be delivered in any number of parts, and its cutters aren't supplied or charged until then.
- A delivery without an order is made at once, at that day's price, and counts toward no order.
- An order gets `order_closed` ahead of `over_order`, and ahead of a refusal of its new `due_on`. A quantity that no delivery could have gets 400 before either.
- A discontinued product isn't ordered, recommended or delivered without an order. Its orders stand, and its cutters are still reground.

Needs and days
- Days are UTC's, and jobs run on every one of them.
- Each cutter in use adds `parts_per_cutter` to its job's stock of parts on the day that it was issued. Each day before today takes off the `parts_per_day` that the job had at the end of that day, down to zero and no further. The days of a stop and a restart both count in full, and those between count for nothing.
- Today and later days go by the present rate, and a new `parts_per_cutter` applies at once. An issue or a change that another server's clock dated after today counts as today's.
- In a database from before rates were kept by day, the days before the upgrade count as worked, at the rate that the job had at the upgrade, even if it was stopped by then.
- A cutter that's due back today is expected tomorrow, but an order that's due today counts for today.
- For the default horizon, a cutter starts from the size that a forecast counts it at, so one that's worn with too little left to grind never lengthens it. A job's cheapest product is the one that it would buy if it could wait for any, whatever is on order.

How a plan chooses
- A plan takes three steps in order, and a forecast takes the first two with the cutters that it counts on:
  1. It meets as many needs on time as it can. Of the ways to do that, it takes one whose first unmet need comes as late as it can, then its second, and so on, over all of the workshop's jobs. Of two needs on the same day, the older job's comes first.
  2. It gives each unmet need the soonest cutter that it could have, whether owned, ordered or new and whatever it costs, without another need missing its day, waiting longer or going without. The wait is the one that the job really has, as it takes its cutters in order of arrival.
  3. It spends the least that keeps those days, over all of its cutters, on time or late. A new cutter's price is spread over its life on the job, and cutters on order cost it nothing. So a job may buy a dearer, quicker product for its early needs and a cheaper one for the rest.
- Where two unmet needs want the same late cutter, either may have it, even if the other choice would have been cheaper. Unless it's counted as on time for some need, it goes to a job that can't buy, or else to the one whose quickest new cutter would come later, and then cost more.
- At the same cost, cutters that are sharp or away come first, then those on order, then regrinds, and then new ones. In a workshop with nothing on order that an active job could ever use, a free regrind and a cutter that's away go by which is back sooner.
- Of two products that would both be on time for a job and tie on cost, a plan buys the one with the lower price, and then the quicker.

What a plan shows
- A plan has one batch for each product, or several if there are over 1,000 to regrind. A purchase covers the whole horizon, so it may take several orders, and isn't held to the workshop's quota.
- A job that's shown as running out takes its cutters in the order that they can be there, for its needs in order of day. Two that come together may go in either order. Each is issued on the day of its need, or on the day that it's there if that's later, and a forecast's shelves follow the same days. `cutters_on_time` still counts the needs that they could meet on time, so it may include a cutter that's issued late for an earlier one.
- A purchase's `needed_on` is the day of the first need that it's taken for, even if it arrives later.
- `reassign` lists the cutters that their last job can no longer use. `issues` may also send a cutter to another job that fits it.
- A cutter in stock that no active job takes, and that isn't listed for replacement, is held as `no_job`. That includes one that was never issued, and one that only a stopped job could use, however long that job has been stopped.
- A worn cutter that a job could use, but that the plan does without, is held as `not_needed`, even if it costs more to regrind than to replace.
- Costs per part are rounded to four places, with halves going up.
