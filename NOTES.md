# Notes

## Open questions
None.

## Rules that must always hold
1. A cutter's diameter never increases.
2. A cutter is never issued to a job outside its size range, or left in use outside it by a change of range.
3. A regrind is recommended only when some active job could use the result.
4. Every cutter supplied is in stock, in use, away or scrapped, and only one of those.
5. A plan never counts on one cutter twice.
6. No workshop sees or changes another's tools, jobs or costs.
7. As days pass with nothing recorded, the date on which a job's cutters in use run out doesn't move before it comes.
8. No need is missed so that a later one can be met on time.
9. In a forecast or a plan, a job never stands idle while a cutter that it's been given is on the shelf.
10. Every cutter ordered is outstanding, delivered or cancelled, and only one of those, even when requests race or are repeated.
11. No forecast or plan counts on a new or ordered cutter before it can arrive, or on an ordered one twice.
12. Once a plan's batches are sent and its purchases ordered, the same plan that day buys nothing, whether or not a job runs out.
13. No other plan could get every job its cutters for its needs as early, and spend less.
14. No need that could be met on time is missed so that an unmet one waits less.
15. A job's smallest size is never above its largest, even when changes race.
16. A request to change a job that's refused changes none of its fields.
17. Changing a job's range rewrites no history and no costs.
18. Stopping or restarting a job never changes which cutters a plan lists for replacement.
19. Changing a job's rate, stopping it or restarting it never changes what an earlier day took off its cutters in use.
20. A cutter that no active job could use, however far it's ground, changes nothing that a plan buys.

## Other rules
Ids
- Jobs, orders, deliveries, cutters, batches and lines of history are each numbered across all workshops.

Jobs
- A job's range can be changed, even while it's stopped, and its family can't. The new range counts at once: issues, forecasts and plans treat the job as if it had been added with it. Orders and batches that are under way stand.
- A range that leaves out a cutter that the job has in use gets 409 `out_of_range`, even if the job is stopped. One whose smallest size is above its largest gets 400 before that. Cutters that are in stock, away or on order never hold a change up.

Cutters
- A size range includes both of its ends. Families are compared exactly as they're spelled, and a job's has to be in the catalog.
- Only a sharp cutter is issued, and only to an active job of its family. Stopping a job leaves its cutters in use until they're returned.
- Only a worn cutter is sent away, and only if its usual loss would leave it at or above its product's smallest diameter. It may be sent whatever the plan says. A batch goes whole or not at all.
- A grinder may record the same diameter as before. One below the product's smallest is refused, and the cutter has to be rejected.
- Recording a size puts the cutter straight back in its workshop's stock. A rejection scraps it, and costs nothing.
- A wrong entry can't be undone. Scrapping is final, and a grinder who enters too small a size has shrunk the cutter for good.
- A `reason` is kept as it's given, spaces and all. A blank one gets 400, though older history may have some.
- A cutter that breaks in use is returned, and then scrapped.
- A cutter that's away keeps the size and the day that were expected when it was sent, even if its product's terms then change.
- A delivery without an order is charged at that day's price, and a regrind at the price when its size is recorded.
- A discontinued product isn't ordered, recommended or delivered without an order. Its orders stand, and its cutters are still reground.

Orders
- An order keeps the price and the due day that it was placed with, even if its product's terms then change. It may be delivered on any day, in any number of parts.
- Outstanding cutters aren't supplied or charged until they're delivered, but they count toward the workshop's quota. A delivery without an order is made at once, and leaves orders alone.
- An order with none outstanding is closed for good. It gets `order_closed` ahead of `over_order`, and ahead of a refusal of its new `due_on`. A quantity that no delivery could have gets 400 before either.

Forecasts and plans
- Days are UTC's, and jobs run on every one of them.
- A job needs a sharp cutter on each day that its last one runs out. One that was returned sharp counts as fresh, however many parts it made.
- The cutters now in use on a job are one stock of parts. Each adds `parts_per_cutter` on the day that it was issued, and each day before today takes off the `parts_per_day` that the job had at the end of that day, down to zero and no further. A day on which the job was stopped throughout takes off nothing, so the days of a stop and a restart both count in full. Today and later days go by the present rate, and a new `parts_per_cutter` applies at once. An issue or a change that another server's clock dated after today counts as today's.
- In a database from before rates were kept by day, the days before the upgrade count as worked, at the rate that the job had at the upgrade, even if it was stopped by then.
- A cutter that's due back today, or overdue by however long, is expected tomorrow. An order that's due today counts for today, and an overdue one is expected tomorrow.
- A regrind is expected to take off the product's usual loss and no more. So a cutter whose next size falls between two jobs' ranges is held, and not ground further to reach the smaller job.
- A purchase is taken to be ordered today, and to arrive after its product's lead time. A job may buy a dearer, quicker product for its early needs and a cheaper one for the rest.
- A cutter's regrind time lengthens the default horizon only if an active job of its family takes the size that the forecast counts it at, or a smaller one down to its product's smallest. So one that's worn with too little left to grind never does.
- A job's cheapest product, for the default horizon, is the one that it would buy if it could wait for any. The products of orders don't lengthen that horizon.
- A plan keeps no spares. It counts on every cutter that's away or on order coming on time, and makes up for a rejection once that's recorded.
- A plan says nothing of a cutter that's still in use on a stopped job, and may buy another for a job that it would fit.
- Within its horizon a plan sharpens each cutter at most once, and doesn't count on those that are yet to wear. So a horizon much longer than the default overstates the purchases, and one no longer than a regrind buys new cutters in its place, if they'd come sooner.
- A plan takes three steps in order, and a forecast takes the first two with the cutters that it counts on:
  1. It meets as many needs on time as it can. Of the ways to do that, it takes one whose first unmet need comes as late as it can, then its second, and so on, over all of the workshop's jobs. Of two needs on the same day, the older job's comes first.
  2. It gives each unmet need the soonest cutter that it could have, whether owned, ordered or new and whatever it costs, without another need missing its day, waiting longer or going without. The wait is the one that the job really has, as it takes its cutters in order of arrival.
  3. It spends the least that keeps those days, over all of its cutters, on time or late. A new cutter's price is spread over its life on the job, and cutters on order cost it nothing.
- A job that can buy may run out, but still gets as many cutters as it needs.
- Where two unmet needs want the same late cutter, either may have it, even if the other choice would have been cheaper. Unless it's counted as on time for some need, it goes to a job that can't buy, or else to the one whose quickest new cutter would come later, and then cost more.
- A plan has one batch for each product, or several if there are over 1,000 to regrind. A purchase covers the whole horizon, so it may take several orders, and isn't held to the workshop's quota.
- At the same cost, cutters that are sharp or away come first, then those on order, then regrinds, and then new ones. In a workshop with nothing on order that an active job could ever use, a free regrind and a cutter that's away go by which is back sooner.
- Of two products that would both be on time for a job and tie on cost, a plan buys the one with the lower price, and then the quicker.
- A job that's shown as running out takes its cutters in the order that they can be there, for its needs in order of day. Two that come together may go in either order. Each is issued on the day of its need, or on the day that it's there if that's later, and a forecast's shelves follow the same days. `cutters_on_time` still counts the needs that they could meet on time, so it may include a cutter that's issued late for an earlier one.
- A purchase's `needed_on` is the day of the first need that it's taken for, even if it arrives later.
- `reassign` lists the cutters that their last job can no longer use. `issues` may also send a cutter to another job that fits it.
- A worn cutter with too little left to grind is listed for replacement. Any other is listed if it's too small for its last job, even a stopped one, and no job, active or stopped, takes any size that it could still be ground to. A cutter that was never issued is held.
- A cutter that only a stopped job could use is held as `no_job`, however long that job has been stopped. A stopped job gets no regrind, issue or purchase.
- A worn cutter that's passed over because it costs more to regrind than to replace is held as `not_needed`, and isn't listed for replacement.
- Costs per part are rounded to four places, with halves going up.
