# Reviews

## 2027-01-08, at 41e0fb7
**No bug found.**

### What was tried
All of it went through the running server, on Postgres. Days were passed by moving stored dates back, and the largest workshops were loaded by SQL.
- **Plans and forecasts** of about 2,800 generated workshops, at three horizons each, against a separate model. They had up to 6 jobs with changed ranges, and late orders and regrinds, free and discontinued products, and many ties. Needs, needs met on time, run-out days, issue days, waits and the least cost all agreed. No plan bought more once it had been followed.
- **Input:** the ends of ranges, dates, ids and paging, odd numbers and text, and the largest rates and prices.
- **Callers:** 27 requests, each as a stranger, another workshop's attendant and every role. A revoked token. Repeated and reused idempotency keys.
- **Races:** 200 rounds of three changes to a job and an issue at once, orders and deliveries at the quota, and batches of 1,000 in a busy workshop. The server was killed around a batch and a delivery six times, and the retries were each done once.
- **Size:** 200 workshops with 200 jobs and 10,000 orders, with chained, nested and random ranges, took 0.7 s at most. One with 10,000 products, cutters and past jobs took 1.1 s, or 6.5 s before Postgres had analyzed the new rows.

### For the owner to decide
Each of these follows README.md or NOTES.md, was seen, and could hurt a workshop. The worst come first. Unless it says otherwise, the product is 12 mm, can be ground to 11, loses 0.2 and costs 60, and the job makes 10 parts a day and 100 with a cutter.

A shortage that isn't shown:
1. **A new rate is applied to past days too.** A cutter has made 20 parts a day for 4 days, and the job is slowed to 5 a day. Its last 20 parts run out on day 4. The forecast says day 16, and the default plan buys nothing. Should past days keep the rate that they had?
2. **A cutter that's returned sharp counts as fresh.** One that's returned with `parts` 95 is counted on for another 100, so the plan buys nothing for a job that stops today. Should its recorded parts count?
3. **Whatever is overdue is expected tomorrow, however late it is.** With a 14-day lead time, a job's need on day 10 is shown as met by a cutter or an order that's over 180 days overdue. Nothing is bought, and the plan doesn't say that it's overdue. Should it say so, or stop counting on it?

A cutter that's lost or wasted:

4. **Pausing a job can condemn the cutters that are on their way down to it.** A takes 11.9 to 12 mm, and B 11 to 11.6. A 12 mm cutter that wore out on A is held while B is active, but listed for replacement as soon as B is stopped. Scrapping is final.
5. **A cutter between two ranges is stranded.** With both of those jobs active, that cutter is held as `no_job`, while B gets no cutter at all. If it's reground to 11.8 mm anyway, it can't be issued, and can't be sent again, since it's sharp (409 `not_worn`).
6. **A grinder's slip can't be corrected.** Once 11.08 has been entered for 11.8, the cutter is 11.08 mm for good.

Money that needn't be spent:

7. **A purchase can be chosen for regrinds that no plan will then recommend.** A job needs a cutter today, and the usual product takes 5 days. The plan buys one for 200 that can be reground five times at 50, rather than one for 80 that can't be reground. Once it's worn, the next plan holds it as `not_needed`, since the usual product is cheaper than its regrind. So 200 was spent where 80 would have done.
8. **Cutters in use can be taken as spent when they aren't.** A job that's stopped on the day of an issue, and restarted 10 days later, is told to buy one today. So is a job that was issued two cutters 10 days ago and has just returned the first, though the second is unused. A cutter that's still in use on a stopped job isn't offered to another, which buys one.
9. **A long horizon overstates purchases, and the reply doesn't say so.** A job that wears out a cutter a day, and has three worn ones, is told by a 90-day plan to buy 87. Each could be used six times.

NOTES.md's open question stands: a range that leaves out a cutter in use gets 409, even on a stopped job.
