# Reviews

## 2027-01-08, second review, at b439cbb
**One bug found.** Unless it says otherwise, the product below is 12 mm, can be ground to 11, loses 0.2, costs 60 and has no lead time, and a regrind costs 15 and takes 2 days.

### Bug: a large batch can't be sent from a busy workshop, if the database is across a network
- **Input.** Connect the server to Postgres through a relay that delays each reply by 2 ms. Deliver 1,200 cutters to a workshop with one job, and issue 1,000 of them and return them worn. While one of the other 200 is issued every 5 s, send the 1,000 with `POST W/batches`.
- **The right answer** is 201 within seconds. README.md allows a batch of 1,000, a plan may recommend one, and nobody else touches these cutters. Over the same connection, a delivery of 1,000 takes 0.05 s.
- **What it did.** It took 30 s and answered 503. So did all four retries, so nothing had been sent after two and a half minutes. Once the issues stopped, it got 201 in 7 s. No data was lost.

It also fails in a database of 200 workshops and 400,000 cutters. With no delay it didn't fail, even at 30 issues a second.

| Delay | Batch | An issue every | Reply |
|-|-|-|-|
| 2 ms | 1,000 | 5 s | 503 after 30 s |
| 1 ms | 1,000 | 2 s | 503 after 30 s |
| 2 ms | 300 | 2 s | 503 after 21 s |
| 2 ms | 100 | 0.3 s | 201 after 2 s |
| 2 ms | 1,000 | 1 s, in another workshop | 201 after 13 s |

### What else was tried
This looked where the first review hadn't, through the built server on Postgres. Days were passed by moving stored dates back.
- **Upgrades** from 507a396, 136234a and f5440a2, with the old build still running. Stock, history, costs, tokens and idempotency keys all carried over.
- **Two copies of the server,** in different time zones, with 16 workshops sending 20,000 requests between them. None failed, and the costs added up.
- **Database connections cut at random** during 1,000 writes, which were retried with their keys. The books showed each done once. One failed try got 500, and the other 713 got 503.
- **Half a year of following the default plan,** daily or weekly, in 21 workshops with one job each and lead times of up to 60 days. Each began with enough for its lead time, and no job stood idle.
- **120 workshops with 15 to 60 jobs,** against a separate matcher. Needs met on time and run-out days agreed. No plan bought more once its batches, orders, issues and scrapping were done.
- **A long history,** loaded by SQL: 400,000 cutters and 2.4 million lines, half in one workshop. Its lists, costs, plan and forecast took under 0.1 s.
- **Three installations in one database,** each in its own schema. While one was stuck on a batch as above, the others refused a plain issue or return with 503 after 600 to 1,200 quick requests. That wasn't seen between the workshops of one installation.

### For the owner to decide
Each of these follows README.md or NOTES.md, and was seen. They're numbered on from the first review's nine, which still stand.

10. **One unrelated cutter can multiply the default plan's purchases.** A new job wears out a cutter a day, and the plan buys 7. With one sharp cutter on the shelf that no job can use, and whose regrind takes 60 days, it buys 67. Following it weekly for half a year took 95 cutters, against 36, and 0.44 a part, against 0.24. Should a cutter that no job uses set the horizon?
11. **A long lead time makes the default plan buy dear cutters that regrinding would save.** That job has 10 sharp cutters, and its product takes 30 days to come. The plan buys 20 of a quicker product at 600 each, for days 10 to 29. Regrinding the 10 as they wear would cover those days for 300, in place of 12,000.
12. **A slip in `loss_mm` condemns good cutters.** A loss of 20 mm is accepted for the 12 mm product, and the plan then lists its worn 12 mm cutters for replacement as `used_up`. Should a loss above the diameter be refused?
13. **A job that has run out buys for the days that it stands idle.** With no stock and a 60-day lead time, a job that wears out one a day is told to buy 67, for 4,020. It can use 7 of them within the horizon.
14. **A plan that's made late in the day counts that day's work again.** A job wears out 5 a day and has 10, with a 5-day lead time and a 7-day regrind. A 2-day plan buys nothing. Once today's 5 are returned worn, it buys 5 and shows the job running out tomorrow, though tomorrow's 5 are on the shelf.
15. **A slip in `parts` spoils the costs for good.** A return of 100100 for 100 is accepted, and takes the workshop's cost per part from 0.60 to 0.0006.
16. **A regrind's price can rise after it's sent.** A cutter that was sent at 15 was charged 90, the price when its size was recorded. An order keeps its price. Should a batch?

## 2027-01-08, at 41e0fb7
**No bug found.**

### What was tried
All of it went through the running server, on Postgres. Days were passed by moving stored dates back, and the largest workshops were loaded by SQL.
- **Plans and forecasts** of about 2,800 generated workshops, at three horizons each, against a separate model. They had up to 6 jobs with changed ranges, and late orders and regrinds, free and discontinued products, and many ties. Needs, needs met on time, run-out days, issue days, waits and the least cost all agreed. No plan bought more once it had been followed.
- **Input:** the ends of ranges, dates, ids and paging, odd numbers and text, and the largest rates and prices.
- **Callers:** 27 requests, each as a stranger, another workshop's attendant and every role. A revoked token. Repeated and reused idempotency keys.
- **Races:** 200 rounds of three changes to a job and an issue at once, orders and deliveries at the quota, and batches of 1,000 in a busy workshop. The server was killed around a batch and a delivery six times, and the retries were each done once.
- **Size:** 200 workshops with 200 jobs and 10,000 orders, with chained, nested and random ranges, took 0.7 s at most. One with 10,000 products, cutters and past jobs took 1.1 s, or 6.5 s before Postgres had analyzed the new rows.

### For the owner to decide
Each of these follows README.md or NOTES.md, was seen, and could hurt a workshop. The worst come first. Unless it says otherwise, the product is 12 mm, can be ground to 11, loses 0.2 and costs 60, and the job makes 10 parts a day and 100 with a cutter.

A shortage that isn't shown:
1. **A new rate is applied to past days too.** A cutter has made 20 parts a day for 4 days, and the job is slowed to 5 a day. Its last 20 parts run out on day 4. The forecast says day 16, and the default plan buys nothing. Should past days keep the rate that they had?
2. **A cutter that's returned sharp counts as fresh.** One that's returned with `parts` 95 is counted on for another 100, so the plan buys nothing for a job that stops today. Should its recorded parts count?
3. **Whatever is overdue is expected tomorrow, however late it is.** With a 14-day lead time, a job's need on day 10 is shown as met by a cutter or an order that's over 180 days overdue. Nothing is bought, and the plan doesn't say that it's overdue. Should it say so, or stop counting on it?

A cutter that's lost or wasted:

4. **Pausing a job can condemn the cutters that are on their way down to it.** A takes 11.9 to 12 mm, and B 11 to 11.6. A 12 mm cutter that wore out on A is held while B is active, but listed for replacement as soon as B is stopped. Scrapping is final.
5. **A cutter between two ranges is stranded.** With both of those jobs active, that cutter is held as `no_job`, while B gets no cutter at all. If it's reground to 11.8 mm anyway, it can't be issued, and can't be sent again, since it's sharp (409 `not_worn`).
6. **A grinder's slip can't be corrected.** Once 11.08 has been entered for 11.8, the cutter is 11.08 mm for good.

Money that needn't be spent:

7. **A purchase can be chosen for regrinds that no plan will then recommend.** A job needs a cutter today, and the usual product takes 5 days. The plan buys one for 200 that can be reground five times at 50, rather than one for 80 that can't be reground. Once it's worn, the next plan holds it as `not_needed`, since the usual product is cheaper than its regrind. So 200 was spent where 80 would have done.
8. **Cutters in use can be taken as spent when they aren't.** A job that's stopped on the day of an issue, and restarted 10 days later, is told to buy one today. So is a job that was issued two cutters 10 days ago and has just returned the first, though the second is unused. A cutter that's still in use on a stopped job isn't offered to another, which buys one.
9. **A long horizon overstates purchases, and the reply doesn't say so.** A job that wears out a cutter a day, and has three worn ones, is told by a 90-day plan to buy 87. Each could be used six times.

NOTES.md's open question stands: a range that leaves out a cutter in use gets 409, even on a stopped job.
