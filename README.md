# Cutters Through the Regrinder

This is an HTTP service, on Postgres, for a carbide tool maker who manages the cutters in its customers' workshops. A worn cutter can be sharpened several times, but each regrind makes it smaller, until some jobs can no longer use it. The service follows each cutter through that life. Its main job is to tell a workshop which cutters to regrind, reassign or replace and what to buy, with the cost per part.

## The words it uses
- A **product** is a kind of cutter in the maker's catalog. Products of one **family**, such as end mills, can do each other's work if the size is right. A product's **lead time** is how long an order for it takes to come.
- A **job** is work that a workshop does every day, with cutters of one family and within a range of sizes. It's either active or stopped.
- A **cutter** is in stock, in use on a job, away at the grinder or scrapped. One that's in stock is either sharp or worn.
- A **need** is one sharp cutter that a job has to have on a certain day, because its last one is worn by then. A job **runs out** on the first day that a need isn't met.
- The **horizon** is how many days the service looks ahead, counting today.
- A **pool** is all of a workshop's cutters of one family and one size. Its **shelf** is those that are sharp and in stock.
- A **forecast** shows what becomes of each pool if nothing more is reground or bought. A **plan** says what to do about it.

## Getting a plan
You need Stet, curl and Postgres 14 or later. This example needs an empty database, since it takes each new id to be 1. With `DATABASE_URL` unset, these lines build the server and start it on a new one:

    stet build
    export ADMIN_TOKEN=$(openssl rand -hex 16)
    DATA=$(mktemp -d) kit/bin/with-database tmp/main &

Once it's listening, supply a workshop, wear out a cutter and ask for a plan:

    api() { curl -s "127.0.0.1:8080$1" -H "Authorization: Bearer $ADMIN_TOKEN" ${2:+--json} ${2:+"$2"}; echo; }
    api /workshops '{"name": "Acme"}'
    api /products '{"sku": "EM12", "family": "end mill", "diameter_mm": 12, "min_diameter_mm": 11,
      "loss_mm": 0.2, "price": 60, "regrind_price": 15, "regrind_days": 7}'
    api /workshops/1/jobs '{"name": "Slot", "family": "end mill", "min_diameter_mm": 11.6,
      "max_diameter_mm": 12, "parts_per_day": 25, "parts_per_cutter": 100}'
    api /workshops/1/deliveries '{"product_id": 1, "quantity": 3}'
    api /workshops/1/cutters/1/issue '{"job_id": 1}'
    api /workshops/1/cutters/1/return '{"parts": 100, "is_worn": true}'
    api /workshops/1/plan

The plan says to regrind cutter 1, at 0.15 a part, and to buy one more, at 0.60 a part or 0.30 over its life. Send the cutter away, and record the size that it comes back with:

    api /workshops/1/batches '{"cutter_ids": [1]}'
    api /workshops/1/forecast
    api /workshops/1/cutters/1/regrind '{"diameter_mm": 11.79}'

## Running it for real
The program is tmp/main. It needs `ADMIN_TOKEN`, which is a manager's token of at least 16 bytes, and `DATABASE_URL`, where it creates its tables. It listens on `HOST` and `PORT`, or else on 127.0.0.1:8080. Set `HOSTS` to the names that it's called by.

**When you upgrade from a build that has no `stint` table, stop that build first.** It doesn't record the day on which a job is stopped or its rate is changed.

## Routes
An *attendant* works at one workshop. *Grinders* and *managers* work for the maker, and a manager may use every route. `GET /healthz` needs no token. W stands for `/workshops/:workshop`.

| Route | Who | Takes |
|-|-|-|
| `GET`, `POST /accounts` | manager | `name`, `role`, and an attendant's `workshop_id` |
| `POST`, `DELETE /accounts/:id/token` | manager | Nothing. It replaces or revokes the account's bearer token. Account 1 gets 409, since its only token is `ADMIN_TOKEN` |
| `GET`, `POST /workshops` | manager | `name` |
| `GET /products` | any account | |
| `POST /products` | manager | The fields in the example. `loss_mm` is what a regrind usually takes off. `lead_days` is how long an order takes, and is 0 if it's left out |
| `PATCH /products/:id` | manager | Any of `loss_mm`, `price`, `regrind_price`, `regrind_days`, `lead_days` and `is_offered` |
| `POST W/jobs` | manager | The fields in the example. A sharp cutter makes `parts_per_cutter` before it's worn |
| `PATCH W/jobs/:id` | manager | Any of `name`, `min_diameter_mm`, `max_diameter_mm`, `parts_per_day`, `parts_per_cutter` and `is_active`. A range that leaves out a cutter in use on the job gets `out_of_range` |
| `POST W/deliveries` | manager | `product_id`, `quantity` |
| `POST W/orders` | manager | `product_id`, `quantity` |
| `POST W/orders/:id/deliveries` | manager | `quantity`, on any day. It's charged at the order's price |
| `PATCH W/orders/:id` | manager | `due_on`, from today to 365 days on |
| `POST W/orders/:id/cancel` | manager | Nothing. It cancels all that's outstanding |
| `GET W/orders`, `W/orders/:id` | attendant | `?is_open=` picks those with or without any outstanding |
| `GET W`, `W/jobs`, `W/inventory`, `W/costs` | attendant | |
| `GET W/cutters` | attendant | `?state=`, `?is_worn=`, `?job_id=` |
| `GET W/cutters/:id`, `W/cutters/:id/history` | attendant | |
| `POST W/cutters/:id/issue` | attendant | `job_id` |
| `POST W/cutters/:id/return` | attendant | `parts`, `is_worn` |
| `POST W/cutters/:id/scrap` | attendant | `reason`, which can't be blank |
| `POST W/batches` | attendant | `cutter_ids` |
| `GET W/forecast`, `W/plan` | attendant | `?days=`, which is the horizon, from 1 to 90 |
| `GET /grinding` | grinder | `?batch_id=`. It lists every workshop's cutters that are away |
| `POST W/cutters/:id/regrind` | grinder | `diameter_mm` |
| `POST W/cutters/:id/reject` | grinder | `reason`, which can't be blank |

**A list** has up to 200 `items`, and a `next` to pass as `?after=` if there are more. To get fewer at a time, give a `?limit=` from 1 to 200.

**A write** that's repeated with the same `Idempotency-Key` header is done once and gets the first reply, unless it makes a token. A different request with a key that has been used gets 409 `key_reused`. A step that the rules refuse gets 409 too, with a `code` such as `out_of_range` or `diameter_grew`.

**The ids** of jobs, orders, deliveries, cutters, batches and lines of history are each numbered across all workshops. So the gaps in a workshop's own ids show how many the others have added between them, though not whose or what they are.

**An order** has that day's `price` for one cutter, a `due_on` that's the product's lead time away, and how many are `outstanding`, `delivered` and `cancelled`. The inventory shows those that are outstanding as `on_order`. Delivering more than that gets `over_order`, and an order with none left gets `order_closed`.

**A forecast** lists its pools as `sizes`. Each counts the cutters that are `sharp`, `in_use`, `away`, `worn` and `on_order`. Those that are away or worn are counted at the size they should come back with. `usable` is the first three together, if an active job takes that size, and `shelf` gives the shelf on each day that it changes. The forecast's `jobs` say when each active job runs out.

**A plan** has `regrind_batches` to send today and `purchases`, each with its `cost_per_part`. A purchase is taken to be ordered today, and shows when it's `needed_on` and when it `arrives_on`. `from_orders` says how many of each order the plan counts on for each job. It lists the cutters to `reassign`, `replace` and `hold` and the `issues` that it expects, and its `jobs` say which would still run out. Asking for a plan changes nothing. NOTES.md says how it chooses, and the top of src/planning/plan.stet shows how the code makes one.

**The default horizon** is a week more than the longer of two waits. One is the longest regrind of any cutter that an active job could use, now or once it's ground smaller. The other is the longest lead time of any active job's cheapest product on offer.

**Values have limits,** and one that's outside them gets 400. Diameters are in millimeters, to three places and up to 1,000. Prices have two places, and go up to 100,000. A regrind takes 1 to 60 days, and a lead time is 0 to 60. A job's two rates are 1 to 1,000,000, and a return has 0 to 1,000,000,000 `parts`. A name has up to 100 characters and a reason up to 500, and neither can be blank. An order, a delivery or a batch has up to 1,000 cutters.

**There are also quotas,** and going over one gets 409 `quota`. The catalog holds 10,000 products. A workshop holds 200 active jobs, and 10,000 cutters that are unscrapped or on order.

## What to watch for
**A wrong entry can do lasting harm.**
- Nothing that's recorded of a cutter can be undone. Scrapping is final, a grinder who enters too small a size has shrunk the cutter for good, and a slip in `parts` stays in the workshop's cost per part.
- A `loss_mm` above the product's diameter is accepted. Until it's corrected, plans list that product's worn cutters for replacement as `used_up`.

**A plan can miss a shortage.**
- A cutter that was returned sharp counts as fresh, however many parts it made.
- A plan keeps no spares. It counts on every cutter that's away or on order coming on time, and only makes up for a rejection once that's recorded.
- A cutter or an order that's overdue is expected tomorrow, however late it is, and the plan doesn't say that it's overdue.

**A plan can buy more than it has to.**
- Within its horizon a plan sharpens each cutter at most once, and doesn't count on those that are yet to wear. So a long horizon overstates the purchases. A long lead time does too, since it lengthens the default horizon, and the plan may then buy dear, quick cutters for days that regrinding would have covered.
- With a horizon that's no longer than a regrind, a plan buys new cutters in place of regrinding, if they'd come sooner.
- A job that has run out buys for its idle days too, though it can't use all of those cutters within the horizon.
- A plan always counts the whole of today's work as still to be done. So one that's made late in the day, once that day's cutters have been returned worn, counts that work again.
- The cutters in use on a job are taken to work in turn, as one stock of parts. One that has been returned counts for nothing, so what it made is charged to those that were in use beside it, and the estimate errs short. Where every part needs several cutters, enter each as a job of its own.
- A cutter that's still in use on a stopped job isn't offered to another job, which may buy one instead.

**A plan can waste a cutter.**
- A product can be chosen for regrinds that no later plan recommends. It's judged as if the job would regrind it to the end, but once it's worn, a plan holds it if another product is cheaper than its regrind.
- A regrind is expected to take off the product's usual loss and no more. So a cutter whose next size falls between two jobs' ranges is held, and isn't ground further to reach the smaller job. If it's reground into that gap anyway, it can't be issued, and it can't be sent again while it's sharp.

## How sure it is
### Proved
**A cutter's steps**
- No step makes a cutter larger, and only a grinder's measurement changes its size. A scrapped cutter takes no more steps.
- Only a regrind makes a worn cutter sharp again, as long as nothing but these steps has changed it.
- Each step succeeds exactly when this table says, and leaves the cutter where it says.

| Step | The cutter has to be | It's then |
|-|-|-|
| Issue | sharp and in stock, for an active job of its family that takes its size | in use on that job |
| Return | in use | in stock, worn or sharp as recorded |
| Send | worn and in stock, with enough left for its usual loss | away, and expected back smaller by that loss |
| Regrind | away, and measured between its product's smallest size and its last one | sharp and in stock |
| Reject | away | scrapped |
| Scrap | in stock | scrapped |

**A plan**
- Each regrind is of a worn cutter in stock, and names an active job that could use the size it's expected to have. No batch has more cutters than can be sent at once.
- Each issue and reassignment names an active job that takes the cutter at the size it will have. No issue is dated before its cutter is expected back, and a worn cutter in stock is only issued if the plan also regrinds it.
- Each purchase is of a product that's on offer and fits the active job that it's for, and is shown as arriving after that product's lead time.
- Each line of `from_orders` names one of the workshop's orders, and an active job that takes its product. No more are taken from an order than it has outstanding.
- It never counts on one cutter twice. A cutter is listed once at most across `issues`, `replace` and `hold`. One that's issued may also be reground once and reassigned once, but only for the job that it's issued to.
- No job gets more cutters than it needs. If a product on offer fits the job, it gets all that it needs, though some may come late. If that product has no lead time, the job isn't shown as running out.
- It lists a cutter for replacement exactly when it's in stock and one of these is true. So no job, active or stopped, could have used it, as long as a regrind takes off at least its usual loss.
  - It's worn, with too little left to grind.
  - It's too small for its last job, or will be once it's reground, and can't be ground to fit any job, active or stopped.

**A forecast**
- Each cutter is counted once, in the one pool of its family and expected size, unless it's scrapped or worn with too little left to grind. Each that's outstanding on an order is counted once too, as `on_order`.
- A pool's `usable` is its sharp, in use and away cutters together, or 0 if no active job takes that size.
- No shelf falls below zero, or holds more than its pool has sharp, away and on order.

**A plan or a forecast**
- A job's needs follow NOTES.md's estimate of what its cutters in use have left. The estimate itself can be too high or too low, as when a job makes fewer parts than its rate says.
- In that estimate, each earlier day takes off the rate that the job had at its end, or nothing if the job was stopped throughout. A change to the job leaves those days as they were, provided that its old rate and state are saved with the date. That they're saved is only tested.
- Both start from a schedule, which isn't in the reply, of the day on which each job gets each cutter. Every day in it is given a cutter that fits the job and is expected by then.
- For any schedule, `cutters_on_time` is worked out exactly. It's how many of a job's needs are met on time if its cutters come on their scheduled days.

The rest of the timing is only tested: that the scheduled days are as early as they could be, and that the `jobs` and the dates in a reply come from that same schedule. So it isn't proved that `runs_out_on` or `needed_on` is the right day, or that an issue isn't dated too late.

**Workshops**
- An attendant is only let into a workshop once their own account has been found in it.

These proofs cover the code that decides, and stop at the database. They take it on trust that the right rows were loaded and handed to that code, with no id twice, and that the answer is what's saved and sent. Nor do they rule out a panic, which would be a 500. For example, that no count goes negative as cutters are shared out is checked on every call, and isn't proved.

### Checked
**By the compiler:** a statement takes a workshop's rows from src/access.stet, for a caller who was let in, and the library adds the workshop's condition. Of the library's ways around that for a caller who isn't a manager, the only ones allowed are those that let the maker's people into a workshop and that make the grinders' list.

**By the database** at every commit, whoever writes: no diameter increases, a job's smallest size isn't above its largest, a cutter in use is within its job's range, a scrapped one stays scrapped, and each delivery has exactly its number of cutters, each in one of the four states. An order's outstanding, delivered and cancelled cutters add up to its quantity, those that it calls delivered are as many as its deliveries brought, and a closed order stays closed. No delivery, cutter or line of history names another workshop's order, job, delivery, batch or cutter.

### Only tested
Many of these tests compare the service with a plain model, or with trying every way, on generated workshops. Those mix families, prices, losses, regrind times, lead times, orders, horizons and discontinued products. Some are crowded, so that jobs compete for late cutters, and in others cutters pass down from job to job. The proofs alone would allow a plan that never regrinds, or that gives nothing to a job that can't buy.

**Jobs keep running as long as they can.**
- A forecast and a plan meet as many needs on time as they could, and their shortages come as late as they can.
- A job that has to wait gets the soonest cutter that's left, and couldn't have one sooner unless some other need waited longer. It never stands idle with one of its own on the shelf.
- No need is counted as met before its new or ordered cutter can arrive.

**A plan doesn't spend more than its rules call for.**
- No other plan gets every job its cutters as early, and spends less. The costs and the choice of what to buy agree with the model. How ties are settled is tested on examples.
- Once a plan's batches are sent and its purchases ordered, it buys nothing more, whether or not a job runs out.
- Taking away the cutters and orders that no active job could use changes no purchase.

**The dates and the advice are right.**
- The default horizon, the days of needs, issues and purchases, the day on which a job runs out and each shelf's levels all agree with the model.
- So do the cutters that are reassigned or held, and the reasons that are given.
- The date on which a job's cutters in use run out doesn't move as days pass.

**Changing a job is safe.**
- A change that's refused changes nothing, and a new range leaves history and costs alone.
- Stopping or restarting a job leaves a plan's `replace` as it was.
- After any run of changes of rate, stops, restarts, issues and returns, a job runs out when a diary of its days says. The days before an upgrade count as worked.

**What's recorded is kept.**
- Requests are loaded, saved and answered correctly, even when they race or are repeated.
- Two workshops are run through generated days of work, with terms, rates and ranges that change while cutters are in use, away or on order. Each one's inventory, orders, costs, default horizon, forecast and plan agree with its own books.

**People see only what they should.**
- A token stops working once it's replaced or revoked, and each role is kept to its own routes.
- An attendant is sent the same bytes whether or not another workshop has done anything, apart from the ids of new rows. How long a reply takes isn't compared.

**It's quick enough for the largest workshop.**
- Workshops at their quotas get their plans in about a second at most, with or without lead times and orders, and even when every job has run out. A plan can take several seconds just after that many rows are loaded by SQL, until Postgres has analyzed them.
- No request waits on the database once for each cutter. A batch of 1,000 is sent within 5 seconds, while other cutters are being issued and each reply from the database is 2 ms late.
