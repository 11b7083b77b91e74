# Changing a hotel stay

This library tells a hotel what it costs when a guest shortens, extends, moves or splits a stay. You give
it today's rates, the reservation and the dates that the guest now wants. It returns a quote, which says
which nights keep their booked rate, whether a free night is lost, how much the total changes, where the
deposit goes, and what each night now costs to cancel. A guest can't escape a cancellation fee by moving
the dates first. A small command, `stay`, drives the library from JSON files.

## Try it
Run these in this folder. They build the command, book four nights in March, and move them to June after
the first cancellation deadline. A save never replaces a file, so delete the two saved files before you
run them again.

    stet build -o tmp/stay
    tmp/stay book 2027-03-10/2027-03-14 --rates examples/rates.json --deposit 200 \
      --at 2027-03-01T09:00 --save tmp/booked.json
    tmp/stay change 2027-06-01/2027-06-03 --booking tmp/booked.json --rates examples/rates.json \
      --at 2027-03-04T10:00 --save tmp/moved.json

The move is free, but the 150.00 that canceling would have cost goes with it. Its quote begins like this:

    Night       Outcome  Rate      Was     Now  Cost to cancel
    2027-03-10  dropped  Saver  100.00       -  -
    2027-03-11  dropped  Saver  100.00       -  -
    2027-03-12  dropped  Saver  100.00       -  -
    2027-03-13  dropped  Saver    0.00       -  -
    2027-06-01  added    Flex        -  150.00  75.00 now, 150.00 from 2027-05-31T18:00
    2027-06-02  added    Flex        -  150.00  75.00 now, 150.00 from 2027-05-31T18:00

So canceling the next day forfeits 150.00 of the deposit, and refunds the other 50.00:

    tmp/stay cancel --booking tmp/moved.json --at 2027-03-05T10:00

## What's proved, and what's tested
Stet proves these for every request, as long as the caller passes the true time and the latest reservation:

- A retained night keeps its booked rate, unless its stay has become too short for that rate.
- Moving dates and then canceling, or not showing up, never costs less than canceling at the moment of
  the move.
- Every cent of the deposit is applied, forfeited or refunded.
- No stay is too short for its rates or its free nights.
- A quote's figures add up, and its terms state each night's cancellation fee at every later time.
- A request is refused only for a reason that's true.

These are only tested:

- A change charges the right part of a fee at once, and the right nights carry the rest. That includes the
  rule that a late move is free if the new nights are worth as much as the old.
- The first listed of two equal rates is taken, and of the nights that could be free, the right one is.
- Dates and JSON are read and written correctly, and the command, its printed table and the summary of
  offers are right.
- No call panics.

[The proofs in detail](#the-proofs-in-detail) has the other promises, and the limits of each.

## What may surprise you
- **The order of offers matters.** A night takes the first listed offer that covers it, so an offer that
  gives nothing still blocks the next. With "7 for 6" listed before "3 for 2", six nights earn no free one.
- **The order of booking sets the deadlines,** since a kept night's don't move. If a guest adds nights in
  front, a no-show can come before the other nights' deadlines, and so not pay for them.
- **Leaving early can cost more than staying.** Seven nights at a weekly rate of 70.00 cost 490.00, but
  six of them, repriced at 150.00, cost 900.00.
- **Nights that are added to a stay that's under way can owe a fee at once,** since their deadlines count
  from an arrival that has passed.
- **A guest can pay two first nights.** One who drops the first night late, but before the deadline of the
  night that's then first, pays for that one too by canceling late.
- **Two changes can turn a late drop into a free move.** Dropping the first night late costs its fee.
  Dropping the last night instead, and then moving the stay a day later, carries that fee and doesn't
  charge it.
- **The summary of offers is for the whole reservation,** and not for each stay. It says "kept" if one
  stay loses a free night and another earns one.

[NOTES.md](NOTES.md) has the finer rules that this page leaves out.

## The command
- A stay is ARRIVAL/DEPARTURE. `change` takes all the stays that the guest now wants, so two split it.
- `book` and `change` take `--rate NAME`, for a guest who wants that rate and not the cheapest. See
  [Choosing a rate](#choosing-a-rate).
- `no-show` has the options of `cancel`. It's the hotel's word that the guest didn't come for the stay
  that began yesterday, at any time of the day after that arrival. It gives up that stay and any later
  ones for what canceling at the end of the arrival day would have cost, and closes the reservation.
- `--at` and every deadline are on the hotel's own clock.
- Without `--save` it's only a quote. `--save` never replaces a file. `--json` prints JSON.
- It exits with 1 for a refused request, 2 for a bad argument or file, and 3 if it couldn't save.
  It saves before it prints, so after 101 for lost output, or 141 for a closed pipe, the file is there.

## The library
In your project, run `stet add DIR scope/hotel_stay` on this folder, and `import scope/hotel_stay`.
[hotel_stay.stet](hotel_stay.stet) has `book`, `change`, `cancel` and `no_show`. They read no clock or
file. Each returns a `Quote` or fails with a `Refusal`, and you accept a quote by keeping its
`reservation`, which can be stored as JSON. [examples/move.stet](examples/move.stet) is the example above
as a program. To name a rate, give `book` or `change` one more argument, as in `choice: "Flex"`.

## The rate sheet
It lists what's on sale today to this guest, for one kind of room. See
[examples/rates.json](examples/rates.json).

- **A rate** has a `name`, a `price` for each night from `first` to `last`, and optionally a `min_stay`
  and a `cancellation` list. A new night takes the cheapest rate whose minimum its stay meets,
  unless the guest names one.
- **A step of `cancellation`** costs `percent` of the night's price from `days_before` the arrival, `at`
  midnight unless it gives a time. With no `days_before`, it applies from the booking, and a sheet that
  gives such a step any `at` but midnight is a bad file. For the arrival day, write `"days_before": 0`.
- **A first-night step** also gives `nights`, from 1, and applies only to the first so many paid nights
  of a stay. "Cancel by 18:00 the day before, or pay the first night" is
  `{ "percent": 100, "nights": 1, "days_before": 1, "at": "18:00" }`.
  The nights are counted again at each change, but a kept night's step stays as it is once it has
  started. The exception is a night that's now among the first, if the stay that it was in had a
  first-night charge still to come, and none that had started. It takes on the charge, and its step starts
  when the earliest of those would have. Its outcome is still `kept`.
  **Take care if you also sell a rate with no penalty.** A paid night uses up the count, whatever its
  rate. So a guest who adds a no-penalty night in front, in time, can make the whole stay free to cancel.
  **Another limit is that a free night in front doesn't bring the charge forward.** If the charge then
  starts after the arrival day, as it can with `"days_before": 0`, a no-show doesn't pay it.
- **An offer** makes every `nth` night free, of a stay's nights from `first` to `last`. Offers with the
  same name and `nth` count as one, even if their dates differ.
  A free night that a change earns passes over any booked night that costs something to cancel just before
  the change. It goes to the remaining nth nights, and then to the latest other night of that stay and
  offer that's being added or costs nothing to cancel.
  **Failing both, it goes to an nth night that has a fee, and that's the limit:** the fee is still owed,
  and isn't given back if the night is later paid for. So in that case a guest can pay twice for a night.

The sheet needn't list past or sold-out nights, since a night remembers the rates for shorter stays
that were on sale for it when it was added. If its stay gets too short for its rate, it takes today's
cheapest rate, or if there's none, the cheapest that it remembers whose minimum the stay meets.

**With neither, the change is refused,** as in "there's no rate for 2027-03-10 in a stay of 2 nights",
even for a guest who's leaving early. That happens if the hotel had no rate for so short a stay, or if
the night lists no `shorter_rates`, as in an older file. Add the missing rate to the sheet, with dates
that cover that night even if it has passed, and ask again.

## Choosing a rate
With `--rate Flex`, each night that the request adds or reprices takes the rate of exactly that name, with
its price, minimum stay and cancellation steps. If several are open to the night, it takes the cheapest,
and the first listed of those that tie. Offers apply as usual. The choice is for that request alone, and a
kept night keeps its booked rate. A blank name is a bad argument.

- **If an added night has no open rate of that name, the request is refused,** as in `there's no rate
  named "Saver" for 2027-03-10 in a stay of 2 nights`. The library's refusal is `no_named_rate`.
- **A repriced night isn't refused for that.** It takes a rate of that name that it remembers, but only
  if that isn't cheaper than today's cheapest, for its stay or for any shorter one that the remembered
  rate allows. Otherwise it's priced as if no rate were named.
- **The quote says which nights missed the name.** Each has it as `missed_rate` on its line, and no other
  line has that field. The printed quote lists them just under the table of nights, as in
  `Not at the rate named "flex": 2027-03-10, 2027-03-11`.

## A reservation that a hotel supplies
It's the JSON that `--save` writes. One that contradicts itself can't be read, and the error names the
fields that disagree, as in `breaks a rule on "fees" and "deposit"`.

- `history` is in order of time, with the booking first and nothing after a cancellation or a
  `no_show`. A `no_show` is on a later day than the event before it.
- `nights` has just the nights of the latest event's stays, and each stay is long enough for its rates
  and free nights. A canceled reservation has only nights that had passed, and a no-show has only those
  of stays that ended before the missed arrival day. Any other has at least one.
- The fees, refunds and differences in `history` add up to `fees`, `refunded` and the total.
- The `deposit`'s parts add up. It has paid `fees` first, and then no more than the nights' price.

Each night has to have its `min_fee`, even if that's 0, since it's the only record of the fee that the
night carries from earlier changes. Without it the error is `"nights.*.min_fee": is needed`.

To give a night a first-night step, put `nights`, `applies` and `from` in one of its rate's `deadlines`.
List the step on every night of that rate, with `"applies": false` on those that aren't among the first,
so that they can take on the charge after a change. If the step has always applied, give any `from` that
has passed. A step with only some of the three can't be read, so leaving one out never lowers a fee.

    "deadlines": [{ "percent": 100, "from": "2027-03-09T18:00", "nights": 1, "applies": true }]

To have a night remember rates, give it `shorter_rates`: the rates with a lower `min_stay` than its own
that were on sale for its date, in the sheet's order. Each needs all four of these fields, with
`"cancellation": []` if it has no penalty. Its steps are written as on the sheet, so one without `nights`
applies to every night, and one without `at` starts at midnight. One with `nights` needs `days_before`,
which is 4000000 if it applies from the booking. A night without the list remembers none.

    "shorter_rates": [
      { "name": "Flex", "price": 150.00, "min_stay": 1,
        "cancellation": [{ "percent": 100, "days_before": 1, "at": "18:00" }] }
    ]

**Always give `at`, since leaving it out can lower a fee.** A remembered step without it is
taken on the hotel's word, so it may start before the true deadline. If it's a first-night step, and the
night before is dropped between the two, it isn't counted again. Its night still takes on a first-night
charge that the stay had to come, but if there was none, the step never applies.

## The proofs in detail
The proofs cover `book`, `change`, `cancel` and `no_show` in src/quote.stet, whenever they return a quote
or a refusal. The public calls in hotel_stay.stet are proved to give just the same answers. That no call
panics is only tested. Unless it says otherwise, a promise holds whether or not a rate is named.

Every promise relies on the caller to pass the true time and the latest reservation. Given an old file,
the library quotes the same refund again, and forgets any fee that was charged or carried since.

- **Nights.** A booking or a change has every night that was asked for, and no other. Its stays are the
  unbroken runs of those nights. A cancellation leaves just the nights that have passed, unchanged.
- **Rates.** A retained night has its booked rate and deadlines if its stay is long enough for that rate,
  apart from a first-night charge that it takes on. If no rate is named, any other night has today's
  cheapest rate, or if it's retained and there's none, the cheapest that it remembers, with that rate's
  deadlines. No night is in a stay that's too short for its rate. Which of two equal rates is taken is
  only tested.
- **A named rate.** Every added night has the cheapest open rate of that name, with its deadlines. So does
  a repriced night if there is one, and otherwise it's priced as "Choosing a rate" says. A line has
  `missed_rate` just if its night was repriced at a rate of another name. That a refusal is for the
  earliest night is only tested. In one request, naming a rate never gets a night a cheaper one than
  naming none. And no night that a change adds or reprices gets a rate below today's cheapest, for its
  stay or for any shorter one that the rate allows.
- **Shortening.** If the sheet that a night was added from had a rate for it in a shorter stay, no later
  change is refused for want of that night's rate in such a stay. That a saved file keeps the rates is
  only tested.
- **Free nights.** No stay is too short for its free nights, and one is lost only if the stay has become
  too short to keep them all. A night becomes free only if its offer has earned that, and one that's
  earned is given if the stay has nights to spare. Otherwise a night that keeps its rate keeps its price,
  free or paid. A night that costs something to cancel is made free only if every night of that stay and
  offer that's added, or cost nothing to cancel, is free too. Beyond that, which night is lost or given is
  only tested.
- **First nights.** After a booking or a change, a first-night step applies to just the first so many paid
  nights of its stay, and costs the others nothing. The exception is a kept night's step that has started:
  it goes on applying, or not, as it did, unless it takes on a charge as "The rate sheet" says. If it was
  applying, that night is counted first. If the stays that a new stay overlaps each had a first-night
  charge still to come, and none that had started, and its own rates all charge the first night, then a
  charge applies to one of its paid nights, if it has any. That charge needn't start by the arrival day.
- **Fees.** Moving dates and then canceling, or not showing up, never costs less than canceling at the
  moment of the move. No change and no waiting lowers the cost to cancel, and it's never above the
  booking's total. If a change only gives up nights, and the rest keep their rates and prices, canceling
  the rest at that moment costs in all just what canceling everything would have.
- **Carried fees.** At a change, every cent that canceling would have cost is either charged or carried
  by a night. A retained night carries its own fee, up to its price, and takes on more only as far as its
  price rises. How much of the other nights' fees is charged, and which nights carry the rest, is only
  tested. So it's only tested that a late move is free if the new nights are worth as much as the old.
- **A no-show** costs just what canceling at the end of the arrival day would have. It leaves the nights
  before that day unchanged, and no others, and is added to the history at the time given.
- **Leaving early** costs the greater of two sums, on top of any earlier fees. One is the nights that
  were had at their old price, plus the fees for the rest. The other is those nights at their new price.
  Leaving today but moving the rest of the stay, to cancel it then or later, never costs less than just
  leaving, with no rate named or the same one as for the move. A guest who keeps tonight in a change and
  leaves afterward escapes no fee either, but may pay less for the nights, as NOTES.md explains.
- **The deposit's** applied, forfeited and refunded parts add up to what was paid. A refund is reported
  once and never taken back, what's forfeited stays so, and the hotel keeps no more than it's owed.
  No quote refunds anything while it leaves a balance to pay.
- **A quote** has one line for each night that was or is booked, with its true outcome and prices. The
  lines and the fee add up to the difference, and the total and the balance follow. A night's terms
  state its cancellation fee at every later time, and with the fees so far they add up to the cost to
  cancel. Giving up only some nights, or leaving early, can cost more than the terms state, since the
  other nights may lose a rate or an offer. The summary of `offers` is only tested.
- **Refusals.** A request is refused only for a reason that's true. Which of several true reasons is
  given isn't proved. These are always refused:
  - stays that are missing or overlap, or that add or drop a night that has passed
  - a request that's dated before the last one, or follows a cancellation or a no-show
  - canceling halfway through a stay, or after the last night
  - a no-show, if no stay began yesterday or there was a change after that day
- **Every reservation** that the library makes keeps the rules above for one that a hotel supplies.

A supplied reservation is checked against those rules as it's read. That shows that it agrees with
itself, and not that it's true or the latest, or that its first nights were counted rightly.

A sheet is checked as it's read, for a step with a time and no day. Building such a `Rate` in code panics.
Given that, it's proved that a step is sold with the time that it gives, unless its day is before the
calendar begins.

Every call checks that no fee is negative, and that the fee that a night carries isn't above its price.

The tests include generated series of changes, at changing rates. Those are checked against a plain model
of each night's price, free or paid, with and without a named rate, and another of what each night costs
to cancel. `stet prove` runs the proofs, and `stet test --scripts` runs the tests.

## Speed
A stay of all 10,000 years of the calendar takes about 15 seconds and 4 GB, or 20 seconds and 6 GB if each
night remembers a rate. Each new night looks through every rate, so 10,000 nights with a rate each take
0.2 seconds, and 40,000 take 6.
