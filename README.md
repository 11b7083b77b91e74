# Changing a hotel stay

A library that reprices a shortened, extended, moved or split booking night by night, with a small
command, `stay`, that drives it. A quote says which nights keep their booked rate, whether a free
night is lost, the difference, where the deposit goes, and what each night now costs to cancel.

## The command
Build it with `stet build -o tmp/stay`. Then book four nights, move them to June after the first
cancellation deadline, and cancel:

    tmp/stay book 2027-03-10/2027-03-14 --rates examples/rates.json --deposit 200 \
      --at 2027-03-01T09:00 --save tmp/booked.json
    tmp/stay change 2027-06-01/2027-06-03 --booking tmp/booked.json --rates examples/rates.json \
      --at 2027-03-04T10:00 --save tmp/moved.json
    tmp/stay cancel --booking tmp/moved.json --at 2027-03-05T10:00

The move is free, but the 150.00 that canceling would have cost goes with it:

    Night       Outcome  Rate      Was     Now  Cost to cancel
    2027-03-10  dropped  Saver  100.00       -  -
    2027-03-11  dropped  Saver  100.00       -  -
    2027-03-12  dropped  Saver  100.00       -  -
    2027-03-13  dropped  Saver    0.00       -  -
    2027-06-01  added    Flex        -  150.00  75.00 now, 150.00 from 2027-05-31T18:00
    2027-06-02  added    Flex        -  150.00  75.00 now, 150.00 from 2027-05-31T18:00

- A stay is ARRIVAL/DEPARTURE. `change` takes all the stays that the guest now wants, so two split it.
- `--at` and every deadline are on the hotel's own clock.
- Without `--save` it's only a quote. `--save` never replaces a file. `--json` prints JSON.
- It exits with 1 for a refused request, 2 for a bad argument or file, and 3 if it couldn't save.

## The library
[src/quote.stet](src/quote.stet) has `book`, `change` and `cancel`. They read no clock or file. Each
returns a `Quote` or fails with a `Refusal`, and you accept a quote by keeping its `reservation`, which
can be stored as JSON. [examples/move.stet](examples/move.stet) is the story above as a program.

## The rate sheet
It lists what's on sale today to this guest, for one kind of room. See
[examples/rates.json](examples/rates.json).

- **A rate** has a `name`, a `price` for each night from `first` to `last`, and optionally a `min_stay`
  and a `cancellation` list. A new night takes the cheapest rate whose minimum its stay meets.
- **A step of `cancellation`** costs `percent` of the night's price from `days_before` the arrival, `at`
  midnight unless it gives a time. With no `days_before`, it applies from the booking.
- **An offer** makes every `nth` night free, of a stay's nights from `first` to `last`.

[NOTES.md](NOTES.md) has the finer rules, and the open questions.

## What's proved, and what's tested
Proved, for every request that gets an answer:
- Moving dates and then canceling never costs less than canceling at the moment of the move. No change
  and no waiting lowers the cost to cancel, and that cost is never above the booking's total.
- After a change, a retained night has its booked rate and deadlines if its stay is long enough for
  that rate. Any other night has today's cheapest rate. No night is in a stay that's too short for its
  rate. Counting and joining the stays, which dates a rate covers, and that every night asked for is
  booked, are only tested.
- The deposit's applied, forfeited and refunded parts add up to what was paid. A refund is reported
  once and never taken back, and the hotel keeps no more than it's owed.
- The step that awards free nights gives no more than the stay's length supports, and takes none away
  while it supports them all. Which nights earn one, and how that reaches the price, are only tested.

Checked on every call: no fee is negative, and the fee that a night carries isn't above its price.

Only tested: the deadlines' dates, how a fee is divided between a charge and the nights that carry it,
that moving the rest of a stay costs no less than leaving early, the refusals, the figures and terms in
a quote, and the command. Generated series of changes, at changing rates, are checked against a plain
model. A stay of all 10,000 years of the calendar takes about 15 seconds and 4 GB.
