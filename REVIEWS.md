# Reviews
Each review describes the program at the commit that it names. The three bugs below have since been fixed,
and a quote now says when a rate's name was missed.

## 2027-01-07, at 729b4a0
One bug, which needs an unusual sheet. Dates are in 2027, and "the usual sheet" is examples/rates.json.

### What I tried
- 4,000 random histories through the built command, each step saved and read back, against a model in
  Python: about 27,000 bookings and changes, 8,000 refusals, 17,000 cancellations and 2,800 no-shows, with
  named rates, ties, changing sheets and first-night steps. Rates, terms, totals and refusals all agreed,
  and no fee was above the fall in price. The model took free nights and carried fees from the program.
- The ticket's seven cases. Odd names, amounts and times. Files that were cut short, doubled, piped or
  linked, or had misspelled, repeated or null fields. Twelve saves to one file at once, of which one won.
- The calendar's first and last nights, a 200-year stay split in 24,000, and 36,500 rates. Each took
  under a second. I also called the library from a new project.

### Bug: in two changes, naming a rate gets back a price that the hotel has withdrawn
Every rate here covers March, and has no penalty. Book 03-10/03-13 at 03-01T09:00, on a sheet with Flex at
150 and Saver at 100 (minimum 3). By 03-11 the sheet has only Duo at 140 (minimum 2) and Walk-in at 300.
The guest leaves after one night. Every change is at 03-11T09:00, on that second sheet.

| Changes | The night of 03-10, and the total |
|-|-|
| To 03-10/03-11, with or without `--rate Flex` | Walk-in, 300.00 |
| To 03-10/03-12, and then to 03-10/03-11 | Walk-in, 300.00 |
| To 03-10/03-12 with `--rate Flex`, and then to 03-10/03-11 | **Flex, 150.00** |

The last should be 300.00 too. README.md says that naming a rate never gets a night a cheaper one than
naming none, and that a remembered rate isn't taken if it's cheaper than today's cheapest. NOTES.md allows
a roundabout way of leaving to cost less if rates fall or two offers swap, and neither happens here.

### For the owner to decide
These may be deliberate, but each can cost a guest or the hotel. The first two are open in NOTES.md.

1. **A misspelled name can put a guest on a rate that can't be canceled.** Add Basic, at 120 with 100% due
   from booking, to the usual sheet, and book 03-10/03-13 at Saver. On 03-02, change it to 03-10/03-12 with
   `--rate flex`. It exits with 0, and both nights are Basic, which only the table shows. Canceling now
   costs 240.00, and with `Flex` it would be free. Once that's saved, asking again with `Flex` alters nothing.
2. **A name that's meant for new nights raises the price of past ones.** On 03-12, change that Saver
   booking to 03-10/03-12 and 06-01/06-02. With `--rate Flex` the total is 450.00, and without it 390.00,
   though the June night is Flex either way.
3. **Two offers with the same name and `nth` count as one,** which no page said. List "3 for 2" for 03-05 to
   03-06, and again for 03-12 to 03-13, with one rate of 150. The stay 03-05/03-13 gets a free night, for
   1050.00, though neither offer covers three nights. Rename one, and it's 1200.00.
4. **One kind of caller doesn't go on working,** though the ticket asks that all do. A program whose
   `match` lists every `Refusal` runs with 746f19f, and no longer compiles, for want of `no_named_rate`.
5. **A night that's "0.00 now" to cancel can cost money to give up.** Book 03-10/03-14 on the usual sheet,
   and drop 03-11 on 03-02. The rest lose Saver and the offer, so the total goes from 300.00 to 450.00.
   The rules call for that, but rule 8 in NOTES.md reads as if it couldn't happen.
6. **A guest can pay two first nights for one stay.** With the first-night step in README.md, at 150, book
   03-10/03-14 and extend it to 03-08/03-14 on 03-02. Drop the two new nights at 03-07T19:00, and cancel at
   03-09T19:00. Each costs 150.00.
7. **An old file refunds the deposit again.** Book with a deposit of 200, and cancel that file twice on
   03-02, saving under two names. Both say "Refund due now 200.00". Only the hotel can stop that.

I also saw these, which the owner has already ruled on. A no-penalty night in front makes a no-show free,
even if that night is dropped after the deadline, and `--rate` now lets a guest ask for one. A guest who
only extends can be charged a fee. A remembered step without `at` starts early. An older file can't be
shortened if the sheet lacks its nights. A change that alters nothing, the day after arrival, blocks a
no-show.

## 2027-01-07, at c82ac94
Two more bugs, both in a series of changes. The code is as it was for the review above. Dates are in 2027,
and "the first-night sheet" has only Flex, at 150 from 03-01 to 06-30, with README.md's first-night step.
Each step of both bugs follows the finer rules in NOTES.md, so mending them may mean changing one.

### What I tried
- What the last review took from the program: 4,000 random histories (34,000 bookings and changes) against
  a Python model of free nights, the summary of offers, the fee charged and each night's carried fee. All
  agreed, to within rounding, even with a file's nights shuffled.
- By hand: different ways to reach the same dates, and changes that are then undone.
- 7,500 requests with no named rate, here and in the builds of 746f19f, d6ebb5e and 8fed8b3, on the files
  that those builds saved. Every quote and refusal was the same.
- 2,200 requests with one number or date of a reservation or a sheet set to an extreme. None panicked.
  A history of 100,000 events, 1,000 steps on a rate and a sheet of 219,000 rates each took under a second.

### Bug 1: moving the arrival wipes out the first-night charge, though every rate has one
On the first-night sheet, saving each step:

| At | Request | Fee | The night that the step applies to |
|-|-|-|-|
| 03-01T09:00 | Book 03-10/03-20, with a deposit of 150 | 0.00 | 03-10 |
| 03-02T09:00 | Change to 03-15/03-20 | 0.00 | 03-15 |
| 03-03T09:00 | Change to 03-14/03-20 | 0.00 | 03-14 |
| 03-10T09:00 | Change to 03-15/03-20 | 0.00 | **none** |
| 03-16T02:00 | No-show | **0.00** | |

The no-show should cost 150.00, as it does if those dates are booked outright, or if the last change is
made a day sooner. The hotel's only policy is to charge the first night, this guest has paid for none, and
SPEC.md is about "keeping guests from escaping cancellation fees by moving their dates". The program gives
a total of 0.00 and refunds the whole deposit. Canceling at 03-15T23:00 is free too. README.md warns of a
free stay only with a no-penalty rate or a remembered step without `at`, and this has neither.

### Bug 2: a guest pays twice for a night that was free for a while
The sheet has 100 a night from 03-01 to 03-11, and 300 for 03-12 and 03-13, both with `{ "percent": 100 }`.
It has the usual "4 for 3". Every request is at 03-01T09:00.

| Request | The night of 03-12 | Fee | Total |
|-|-|-|-|
| Book 03-10/03-13 | 300.00 | 0.00 | 500.00 |
| Change to 03-09/03-13 | free | 200.00 | 500.00 |
| Change back to 03-10/03-13 | 300.00 | 0.00 | **700.00** |

The total should be at most 600.00. That's the full price of all four nights that were ever booked, and
it's what the same requests cost with no offer on the sheet. The guest never gave up 03-12, and pays 500.00
for that 300.00 night. Canceling then costs 700.00 too, against rule 4 in NOTES.md: "Canceling a night never
costs me more than its price". Making both changes again takes the total to 900.00.

### For the owner to decide
1. **Two changes dodge the fee for a late drop.** On the first-night sheet, book 03-10/03-14. At
   03-09T19:00, changing to 03-11/03-14 has a fee of 150.00 and a total of 600.00. Changing to 03-10/03-13
   first, and then to those same dates, has no fee and a total of 450.00. It works on the usual sheet too:
   with 03-10/03-12 and 06-01/06-03, drop June and then move March there, to pay 300.00 and not 600.00.
2. **The order of booking sets the deadlines.** On the usual sheet, a no-show for 06-10/06-20 costs
   1500.00, but 300.00 if 06-12/06-20 was booked first and then extended. It cuts the other way too. Book
   06-01/06-20, and at once shorten it to 06-15/06-20. Canceling on 06-01, two weeks ahead, costs 750.00.
3. **An offer that gives nothing still blocks the next.** With one rate of 150, list "7 for 6" and then
   "3 for 2", both for March. The stay 03-10/03-16 gets no free night, for 900.00. In the other order it's
   600.00. README.md doesn't warn that the order matters, and the quote doesn't mention either offer.
4. **Leaving a day early has no ceiling.** Book 03-10/03-17 at 70 (minimum 7), for 490.00, when Flex is 150.
   Neither has a penalty. Leaving on 03-16 costs 900.00, or 2400.00 if that day's sheet has Flex at 400.
5. **A slip in extending a stay that's under way can't be undone.** On the usual sheet, book 06-10/06-12.
   On 06-11, save 06-10/06-30 by mistake. Correcting it to 06-10/06-13 a minute later has a fee of 2550.00.
6. **The summary says "kept" of an offer that one stay has lost.** On the usual sheet, change 03-10/03-14
   and 03-20/03-23 to 03-11/03-14 and 03-20/03-24. The night of 03-13 goes from free to 100.00, and
   `is_lost` is false, since the other stay has earned a free night.

The owner has already ruled on this one, but it takes only an ordinary guest. With one rate of 150, no
penalty and "4 for 3", book 03-11/03-15, extend it to 03-10/03-15, and leave on the morning of 03-14. The
quote calls 03-13 free and charges a fee of 150.00, so four nights cost 600.00. Had the five nights been
booked outright, it would be 450.00.
