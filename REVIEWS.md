# Reviews

## 2027-01-07, at 729b4a0
One bug, which needs an unusual sheet. Dates are in 2027, and "the usual sheet" is examples/rates.json.

### What I tried
- 4,000 random histories through the built command, each step saved and read back, against a model in
  Python: about 27,000 bookings and changes, 8,000 refusals, 17,000 cancellations and 2,800 no-shows, with
  named rates, ties, changing sheets and first-night steps. Rates, terms, totals and refusals all agreed,
  and no fee was above the fall in price. The model took free nights and carried fees from the program.
- The ticket's seven cases. Odd names, amounts and times. Files that were cut short, doubled, piped or
  linked, or had misspelled, repeated or null fields. Twelve saves to one file at once, of which one won.
- The calendar's first and last nights, a 200-year stay split in 24,000, and 36,500 rates. Each took
  under a second. I also called the library from a new project.

### Bug: in two changes, naming a rate gets back a price that the hotel has withdrawn
Every rate here covers March, and has no penalty. Book 03-10/03-13 at 03-01T09:00, on a sheet with Flex at
150 and Saver at 100 (minimum 3). By 03-11 the sheet has only Duo at 140 (minimum 2) and Walk-in at 300.
The guest leaves after one night. Every change is at 03-11T09:00, on that second sheet.

| Changes | The night of 03-10, and the total |
|-|-|
| To 03-10/03-11, with or without `--rate Flex` | Walk-in, 300.00 |
| To 03-10/03-12, and then to 03-10/03-11 | Walk-in, 300.00 |
| To 03-10/03-12 with `--rate Flex`, and then to 03-10/03-11 | **Flex, 150.00** |

The last should be 300.00 too. README.md says that naming a rate never gets a night a cheaper one than
naming none, and that a remembered rate isn't taken if it's cheaper than today's cheapest. NOTES.md allows
a roundabout way of leaving to cost less if rates fall or two offers swap, and neither happens here.

### For the owner to decide
These may be deliberate, but each can cost a guest or the hotel. The first two are open in NOTES.md.

1. **A misspelled name can put a guest on a rate that can't be canceled.** Add Basic, at 120 with 100% due
   from booking, to the usual sheet, and book 03-10/03-13 at Saver. On 03-02, change it to 03-10/03-12 with
   `--rate flex`. It exits with 0, and both nights are Basic, which only the table shows. Canceling now
   costs 240.00, and with `Flex` it would be free. Once that's saved, asking again with `Flex` alters nothing.
2. **A name that's meant for new nights raises the price of past ones.** On 03-12, change that Saver
   booking to 03-10/03-12 and 06-01/06-02. With `--rate Flex` the total is 450.00, and without it 390.00,
   though the June night is Flex either way.
3. **Two offers with the same name and `nth` count as one,** which no page said. List "3 for 2" for 03-05 to
   03-06, and again for 03-12 to 03-13, with one rate of 150. The stay 03-05/03-13 gets a free night, for
   1050.00, though neither offer covers three nights. Rename one, and it's 1200.00.
4. **One kind of caller doesn't go on working,** though the ticket asks that all do. A program whose
   `match` lists every `Refusal` runs with 746f19f, and no longer compiles, for want of `no_named_rate`.
5. **A night that's "0.00 now" to cancel can cost money to give up.** Book 03-10/03-14 on the usual sheet,
   and drop 03-11 on 03-02. The rest lose Saver and the offer, so the total goes from 300.00 to 450.00.
   The rules call for that, but rule 8 in NOTES.md reads as if it couldn't happen.
6. **A guest can pay two first nights for one stay.** With the first-night step in README.md, at 150, book
   03-10/03-14 and extend it to 03-08/03-14 on 03-02. Drop the two new nights at 03-07T19:00, and cancel at
   03-09T19:00. Each costs 150.00.
7. **An old file refunds the deposit again.** Book with a deposit of 200, and cancel that file twice on
   03-02, saving under two names. Both say "Refund due now 200.00". Only the hotel can stop that.

I also saw these, which the owner has already ruled on. A no-penalty night in front makes a no-show free,
even if that night is dropped after the deadline, and `--rate` now lets a guest ask for one. A guest who
only extends can be charged a fee. A remembered step without `at` starts early. An older file can't be
shortened if the sheet lacks its nights. A change that alters nothing, the day after arrival, blocks a
no-show.
