# Reviews

## 9 January 2027, at cfe4cf8 (whole pounds)

**No bug found.**

### What was tried

All of it was on the built page in Chromium, with real keys and pastes.

- The rents and balances in the ticket's eight cases. Then 600 generated leases against a model
  written for this review, with month-end rent days, late and low notices, missing figures, and rents
  from £1 to £700,000. Every rent, balance and on-time amount agreed, and 1,151 lines about rounding
  to pounds were true.
- Impossible and half-typed dates, and amounts with commas, signs or too many decimals, in the lease
  form, on the cards and in both grids. Pastes that were too long, had a bad line or went into a
  sorted grid. Imports with headers, gaps, extra columns and repeated months, and an 8 MB file.
- Escape and Ctrl+Z in a half-filled form, two tabs editing one lease, full storage, a save and a
  backup that were cut short, restoring twice and undoing that, and printing a statement.
- A lease from 1950 with 308 reviews and 900 pasted payments. No step took more than 3 seconds.

### For the owner to decide

None of these counts as a bug, but each could cost someone money or work. "Flat 4" is the lease in
TICKET.md, and today is 1 March 2027.

1. **At the cap, a rent isn't rounded to the nearest pound.** £879 with a fixed rise of 5% (minimum
   and cap both 5%) is £922.95, and the page gives £922. The ticket's rule 1 gives £923, but the brief
   says that no rise breaks the cap. If the lease rounds after its cap, a tenant who pays £923 shows
   as overpaid, which is the ticket's own complaint, and there's no way to enter £923.
2. **A second notice undoes the first.** Flat 4's 2026 notice named £930, and the tenant has paid
   each rent, so nothing is owed. Record a second notice today, for the full £941. The six months at
   £930 go back to £921, and the tenant shows as £54.00 overpaid, with no warning.
3. **The last day for notice can pass with no flag.** Give Flat 4 two months' notice, and no 2026
   figure or notice. On 20 August 2026 the overview says "No review is waiting for you", though notice
   was due by 1 August. A review isn't flagged until its figure's month is over, or its figure is in.
4. **Where reviews lapse, a notice that came too late can still use up a year's index change.** Put
   Flat 4 to the penny with a cap of 10%, and date its 2024 notice 15 September 2025. If that named
   £865.01, the review lapses and the 2025 rent is £920.36. If it named £865.00, the rent due, the
   review is "Applied" and the 2025 rent is £891.82. The card does say that it's held to its notice.
5. **A letter doesn't warn of a figure under 20.** With no minimum and 3.2 as Flat 4's 2026 figure,
   the statement says that the rent is £28.00 and that £4,014.00 was overpaid. The card warns, but
   nothing in the letter's dialog does.
6. **A notice with no rent recorded follows a later correction.** Change Flat 4's 2026 figure to 110,
   and £952.00 is due from October 2026, though a notice written at the time would have said £941.00.
7. **A notice with pence still holds a lease in whole pounds.** If Flat 4's 2024 notice was recorded
   as £892.68, as the page filled it in before this ticket, the rents are £892.68, £920 and £940.
8. **Some slips in dates get no warning.** A 2026 notice that's dated 1 September 2025 counts as in
   time. Reviews in 2024 and 2027, with none between, aren't flagged. A last day of 1 October 2024,
   in place of 30 September, adds a whole thirteenth month of rent.
9. **Undo doesn't always last until a reload,** as README.md says that it does. It goes back 100
   changes, and any change in another tab ends it. Delete a lease, enter a figure in a second tab, and
   only a backup can bring the lease back.
