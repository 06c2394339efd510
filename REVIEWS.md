# Reviews

## 9 January 2027, at cfe4cf8 (whole pounds)

**No bug found.**

### What was tried

All of it was on the built page in Chromium, with real keys and pastes.

- The rents and balances in the ticket's eight cases. Then 600 generated leases against a model
  written for this review, with month-end rent days, late and low notices, missing figures, and rents
  from £1 to £700,000. Every rent, balance and on-time amount agreed, and 1,151 lines about rounding
  to pounds were true.
- Impossible and half-typed dates, and amounts with commas, signs or too many decimals, in the lease
  form, on the cards and in both grids. Pastes that were too long, had a bad line or went into a
  sorted grid. Imports with headers, gaps, extra columns and repeated months, and an 8 MB file.
- Escape and Ctrl+Z in a half-filled form, two tabs editing one lease, full storage, a save and a
  backup that were cut short, restoring twice and undoing that, and printing a statement.
- A lease from 1950 with 308 reviews and 900 pasted payments. No step took more than 3 seconds.

### For the owner to decide

None of these counts as a bug, but each could cost someone money or work. "Flat 4" is the lease in
TICKET.md, and today is 1 March 2027.

1. **At the cap, a rent isn't rounded to the nearest pound.** £879 with a fixed rise of 5% (minimum
   and cap both 5%) is £922.95, and the page gives £922. The ticket's rule 1 gives £923, but the brief
   says that no rise breaks the cap. If the lease rounds after its cap, a tenant who pays £923 shows
   as overpaid, which is the ticket's own complaint, and there's no way to enter £923.
2. **A second notice undoes the first.** Flat 4's 2026 notice named £930, and the tenant has paid
   each rent, so nothing is owed. Record a second notice today, for the full £941. The six months at
   £930 go back to £921, and the tenant shows as £54.00 overpaid, with no warning.
3. **The last day for notice can pass with no flag.** Give Flat 4 two months' notice, and no 2026
   figure or notice. On 20 August 2026 the overview says "No review is waiting for you", though notice
   was due by 1 August. A review isn't flagged until its figure's month is over, or its figure is in.
4. **Where reviews lapse, a notice that came too late can still use up a year's index change.** Put
   Flat 4 to the penny with a cap of 10%, and date its 2024 notice 15 September 2025. If that named
   £865.01, the review lapses and the 2025 rent is £920.36. If it named £865.00, the rent due, the
   review is "Applied" and the 2025 rent is £891.82. The card does say that it's held to its notice.
5. **A letter doesn't warn of a figure under 20.** With no minimum and 3.2 as Flat 4's 2026 figure,
   the statement says that the rent is £28.00 and that £4,014.00 was overpaid. The card warns, but
   nothing in the letter's dialog does.
6. **A notice with no rent recorded follows a later correction.** Change Flat 4's 2026 figure to 110,
   and £952.00 is due from October 2026, though a notice written at the time would have said £941.00.
7. **A notice with pence still holds a lease in whole pounds.** If Flat 4's 2024 notice was recorded
   as £892.68, as the page filled it in before this ticket, the rents are £892.68, £920 and £940.
8. **Some slips in dates get no warning.** A 2026 notice that's dated 1 September 2025 counts as in
   time. Reviews in 2024 and 2027, with none between, aren't flagged. A last day of 1 October 2024,
   in place of 30 September, adds a whole thirteenth month of rent.
9. **Undo doesn't always last until a reload,** as README.md says that it does. It goes back 100
   changes, and any change in another tab ends it. Delete a lease, enter a figure in a second tab, and
   only a backup can bring the lease back.

## 9 January 2027, at 17edf46 (second review)

**Two bugs found,** both on the screen and neither in the arithmetic. "Flat 4" is the lease in
TICKET.md, and today is 1 March 2027 unless another day is given.

### Bugs

1. **Clearing an index figure and typing it again can overwrite another year's.**
   - Input: Flat 4, whose CPI also has 93.7 for August 2022. On the CPI screen, click that figure,
     press Backspace, type 97.3 and press Enter.
   - Right answer: August 2022 is 97.3, since that's the month that was being corrected. No review
     uses it, so the rent stays £941.00, with £1,464.00 underpaid.
   - What it did: the row for 2022 went at the Backspace, and 97.3 replaced the 100 for August 2023,
     which is the lease's base figure. The rent became £957.00, with £1,920.00 underpaid, and there
     was no message. Delete does the same, and a second Backspace erases August 2023.
   - It's narrow: it was seen only with the last figure in the oldest year, which no lease needs.
2. **Backup, Undo and Redo can be off the bottom of the window, and scrolling doesn't reach them.**
   - Input: the three examples on a phone that's held sideways (844 × 390). Or 14 leases and one index
     in a laptop's window (1366 × 650). Scroll to the bottom, with the pointer over the sidebar.
   - Right answer: the buttons can be reached, since a backup is the only copy outside the browser.
   - What it did: on the phone, they stay out of sight on the overview, a lease and an index. On the
     laptop they do on the overview and a lease, and with 16 leases so does the link to the index.
   - Turning the phone upright brings them back. On the laptop, the index's screen scrolls to them,
     and Tab reaches Backup without showing it.

### What was tried

All of it was on the released page in Chromium, with real keys, clicks and pastes. Apart from the
bugs above and the points below, nothing went wrong.

- Four earlier versions (7810e93, d10baf4, 1481cbc and 4985782), built from the history, with 60
  generated leases each. What each saved, and the backup that it downloaded, gave the same headlines
  and letters in this version.
- German, Thai and Arabic browsers, time zones from UTC−11 to UTC+14, and midnight passing while a
  payment was being typed. Storage that's blocked, and Back to a page that another tab had changed.
- Both grids: leaving a cell half typed, runs of Enter and Tab, Ctrl+Z, pasting into a range or an
  open cell, and pasting whole rows. Imports of lines that only look like a month and a figure.
- Adding and removing review rows among half-typed ones, and while another tab records a notice.
  Double clicks on Save and Record, and correcting one part of a notice's date.
- Touch, short windows, printing in dark mode, markup in names, and addresses that make no sense.

### For the owner to decide

These are in addition to the nine above.

1. **A renamed example keeps its made-up notices.** Rename 2B Wharf House to Mill Cottage, at £800 on
   CPI, and give each July from 2023 Flat 4's figures. Two rises are "Applied" on notices that nobody
   served, and £1,177.43 is underpaid. The dates are in the form, but it only warns about payments.
2. **Pasted rows ignore their own years and dates.** Both grids run newest first, and the page's CSV
   file runs oldest first. Paste rows for 2023 to 2026, each with its year and Flat 4's August figure,
   at the row for 2026. They go in backwards, and the rent is £892.00 and not £941.00. The page only
   says "Changed 4 cells. 4 cells can't be edited." Dated rows of payments go astray in the same way.
3. **A payment after the tenancy's last day isn't counted.** Flat 4's tenant has paid every rent, and
   £941 is typed for March 2027. Set the last day to 28 February. That payment leaves the balance with
   no warning, and the statement says "you have paid exactly the rent due", though £941 is owed back.
4. **An index that's rebased isn't noticed.** Import 100 and 102.2 for August 2025 and 2026, as from a
   series that's been reset to 100. The dialog says "That changes 2 of yours", but no card warns that
   2025 now compares two bases. It gets the minimum rise, and Flat 4's rent is £922.00, not £941.00.
5. **Two cards can each fill in a notice, though there's a letter for only one.** Give Flat 4 a week's
   notice, a lag of 3 with its figures in July, missed reviews that count, and no notices after 2024.
   On 20 August 2026 the letter is for £921.00, but the top card fills in £941.00. Recording it there
   schedules a rise that the tenant was never told of.
6. **Tab doesn't go on from December to the next year.** Type four figures from November, with Tab
   after each. The last two each replace December's, and there's no message.
7. **"Clear the examples" doesn't ask first,** even if an example has been edited but not renamed.
   Give 2B Wharf House a real tenant, and that one click still removes it.
