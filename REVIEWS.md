# Reviews

## 2027-01-07, at b36ce25
**No bug found.**

### What was tried
All of it was run through the built program.
- About 55,000 generated sheets of one to seven units, with many ties, zeros and the largest amount, with and without `--top`. A separate script checked the shares' sum, the exit code, each row of savings, the "Not shown" line and each proof of an overcharge. A quarter were also run with their units shuffled, and with a proposal. None took over 0.1 s.
- About 15,000 generated plans with awkward names, such as `#`, `[B]` and `1 for 2`. Their costs and `--hire` tables matched a plain search, and their `--costs` files gave the same reports.
- Large plans: 100 items of 50 sizes over 365 days took 4 s, and one item with all 10,000 sizes took 7 s.
- Wrong and repeated options, wrong values of `--top`, odd amounts, CR LF, a byte-order mark, UTF-16, a file pasted twice, a file cut short, one kind of file in place of another, a link, a pipe and a full disk.
- A search for a sheet where whole cents satisfy every group, but only five cents or more from the exact shares. It found none, but one with seven units needs a move of four cents, which the program gets right. So the limit has little to spare, though the comment in src/payable.stet says that no known sheet needs more than 3. In that sheet, give the units the weights 5, -1, -2, -2, 4, -3 and -1. A group costs 1,000.00 a unit, plus nothing if its weights add up to 0 or -1, plus 0.08 if they add up to 9, and otherwise plus 5.00.

### For the owner to decide
These look deliberate, or can't easily be told from good input. The costliest come first.
1. **A unit called `# 2` drops out of a plan without warning.** In examples/harbor-plan.txt, rename `Stunts` to `# 2`. Its lines become comments, as NOTES.md says, so two units split 13,300.00 in place of three splitting 13,700.00, with exit code 0. The opposite happens with `#Stunts`: someone who meant to comment the unit out still has it, paying 2,200.00.
2. **A file that's cut short can still be accepted.** If examples/harbor.txt ends at `Main + Second + Stunts = 15`, the bill is 15.00, two units are paid to take part, and the exit code is 0. A plan that ends between two items just loses the later ones. Nothing warns that a bill is far below a single unit's cost.
3. **`--top` doesn't cut the proof that no split works.** `examples/quarry.txt --top 1` lists three groups there, though the ticket says that no table lists more than N. This is the open question in NOTES.md. Keeping them seems right, since fewer would prove nothing.
4. **With `--test`, nothing says when the shares have moved further than rounding.** On the seven-unit sheet above, the first unit's exact share is 1,000.04. A proposal of 1,000.00 each is shown beside a "Nucleolus" of 1,000.00. Those are the shares that a run without `--test` prints, but only that run explains them. NOTES.md says "the report says so" without making this exception.
5. **Two odd names are refused, though NOTES.md's rule on names suggests that they'd match.** Turkish `Işık` and `IŞIK` count as different units. An invisible left-to-right mark (U+200E), which pasted text can bring, is refused as a control character. Both give exit code 2 and name the line.

The ticket for plans has already settled two other gaps, which only arise when some group has to be overcharged: a single unit may pay more than its own cost, and an odd cent may overcharge a group that the exact shares satisfy. Both behave as NOTES.md says.
