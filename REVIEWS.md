# Reviews

## 2027-01-07, at b4d94eb
**No bug found in any share, verdict or hire.** But three ways of writing a plan give a wrong bill without warning, and they're the first three cases for the owner. This review looked where the one below didn't, whose cases are all still open.

### What was tried
The generated and large inputs were run through the release build, and the search below through the plain one.
- About 30,000 sheets with their lines and names shuffled. A third were bankruptcy problems, whose nucleolus is known from the Talmud rule. A third were scaled and shifted copies of another sheet, and a third mixed costs of 0 with the largest amount. The "Before rounding" column was read back, with negative fractions of a cent among it. It always added up to the bill, and it matched wherever the answer was known.
- A proposal for each of those sheets, a cent off or at the limits of an amount. Its verdict, list of faults and "Difference" column were right. It said that no split works only when that was so.
- About 136,000 damaged copies of the example files, with stray brackets, signs, control characters and odd Unicode. None caused a panic or got a control character printed. Each plan that was accepted gave the same report as its `--costs` file.
- Plans that are large in other ways: 50,000 days, 20,000 small items, names of 2,000 letters and two million comments each took under a second. 5,000 items with needs near the largest took 10 s.
- Notes after a heading, needs pasted from a spreadsheet, the list of missing groups filled in and pasted back with names in several scripts, `--costs` piped into the program, a report given as input, a file name that isn't UTF-8, `--hire` without its quotes, and closed output streams.
- A second search for a sheet that needs a move of five cents, which changed about 26,000 sheets a few costs at a time, towards larger moves. It also got no further than four.

### For the owner to decide
The costliest come first.
1. **Anything in brackets after `shared` makes the item unshared.** In examples/harbor-plan.txt, write the heading as `[Security] shared  # see quote [2]`, `[Security] shared [night]` or `[Security] [shared]`. The guards are then added up, so the bill is 16,500.00 in place of 13,700.00, and Main pays 9,233.34 in place of 7,900.00, with exit code 0. This follows NOTES.md, where an item's name runs to the last `]`. The only sign is in the table of hires, which has an item called `Security] shared # see quote [2`. The same note without its brackets is refused. `[Security shared]` is unshared too.
2. **An empty cell in needs that are pasted from a spreadsheet moves the later days forward.** Take `[Power]` with the harbor's two offers, `Main =⇥150⇥⇥150` and `Second =⇥⇥90⇥90`, where ⇥ is a tab. That's read as two days on which both units work, and the bill is 3,600.00, with exit code 0. With 0 in the empty cells it's three days, and 4,500.00. It's only refused if the units have different numbers of empty cells.
3. **A need with a space between its thousands is read as two days.** Take `[Meals]`, `1 for 12.00`, `Main = 1 200` and `Second = 1 050`. The bill is 3,024.00 in place of 27,000.00, with exit code 0. With a plain space, that can hardly be told from good input. But it's the same with the narrow no-break space (U+202F) that a French spreadsheet puts there, and `050` is accepted as a need.
4. **With `--test`, nothing says when the "Nucleolus" shares fail too.** Let each of four units cost 1,000.00, each pair 1,500.01, each three 2,250.02, and all four 3,000.02. No split in whole cents satisfies every group. Propose 750.01, 750.01, 750.00 and 750.00. The report says that the proposal fails, beside a "Nucleolus" with just those shares, so a producer could go on trying others. Only a run without `--test` says that every rounding overcharges a group.
5. **Two small things that harm no split.** `--help` to a full disk prints an error and exits with 101, though README.md gives 3 for output that can't be written. And an escape character in the value of `--hire` is printed as it is in the refusal, though one in a file never is.

## 2027-01-07, at b36ce25
**No bug found.**

### What was tried
All of it was run through the built program.
- About 55,000 generated sheets of one to seven units, with many ties, zeros and the largest amount, with and without `--top`. A separate script checked the shares' sum, the exit code, each row of savings, the "Not shown" line and each proof of an overcharge. A quarter were also run with their units shuffled, and with a proposal. None took over 0.1 s.
- About 15,000 generated plans with awkward names, such as `#`, `[B]` and `1 for 2`. Their costs and `--hire` tables matched a plain search, and their `--costs` files gave the same reports.
- Large plans: 100 items of 50 sizes over 365 days took 4 s, and one item with all 10,000 sizes took 7 s.
- Wrong and repeated options, wrong values of `--top`, odd amounts, CR LF, a byte-order mark, UTF-16, a file pasted twice, a file cut short, one kind of file in place of another, a link, a pipe and a full disk.
- A search for a sheet where whole cents satisfy every group, but only five cents or more from the exact shares. It found none, but one with seven units needs a move of four cents, which the program gets right. So the limit has little to spare, though the comment in src/payable.stet says that no known sheet needs more than 3. In that sheet, give the units the weights 5, -1, -2, -2, 4, -3 and -1. A group costs 1,000.00 a unit, plus nothing if its weights add up to 0 or -1, plus 0.08 if they add up to 9, and otherwise plus 5.00.

### For the owner to decide
These look deliberate, or can't easily be told from good input. The costliest come first.
1. **A unit called `# 2` drops out of a plan without warning.** In examples/harbor-plan.txt, rename `Stunts` to `# 2`. Its lines become comments, as NOTES.md says, so two units split 13,300.00 in place of three splitting 13,700.00, with exit code 0. The opposite happens with `#Stunts`: someone who meant to comment the unit out still has it, paying 2,200.00.
2. **A file that's cut short can still be accepted.** If examples/harbor.txt ends at `Main + Second + Stunts = 15`, the bill is 15.00, two units are paid to take part, and the exit code is 0. A plan that ends between two items just loses the later ones. Nothing warns that a bill is far below a single unit's cost.
3. **`--top` doesn't cut the proof that no split works.** `examples/quarry.txt --top 1` lists three groups there, though the ticket says that no table lists more than N. This is the open question in NOTES.md. Keeping them seems right, since fewer would prove nothing.
4. **With `--test`, nothing says when the shares have moved further than rounding.** On the seven-unit sheet above, the first unit's exact share is 1,000.04. A proposal of 1,000.00 each is shown beside a "Nucleolus" of 1,000.00. Those are the shares that a run without `--test` prints, but only that run explains them. NOTES.md says "the report says so" without making this exception.
5. **Two odd names are refused, though NOTES.md's rule on names suggests that they'd match.** Turkish `Işık` and `IŞIK` count as different units. An invisible left-to-right mark (U+200E), which pasted text can bring, is refused as a control character. Both give exit code 2 and name the line.

The ticket for plans has already settled two other gaps, which only arise when some group has to be overcharged: a single unit may pay more than its own cost, and an odd cent may overcharge a group that the exact shares satisfy. Both behave as NOTES.md says.
