# split-bill

Divides a bill among up to seven film units so that no group of them would do better alone, or proves that every split overcharges some group. The split is the *nucleolus*, which makes the least happy group as happy as possible, then the next, and so on. A group's happiness is what it saves. All the arithmetic is exact.

Build it with `stet release -o out/split-bill`.

## Splitting a bill
Write what each unit, and each combination of units, would pay alone. The line with all of them is the bill. If you start with just the single units, the command lists the lines that are missing.

    # A comment starts with # and a space.
    Main = 9,000.00
    Second = 6,000.00
    Stunts = 5,000.00
    Main + Second = 12,000.00
    Main + Stunts = 11,500.00
    Second + Stunts = 9,000.00
    Main + Second + Stunts = 15,000.00

Those are the costs in examples/harbor.txt:

    $ out/split-bill examples/harbor.txt
    With these shares, no group pays more than it would alone.

    Unit            Share  Before rounding
    Main         6,833.34         6,833.33  + 1/3 cent
    Second       4,333.33         4,333.33  + 1/3 cent
    Stunts       3,833.33         3,833.33  + 1/3 cent
    Whole bill  15,000.00

    Group                Alone       Pays     Saves
    Main + Second    12,000.00  11,166.67    833.33
    Main + Stunts    11,500.00  10,666.67    833.33
    Second + Stunts   9,000.00   8,166.66    833.34
    Stunts            5,000.00   3,833.33  1,166.67
    Second            6,000.00   4,333.33  1,666.67
    Main              9,000.00   6,833.34  2,166.66

If no split can satisfy every group, it shows why, and then prints the nucleolus all the same:

    $ out/split-bill examples/quarry.txt
    No split can satisfy every group. These groups' costs prove it:

    Group                Alone  Counted      Total
    Main + Second    10,800.00        1  10,800.00
    Main + Stunts    10,400.00        1  10,400.00
    Second + Stunts   8,200.00        1   8,200.00
    In all                               29,400.00

    Every unit is counted twice, so under any split these groups pay 2 x 15,000.00 = 30,000.00.
    That's 600.00 more than they'd pay alone, so at least one is overcharged.
    ...

## Testing a proposal
A proposal has a line for each unit, such as `Main = 7,500.00`.

    $ out/split-bill examples/harbor.txt --test examples/proposal.txt
    The proposal fails:
    - Main + Second would pay 500.00 less alone.

    Unit     Proposed  Nucleolus  Difference
    Main     7,500.00   6,833.34      666.66
    Second   5,000.00   4,333.33      666.67
    Stunts   2,500.00   3,833.33   -1,333.33
    In all  15,000.00  15,000.00        0.00
    ...

Whether the proposal passes or fails, a paragraph just before that table says what went wrong in rounding the nucleolus, exactly when a run without `--test` would. It's either this, with the worst overcharge:

    The exact shares satisfy every group, but every way of rounding them to cents overcharges one.
    The Nucleolus shares overcharge a group by 0.01.

or this:

    Every rounding of the exact shares overcharges a group, so the Nucleolus shares have moved a little further.

If no split can satisfy every group, the groups that prove it are shown there instead.

## Working out the costs from hire rates
In place of the costs, `--rates` takes a plan of the suppliers' rates and each unit's daily needs. This is examples/harbor-plan.txt:

    # Three days at the harbor.
    [Power]
    100 for 900.00
    250 for 1,800.00
    Main = 180 180 180
    Second = 0 90 90
    Stunts = 0 60 0

    [Security] shared
    1 for 400.00
    Main = 3 3 3
    Second = 0 2 2
    Stunts = 0 4 0

    [Permit] shared
    1 for 2,500.00
    Main = 1
    Second = 1
    Stunts = 1

An item starts with its name in brackets, and its lines follow in any order. `100 for 900.00` offers pieces of size 100, as many as wanted, at that price each per day. A line with `=` gives one unit's need on each day, from day 1. Every item lists all of the first item's units, but items may differ in their number of days, so a one-off fee has one. Sizes are whole numbers from 1 to 10000, and needs from 0 to 10000, written without commas.

An item's name ends at the `]` that pairs with its opening `[`, so `[Lens [50mm]]` is good. Only `shared` may follow it. Unless the item is marked like that, its name can't have the word "shared", in any case, with no letter directly before or after it. So `[Security (shared)]` is refused, while `[Unshared power]` and `[Shared guards] shared` are good.

Needs can be pasted from a spreadsheet, with 0 for a day with no need. After a unit's `=`, every tab has to be followed by a need before the next tab or the line's end, so an empty cell is refused, even if it's the last. But an empty cell can't be seen once its tab is lost, as when an editor turns tabs into spaces, or the row's first cell is empty and has no tab before it. The later days then move forward.

Write a need with no space in it, as in `1200`. Only plain spaces and tabs may come between two needs, so a no-break space is refused there, though any kind of space may come before the first need or after the last. A need that starts with 0 and has more digits, such as the `050` of `1 050`, is refused too, though a size may start with 0. But nothing can tell `1 200` with a plain space from two days, so it's read as two.

Each day, a group needs the sum of its units' needs, or only the largest if the item is `shared`. It hires the cheapest pieces whose sizes add up to at least that. In a tie it takes the fewest pieces, then the most of the largest size, then of the next. Its cost is the total over all items and days.

The report is the same as for a costs file, also with `--test`, and is followed by what all the units hire together:

    $ out/split-bill --rates examples/harbor-plan.txt
    With these shares, no group pays more than it would alone.

    Unit            Share  Before rounding
    Main         7,900.00         7,900.00
    Second       3,600.00         3,600.00
    Stunts       2,200.00         2,200.00
    Whole bill  13,700.00
    ...

    Item      Day  Need  Hire                    Cost
    Power       1   180  1 x 250             1,800.00
    Power       2   330  1 x 250 + 1 x 100   2,700.00
    Power       3   270  1 x 250 + 1 x 100   2,700.00
    Security    1     3  3 x 1               1,200.00
    Security    2     4  4 x 1               1,600.00
    Security    3     3  3 x 1               1,200.00
    Permit      1     1  1 x 1               2,500.00
    In all                                  13,700.00

- `--hire "Main + Stunts"` prints only that table, for any group, so a producer can check a cost.
- `--costs` prints only a costs file, to edit when a real quote differs.

## Keeping a long report short
With seven units, the table of savings has 126 groups. `--top N` keeps its first N, which are the least happy, and counts the rest:

    $ out/split-bill examples/harbor.txt --top 2
    With these shares, no group pays more than it would alone.

    Unit            Share  Before rounding
    Main         6,833.34         6,833.33  + 1/3 cent
    Second       4,333.33         4,333.33  + 1/3 cent
    Stunts       3,833.33         3,833.33  + 1/3 cent
    Whole bill  15,000.00

    Group              Alone       Pays   Saves
    Main + Second  12,000.00  11,166.67  833.33
    Main + Stunts  11,500.00  10,666.67  833.33
    Not shown: 4 more groups.

If any of those are overcharged, the line says so, as in `Not shown: 5 more groups, 2 overcharged.`

N is from 1 to 1000. It works with `--rates` and `--test`, but not with `--hire` or `--costs`. Nothing else in the report changes. In particular, the groups that prove that no split can satisfy every group are all shown, even if there are more than N, since the proof needs each of them. There are at most seven.

## Exit codes
The exit code is 0 if the printed or proposed split adds up and overcharges no group, and 1 if it doesn't. `--hire` and `--costs` print no split, and give 0. It's 2 for wrong input, and 3 if the output couldn't be written. A closed pipe, as with `| head`, ends it quietly, and a shell shows 141.

## What's proved
The proofs cover runs that end without a panic. They start once a file's lines have been read and its names matched, and they stop at the contents of each table's cells. Reading the files and laying out the tables are only tested. The claims are stated in the terms of src/terms.stet and, for plans, src/hire_terms.stet.

**Checked on every run, by checks that are proved right.** The solver that finds the exact shares isn't proved. It hands over evidence, and the command stops with a panic if that doesn't hold up. So any answer that it gives keeps these rules:
- Before rounding, no other split can help a group without hurting one that's no happier.
- Units that affect every cost identically get equal shares before rounding.
- Either the exact shares overcharge no group, or every split overcharges one of the groups that are given as the proof.
- That proof's figures hold up: every unit is counted equally often, and the groups' counted costs come to less than that many bills. It lists only groups that the exact shares overcharge the most.
- The exact shares have a *rounding*: whole cents that add up to the bill, each less than a cent from the exact share.

**Proved about the shares, given the solver's checked answer:**
- The printed shares add up to the bill, and each is beside its unit's name.
- They're normally the best rounding, which is the one whose worst overcharge is smallest. In a tie, it's the nearest to the exact shares. If that ties too, the first unit pays an odd cent if it can, then the second, and so on.
- There's one exception. If every rounding overcharges a group, but moving each share by less than five cents can satisfy them all, the printed shares are the nearest that do.

**Proved about the verdict, without `--test`:**
- It says that no group pays more than it would alone exactly when that's true of the printed shares.
- It says that no split can satisfy every group exactly when that's true, and then shows the checked groups, costs and counts.
- If the exact shares overcharge no group and the printed ones do, it says that every rounding overcharges one. It only says that if it's so.
- If the shares have moved further than rounding, it says so.

**Proved about a proposal, with `--test`:**
- It passes exactly when it adds up to the bill and no group pays more than it would alone.
- The "Nucleolus" column has the shares that a run without `--test` prints.
- If those shares have moved further than rounding, the report says so.
- If the exact shares overcharge no group and those do, it says so, and gives the worst overcharge.
- If no split can satisfy every group, the report says so, and shows the groups that prove it.
- That it never says one of those three things wrongly, and where it says them, are only tested.

**Proved about either report:**
- A costs file is only accepted if every group has exactly one line, whose amount is then its cost. Each share in a proposal comes from its unit's line.
- The table of savings lists each group that could walk away once, with the least happy first. It has what each pays and saves, and marks just those that are overcharged.
- `--top N` keeps the first N of those rows. If any groups are left out, a line under the table counts them, and those of them that are overcharged. The rules on the shares, the verdict and the exit code hold with any `--top` or none.
- Unless the output can't be written, the whole report is printed, and the exit code is 0 or 1 by its verdict. A file that's refused gives 2, and no report.

**Proved about a plan:**
- Each item has just the offers and needs that its lines give. A plan is only accepted if every item has a line for every unit, and one price for each size.
- A group's need on a day is the sum of its units' needs, or the largest if the item is shared.
- What a group is said to hire meets that need, and no hire that does is cheaper. Of those that cost the same, none has fewer pieces, and then none has more of the largest size, and so on.
- A group's table of hires leaves out no item on a day that the group needs it. Each row's cost is the price of its pieces, and the rows add up to the "In all" figure, which is the group's cost in the split.
- Working out the costs fails exactly when some group's is above the largest amount.
- The report and exit code are those for a costs file with those costs, also with `--test`.
- The report ends with the table of hires for all the units, and `--hire` prints the one for the group that you name. It's proved that each is some group's table from your plan, but only tested that it's the right group's.

**Only tested:**
- That the solver and the rounding always reach an answer, with up to seven units and costs up to the largest amount. The rounding and the search near it are also compared with plain versions.
- That five cents is far enough to search, on generated sheets that whole cents only just satisfy.
- That valid files are accepted, and the steps from a file to its lines: which file is read, its names and amounts, and which names match.
- The steps from a plan to its lines: its headings, sizes, needs and prices, which item a line belongs to, and the order of the units. The same goes for its other refusals, and for which options go together.
- That a heading with the word "shared" is never read as unshared, and that an empty cell or an unusual space never moves a need to another day. Tests compare every short heading, row of cells and line of needs with the rules.
- That a plan gets the same split as the file that `--costs` prints for it. Tests feed that file back in, for generated plans and the largest one.
- The order of the table of hires, and how a hire's pieces are written. On generated plans, tests read the table back and compare it with a plain search.
- How an amount or a group's name is written, and how a table is laid out. The same goes for the other sentences and figures, such as "Before rounding", "Total", "Difference" and a proposal's list of faults. On generated sheets, tests read the printed reports back and check their figures against the costs.
- That `--top` leaves the rest of the report the same to the letter, such as a proposal's list of faults. On generated sheets, tests compare the report with the full one. The full wording of the "Not shown" line, and which uses of `--top` are refused, are only tested too.
- That a proof of an overcharge is short, with no more groups than there are units.
- That `--help` exits with 3 if it can't be written.
