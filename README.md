# split-bill

Film units that work at one location can share its generators, security and trailers, and pay less in all than they would apart. This command is for the accountant who has to divide that bill among up to seven units. It finds shares with which no group of units would do better alone, or proves that every split overcharges some group. It can also test a split that a producer proposes, and work out the costs from the suppliers' hire rates.

The split that it finds is called the *nucleolus*. That's the one that makes the least happy group as happy as possible, then the next, and so on, where a group's happiness is what it saves by sharing. All the arithmetic is exact.

## Splitting a bill
Build the command from the top of this project:

    $ stet release -o out/split-bill

Then write a *costs file*, which says what each unit, and each combination of units, would pay alone. The line with all of them is the bill, and a comment starts with `#` and a space. If you start with just the single units, the command lists the lines that are missing.

    $ cat examples/harbor.txt
    # Generators, security and trailers at the harbor: what each group would pay alone.
    Main = 9,000.00
    Second = 6,000.00
    Stunts = 5,000.00
    Main + Second = 12,000.00
    Main + Stunts = 11,500.00
    Second + Stunts = 9,000.00
    Main + Second + Stunts = 15,000.00

Give the command that file:

    $ out/split-bill examples/harbor.txt
    With these shares, no group pays more than it would alone.

    Unit            Share  Before rounding
    Main         6,833.34         6,833.33  + 1/3 cent
    Second       4,333.33         4,333.33  + 1/3 cent
    Stunts       3,833.33         3,833.33  + 1/3 cent
    Whole bill  15,000.00

    Group                Alone       Pays     Saves
    Main + Second    12,000.00  11,166.67    833.33
    Main + Stunts    11,500.00  10,666.67    833.33
    Second + Stunts   9,000.00   8,166.66    833.34
    Stunts            5,000.00   3,833.33  1,166.67
    Second            6,000.00   4,333.33  1,666.67
    Main              9,000.00   6,833.34  2,166.66

The first table has what each unit pays, in whole cents. The second has every group that could walk away from the bill, with the least happy first. A group that pays more than it would alone is marked "overcharged".

If no split can satisfy every group, the command shows why, and then prints the nucleolus all the same. Here and below, `...` stands for lines that are left out.

    $ out/split-bill examples/quarry.txt
    No split can satisfy every group. These groups' costs prove it:

    Group                Alone  Counted      Total
    Main + Second    10,800.00        1  10,800.00
    Main + Stunts    10,400.00        1  10,400.00
    Second + Stunts   8,200.00        1   8,200.00
    In all                               29,400.00

    Every unit is counted twice, so under any split these groups pay 2 x 15,000.00 = 30,000.00.
    That's 600.00 more than they'd pay alone, so at least one is overcharged.
    ...

## Testing a proposal
A proposal is a file with one line for each unit, such as `Main = 7,500.00`. With `--test`, the command says whether it passes, and sets it beside the shares that it would print itself.

    $ out/split-bill examples/harbor.txt --test examples/proposal.txt
    The proposal fails:
    - Main + Second would pay 500.00 less alone.

    Unit     Proposed  Nucleolus  Difference
    Main     7,500.00   6,833.34      666.66
    Second   5,000.00   4,333.33      666.67
    Stunts   2,500.00   3,833.33   -1,333.33
    In all  15,000.00  15,000.00        0.00
    ...

Whether the proposal passes or fails, a paragraph just before that table says what went wrong in rounding the nucleolus, exactly when a run without `--test` would. It's either this, with the worst overcharge:

    The exact shares satisfy every group, but every way of rounding them to cents overcharges one.
    The Nucleolus shares overcharge a group by 0.01.

or this:

    Every rounding of the exact shares overcharges a group, so the Nucleolus shares have moved a little further.

If no split can satisfy every group, the groups that prove it are shown there instead.

## Working out the costs from hire rates
In place of the costs, `--rates` takes a plan of the suppliers' rates and each unit's daily needs. This is examples/harbor-plan.txt:

    # Three days at the harbor.
    [Power]
    100 for 900.00
    250 for 1,800.00
    Main = 180 180 180
    Second = 0 90 90
    Stunts = 0 60 0

    [Security] shared
    1 for 400.00
    Main = 3 3 3
    Second = 0 2 2
    Stunts = 0 4 0

    [Permit] shared
    1 for 2,500.00
    Main = 1
    Second = 1
    Stunts = 1

An item starts with its name in brackets, and its lines follow in any order. `100 for 900.00` offers pieces of size 100, as many as wanted, at that price each per day. A line with `=` gives one unit's need on each day, from day 1. Every item lists all of the first item's units, but items may differ in their number of days, so a one-off fee has one. Sizes are whole numbers from 1 to 10000, and needs from 0 to 10000, written without commas.

Each day, a group needs the sum of its units' needs, or only the largest if the item is `shared`. It hires the cheapest pieces whose sizes add up to at least that. In a tie it takes the fewest pieces, then the most of the largest size, then of the next. Its cost is the total over all items and days.

The report is the same as for a costs file, also with `--test`, and is followed by what all the units hire together:

    $ out/split-bill --rates examples/harbor-plan.txt
    With these shares, no group pays more than it would alone.

    Unit            Share  Before rounding
    Main         7,900.00         7,900.00
    Second       3,600.00         3,600.00
    Stunts       2,200.00         2,200.00
    Whole bill  13,700.00
    ...

    Item      Day  Need  Hire                    Cost
    Power       1   180  1 x 250             1,800.00
    Power       2   330  1 x 250 + 1 x 100   2,700.00
    Power       3   270  1 x 250 + 1 x 100   2,700.00
    Security    1     3  3 x 1               1,200.00
    Security    2     4  4 x 1               1,600.00
    Security    3     3  3 x 1               1,200.00
    Permit      1     1  1 x 1               2,500.00
    In all                                  13,700.00

- `--hire "Main + Stunts"` prints only that table, for any group, so a producer can check a cost.
- `--costs` prints only a costs file, to edit when a real quote differs.

### Brackets, tabs and spaces in a plan
An item's name ends at the `]` that pairs with its opening `[`, so `[Lens [50mm]]` is good. Only `shared` may follow it. Unless the item is marked like that, its name can't have the word "shared", in any case, with no letter directly before or after it. So `[Security (shared)]` is refused, while `[Unshared power]` and `[Shared guards] shared` are good.

Needs can be pasted from a spreadsheet, with 0 for a day with no need. After a unit's `=`, every tab has to be followed by a need before the next tab or the line's end, so an empty cell is refused, even if it's the last. But an empty cell can't be seen once its tab is lost, as when an editor turns tabs into spaces, or the row's first cell is empty and has no tab before it. The later days then move forward.

Write a need with no space in it, as in `1200`. Only plain spaces and tabs may come between two needs, so a no-break space is refused there, though any kind of space may come before the first need or after the last. A need that starts with 0 and has more digits, such as the `050` of `1 050`, is refused too, though a size may start with 0. But nothing can tell `1 200` with a plain space from two days, so it's read as two.

## Keeping a long report short
With seven units, the table of savings has 126 groups. `--top N` keeps its first N, which are the least happy, and counts the rest:

    $ out/split-bill examples/harbor.txt --top 2
    With these shares, no group pays more than it would alone.

    Unit            Share  Before rounding
    Main         6,833.34         6,833.33  + 1/3 cent
    Second       4,333.33         4,333.33  + 1/3 cent
    Stunts       3,833.33         3,833.33  + 1/3 cent
    Whole bill  15,000.00

    Group              Alone       Pays   Saves
    Main + Second  12,000.00  11,166.67  833.33
    Main + Stunts  11,500.00  10,666.67  833.33
    Not shown: 4 more groups.

If any of those are overcharged, the line says so, as in `Not shown: 5 more groups, 2 overcharged.`

N has to be from 1 to 1000. The option works with `--rates` and `--test`, but not with `--hire` or `--costs`. Nothing else in the report changes. In particular, the groups that prove that no split can satisfy every group are all shown, even if there are more than N, since the proof needs each of them. There are at most seven.

## Exit codes
The exit code is 0 if the printed or proposed split adds up and overcharges no group, and 1 if it doesn't. `--hire` and `--costs` print no split, and give 0. Wrong input gives 2 and no report, and output that couldn't be written gives 3, even for `--help`. A closed pipe, as with `| head`, ends it quietly, and a shell shows 141.

## What's proved, and what's only tested
**The solver that finds the exact shares isn't proved. Its answer is checked on each run,** by checks that are proved right, and the command stops with a panic if one fails. So any answer that you get is the nucleolus, and gives equal shares before rounding to units that affect every cost identically. If it shows groups to prove that no split works, their costs do prove it.

**These are proved,** for every run that ends without a panic. The proofs start once a file's lines have been read and its names matched, and stop at the contents of each table's cells.
- The printed shares add up to the bill, and follow the rule on rounding in NOTES.md.
- Without `--test`, the report says that no group pays more than it would alone, or that no split can satisfy every group, exactly when that's true.
- A proposal passes exactly when it adds up to the bill and overcharges no group.
- With or without `--test`, you're told if the nucleolus in cents overcharges a group, or has moved further than rounding.
- Every cost, proposed share, need and price comes from its own line, and a file that leaves out a group or a unit is refused.
- Every group that could walk away is listed with what it pays and saves, or is counted if `--top` leaves it out.
- Each hire in a plan's report meets its need at the least price, and a group's hires add up to the cost that the split uses.
- Unless the output can't be written, the whole report is printed, and the exit code matches its verdict.

**The rest is only tested,** on examples and generated inputs. That includes:
- Reading the files and the options, matching names, and accepting all valid input. The rules on brackets, tabs and spaces are part of this.
- That the solver and the rounding always reach an answer, and that five cents is far enough to look for shares that satisfy every group.
- How amounts, hires and tables are written, and the other sentences and figures, such as "Before rounding", "Difference" and a proposal's list of faults.
- That `--test` never warns wrongly about the nucleolus, and that `--top` leaves the rest of the report the same to the letter.
- That a table of hires is for the right group, and that a plan gets the same split as the file that `--costs` prints for it.

The claims are stated in the terms of src/terms.stet and src/hire_terms.stet, and `stet prove --list-claims` lists them. NOTES.md has the rules that must always hold, and the smaller ones that this page leaves out.
