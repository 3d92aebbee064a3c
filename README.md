# Topiary

Topiary is a profile viewer for finding the small function that's called from two hundred places.
In an ordinary call tree, each of those calls looks harmless. Here you paste sampled call stacks,
and reshape their tree step by step until the scattered cost gathers in one spot. It runs in the
browser, with no server, and your captures never leave it.

To start it, run `stet run --watch` and open http://127.0.0.1:8080. That needs Node 22.15 or later.
It's written in Stet, whose pages are experimental, and it has only been tried in Chromium.

## Finding a scattered cost

A *capture* has one stack on each line: its functions from the outermost in, and then how many
samples it had. Press **Add a capture**, paste these lines and press **Add**. If any steps are
listed on the left, press **Remove all steps**.

    main;Update;Scope;Think;Hash 12
    main;Update;Scope;Think 18
    main;Update;Scope;Walk;Walk;Hash 10
    main;Draw;Scope;Layout;Hash 8
    main;Draw;Scope;Layout 24
    main;Wait 28

The page draws the tree as a flame graph and as an outline. Each row of the outline is a *place*,
which is a function reached by one chain of calls. `Hash` has three places, and none has more than
12 of the 100 samples. Type each of these steps into **Add a step**, and press Enter.

1. `dissolve Scope` takes out a wrapper. The list of steps says "Moves 72 samples".
2. `fold Walk` makes the recursion one call, and says "Moves 10 samples".
3. `hoist Hash` gathers every call to `Hash` at the top, and says "Moves 30, excludes 70".

The outline now has just one row, `Hash`, with 30.0%. Under Samples, 30 are in the tree and 70 are
excluded, which makes the 100 that were captured.

To see who makes those calls, switch the last step off and press **Upside down**. The tree then
starts at what was running. `Hash` comes first with 30.0%, and under it are `Think` with 12.0%,
`Walk` with 10.0% and `Layout` with 8.0%.

You can also select a function in the graph, the outline or the table under **Functions**, and take
a step from the panel on the right. With nothing selected, **Worth a look** suggests some. The page
comes with three made-up captures to try them on, and `?` lists the keys.

## What's proved, and what's only tested

These three rules are proved, for every capture and every list of steps. The names in brackets are
the files in site/src/rules that have the claims.

1. **Every sample is in the tree exactly once, or in a stated excluded count,** whichever way up the
   tree is. A place's self count is exactly the samples that the steps put there, and its total adds
   those under it. No place is repeated or empty. Each step is charged with just the samples that it
   moved or excluded, and those exclusions and "No stack" add up to "Excluded" (`accounting`,
   `replay`, `tree`, `shape`, `recipe`).
2. **A recursive function is charged once per sample.** A function's total is exactly the samples
   that it appears in after the steps, even if they joined it from several names. Its self time is
   those in which it's running. Called by, Time goes to and Made from each share out exactly that
   total. The table has one row for each function, with that function's figures (`costs`,
   `breakdowns`, `ranking`).
3. **Removing a step gives the same tree as never having applied it.** So does switching it off
   (`recipe`).

These are proved too:

- Each step does to a stack what meaning.stet says, and taking it twice in a row is the same as
  taking it once. Collapse, Fold and Absorb never exclude a sample, and Hoist excludes just those
  without the function (`steps`).
- Folding never makes up a call. Fold all recursion leaves no run of calls twice in a row, leaves a
  stack with no recursion alone, and changes no function's total or self time (`steps`).
- Renaming never excludes a sample, or adds, drops or reorders a call, and neither trim makes a name
  empty (`steps`, `trimming`).
- The tree lists each place once, under its own caller, heaviest first. The order that the outline
  is drawn from has each place once, under its caller, and no row can be given another's figures. A
  function's list of places has them all, once each and heaviest first (`tree`, `atlas`).
- For whichever functions a search finds, their line has the figures that are described below. So
  its Total is never more than the tree, or less than its Self or any row's total (`ranking`).
- A branch that you opened or closed stays so through any step that leaves its chain of calls in the
  tree. The zoom and the selection stay on their chains too, unless you go back to a list of steps
  that had others (`bookmarks`).
- The stacks that are read are in the order of their lines, and have at most 10^15 samples
  (`folded`).

**Everything else is only tested.** In particular, the proofs stop in these places:

- They start from the stacks that were read, so reading each line rightly is only tested.
- They take on trust what a name is trimmed to, whether it matches a pattern, and which functions a
  search finds and counts.
- They end at counts of samples. The percentages and all that's drawn are only tested, and so is
  that the page gives the proved functions the right capture and steps after each change.
- They don't say that a click records the right place, or where a place goes when a step moves it.
- They don't rule out a panic or running out of memory. Indexes and sums are checked as the page
  runs, and so is that no two saved steps have the same id.

Plain models give a second opinion on all ten steps, Made from, patterns, the search's line and each
tab's steps. Generated captures or runs of clicks try reading and writing stacks, the outline, the
graph's boxes and blanks, double clicks, keeping your place and the question about large captures.
The rest is tested by examples, including the one above. After each event, the page tests check that
the tree and the excluded count add up to the capture.

## Captures

You can also paste anywhere on the page, or drop a file on it. Captures are saved in the browser.

- Only a line's last number is its count, so `main;Draw 10 25` is 25 samples of `Draw 10`. A count
  with no names is excluded as "No stack". A capture may have up to 10^15 samples.
- A line that begins with `# ` is a comment, even if it ends in a number. A line with no whole count
  can't be read, so the page says how many there were and quotes the first few. Neither kind is in
  any count, not even "Captured".
- A line ends in LF, CR LF or CR, and byte order marks are dropped, so files can be joined.
- Stacks that you leave in the dialog stay there until a reload, or until a paste on the page
  replaces them.
- A paste of over 500 KB is added at once, under any name that's in the dialog. If it's made in the
  dialog's field, the stacks around it are added too. Otherwise they stay there.
- A deleted capture can be brought back for about ten seconds.
- In the downloaded stacks, a line that would begin with `# ` has a tab for that space, so that it
  isn't a comment. The name has the tab when it's read back.

### Large captures

**A saved capture that's too large to open never keeps you from your other captures.** A tab asks
before it opens, or compares with, a saved capture of over 5 MB (5,000,000 bytes). It names the
capture, and you can open it anyway, delete it or open another. Your steps are kept, and nothing is
deleted unasked. A tab doesn't ask about a capture that you've added or agreed to there, until it's
reloaded.

No capture is refused for its size, so one that you add or agree to can still crash its tab. Every
saved capture takes two or three times its size in every tab's memory, even if it's never opened.

The page waits while it works. A 25 MB capture of 30,000 stacks takes up to 4 seconds to open or to
turn over, and up to 3 for each step. A key in the search takes under 0.1 seconds with a few
thousand functions, and up to 0.25 with 100,000. A 20 MB paste that isn't a capture stalls the page
for about 20 seconds, though as a file it's refused at once.

## Steps

| Step | Before | After |
|-|-|-|
| Dissolve `wrap` | `main;wrap;draw` | `main;draw` |
| Collapse `px!*` | `main;px!step;px!solve;hit` | `main;px!*;hit` |
| Fold `walk` | `main;walk;visit;walk;hash` | `main;walk;hash` |
| Fold all recursion | `a;b;a;b;a;b;hash` | `a;b;hash` |
| Hoist `hash` | `main;draw;hash;strlen` | `hash;strlen` |
| Absorb `hash` | `main;hash;strlen` | `main;hash` |
| Exclude `wait` | `main;wait;futex` | excluded |
| Trim offsets | `main+0x10;Hash(int) [clone .cold]` | `main;Hash(int)` |
| Trim names | `main+0x10;int Map<Id>::Find<Key>(Key) const` | `main;Map::Find` |
| Merge `*alloc*` into `Memory` | `main;Pool::alloc;malloc` | `main;Memory;Memory` |

Steps can be switched off, reordered, removed and undone, and they're replayed on whichever capture
is open. Upside down is a way of looking and not a step, so "callers" always means callers.

- **Dissolve** excludes the self time of a function that has no caller, since that has nowhere to go.
- **Hoist** starts at the function's outermost call, and excludes the samples that never reach it.
- **Fold** drops whatever lay between the function's calls.
- **Fold all recursion** reads a chain from the outermost call in. When a function is entered again,
  the chain is cut back to its latest call, but only if each function that would be cut off is also
  above that call. So `scope;update;lock;scope;lock` becomes `scope;update;lock`. But
  `scope;update;scope;think` stays, or a wrapper that's used at two levels would hide real work.
- **Collapse** takes a library, which is a prefix of names. The page offers the name's module, as
  defined below, or else its outermost namespace. A name that begins with a template or with
  `` `anonymous namespace' `` has no such namespace. Where names have return types, take Trim names
  first, since `std::*` doesn't match `void std::sort<int*>(int*, int*)`.

**Steps as text** lets you copy the list or paste someone else's. There a step can collapse any
prefix. `fold` is short for `fold all recursion`, and `fold all recursion;` is for a function of
that name. Escape or a reload discards what you've typed there.

### Renaming

The two trims and Merge gather a function that goes by many names. They're under Add a step.
Functions that end up with one name are one function, and later steps see the new names. A renaming
step moves the samples in which it changed a name.

**Merge** renames every function that matches its pattern, and says how many do as you type. The
pattern has to match the whole name, with the same capitals. Only `*` is special, and it stands for
any characters or none. The new name is what follows the last ` into `, in small letters, and may be
a function that's already there. Spaces around the pattern and the name are dropped. Neither can be
empty, and the name can't have a semicolon. Picking a merge that has no name yet just fills in the
field.

**Trim offsets** drops every ending that's `+0x` and hex digits, or ` [clone …]`. Either trim also
drops any ending that it uncovers, and any space that it leaves at either end.

**Trim names** drops those endings, each `<…>` and `(…)`, and any `const`, `volatile`, `&` or `&&`
after a parameter list. Its rules are for C++. Go's `main.(*Server).Run` would become `main..Run`,
so use Trim offsets there.

- A function that had `<…>(…)` also loses its return type, but any other keeps it. The return type
  runs from the module to the last space before the function's name, with any `*` or `&` just after
  that. Spaces in an operator's name, in `{…}` and in `` `anonymous namespace' `` don't count.
- A *module*, such as `physx!` or ``libc` ``, runs to the first `!` or backtick, and stays. It may
  have spaces, so `void game!Load<int>()` keeps its `void`. A sign doesn't count in brackets or in
  an operator, at the start, or after a space or `::`.
- Brackets stay whole if they begin the name, or follow a space, `::`, `!` or a backtick. They then
  aren't parameters or template arguments, so `f (int) const` is unchanged.
- An operator keeps its signs, and loses its template arguments even after a space.
- A name whose brackets don't pair up loses only its endings. Only `<>` and `()` are brackets. Each
  `<` and `>` counts unless it's an operator's sign, so `f<(1>2)>()` and a bare `->` don't pair up.

Worth a look suggests Trim names first, whenever that would join two or more of the tree's functions
into one with at least 3% of the tree. It names the one that joins the most. A tie goes to the
heaviest, and then by name.

### Tabs

**A tab's steps change only by what's done in that tab.** Each tab has its own steps, its own Undo
and Redo, and its own capture open, though all share the saved captures. A reload keeps the steps,
but not Undo and Redo.

A new tab starts with its own copy of the list that was last changed in any tab, even a closed one.
A duplicated tab may have its original's list instead. Undo and Redo count as changes, but opening
or reloading a tab doesn't, and nor does an edit that leaves the steps as they were. Only that last
list is sure to outlive its tab, so to keep another, copy it from Steps as text.

## Reading the figures

Every share is out of the whole capture, even in a suggestion, so excluding samples never inflates
one. Three lists share out the selected function's total, in this order:

- **Called by** charges each sample to the caller of the outermost call, or to the top of the tree.
- **Time goes to** charges it to the callee of the innermost call, or to the function's own code.
- **Made from** charges it to the name that the capture had for the outermost call that the steps
  left. A collapsed frame counts as the call that entered the library. The list is left out if it
  would have only the function's own name.

**Compare with** takes a second capture, the *baseline*, through the same steps. Before is a
function's total there, and Change is its Total less Before. Those are in samples, so both captures
should cover as much time.

While the search under Functions has a word in it and finds something, one line stays in view above
the rows. It counts exactly the functions that were found, even those that are out of view or only
in the baseline, and it can't be selected. Its Self is the samples in which one of them was running,
and its Places is the sum of theirs. Its Total and Before are the samples that have any of them, so
they can be less than the sum of the rows. Searching never changes the steps, the tree or the
excluded count.

Where the table is too narrow for Function, Self and Total, as on a phone, it shows shares without
their counts. You may still have to scroll to later columns. The outline indents 25 levels, and
numbers the levels from there down.

### The flame graph

**Blank width directly under a function's box is only ever the samples that end at that box.**

- A gray, hatched *mark* fills the width of places that are too thin or too many to draw, directly
  under their caller or in the top row. Pointing at it says how many samples it stands for, and
  clicking it selects no function. The outline has those places, and zooming in may draw them.
- A place is too thin if it has under 1/2,000 of the graph's width. Past about 8,000 boxes, the
  narrowest branches are cut short, and end in a mark.
- The selected function is lit in orange, or else the scattered one in Worth a look is. Its 2,000
  heaviest places are drawn however thin they are, even under a mark. Nothing else is, so a blank
  under a mark means nothing.
- A double click selects and zooms in on the box that was under the pointer at its first click.
  Anywhere else, even on a mark, it deselects and zooms out.

## Keeping your place

**Looking at something else, or resizing the window, never changes a figure or loses your place.**
Your branches, zoom, selection, search and sorting all last through a visit to another list, turning
over and back, and a step that excludes everything and is then undone. Each way up has its own
branches and zoom.

A branch with a tenth of the tree opens by itself, and closes if a step leaves it less, unless
you've opened or closed it yourself. Selecting a function opens the way to it, even through a branch
that you closed. When a step, turning over or another capture puts the selection somewhere new, the
way opens too, but your closed branches stay closed. Opening the one that hides the selection
scrolls to it.

**A place whose chain of calls is still there after a step keeps its branch, zoom and selection.**

- A place that a step moves, as Dissolve does to the function's callees, takes those three to
  wherever most of its samples went. But it doesn't open or close a place that was there already, or
  one that it makes up no more than half of.
- If the selected place goes, the function's heaviest stands in, or on a tie the first in the
  capture. Going back to an earlier list of steps brings back the zoom and the selected place that
  it had, unless you've chosen others since.
- A function that a step renames is no longer selected, and its branches open or close afresh.
- Apart from that tie, the order of a capture's lines shouldn't decide any of this, but **there's
  one rare miss.** Add `main;w;a 5`, `main;a;c;a 5` and `main 1000`, select `a` directly under
  `main`, and take Dissolve `w`. The branch `c` opens, though with the first two lines swapped it
  stays closed.

Opening another capture starts the branches and the zoom afresh. Starting or ending a comparison
gives the table its usual order, and clears its search. A reload keeps none of your place. The page
never keeps where a divider was dragged to, or how far a panel was scrolled, though the outline
comes back scrolled to the selection.

## Working on the code

`stet prove` proves the claims, and `stet test` runs the tests, some of them in Chromium. In
site/src, state/ has what the page remembers, views/ has what it draws, and examples/ makes up the
three captures. Each file's tests are beside it, and helpers.tests has what they share.

rules/ has the plain functions and their claims, with the longer proofs in rules/proofs/. To follow
a capture to the screen, read `folded`, `replay`, `tree` and `atlas` there, and then
state/profile.stet, which connects them. `meaning` and `charges` say what the steps and the costs
should be, so keep them, and the tests' plain models, apart from the code that they check. The top
of `bookmarks` says why a place has a node, a key and a chain.

The page uses Stet's look, tree_view, data_table, sortable, panes, undo, uploads, icons and widgets.
Three parts were left out. extra/zoomable scales a picture, while a flame graph has to be laid out
again for the box that's zoomed into. extra/diff_view compares text and not counts. And
extra/code_view's field keeps Tab until Escape is pressed, which closes a dialog, so captures and
steps are typed in plain fields.
