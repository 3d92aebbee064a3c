# Topiary

A profile viewer for finding the small function that's called from two hundred places. Paste
sampled call stacks, and reshape their tree until the scattered cost gathers in one spot. It runs
in the browser, with no server, and captures never leave it.

It's written in Stet, whose pages are experimental. It has only been tried in Chromium.

    stet run --watch    # serves it at http://127.0.0.1:8080, and needs Node 22.15 or later
    stet prove          # proves the claims
    stet test           # runs the tests, some of them in Chromium

## Using it

The page opens on a made-up capture. Press **Hoist** on the right to see the idea. The example
**Harbor, raw C++ names** has a function that goes by 309 names, which **Trim names** gathers.

For your own, press **Add a capture**, paste anywhere, or drop a file. It reads folded stacks, one
to a line, such as `main;Game::Update;AI::Think 42`. Select a function in the flame graph, the
outline or the table of functions, and take a step on it. `?` lists the keys.

| Step | Before | After |
|-|-|-|
| Dissolve `wrap` | `main;wrap;draw` | `main;draw` |
| Collapse `px!*` | `main;px!step;px!solve;hit` | `main;px!*;hit` |
| Fold `walk` | `main;walk;visit;walk;hash` | `main;walk;hash` |
| Fold all recursion | `a;b;a;b;a;b;hash` | `a;b;hash` |
| Hoist `hash` | `main;draw;hash;strlen` | `hash;strlen` |
| Absorb `hash` | `main;hash;strlen` | `main;hash` |
| Exclude `wait` | `main;wait;futex` | excluded |
| Trim offsets | `main+0x10;Hash(int) [clone .cold]` | `main;Hash(int)` |
| Trim names | `main+0x10;int Map<Id>::Find<Key>(Key) const` | `main;Map::Find` |
| Merge `*alloc*` into `Memory` | `main;Pool::alloc;malloc` | `main;Memory;Memory` |

Steps can be switched off, reordered, removed, undone, and shared as text. They're replayed on
whichever capture is open. **Upside down** starts the tree at what was running, and **Compare
with** takes a second capture through the same steps and shows what changed.

### The flame graph

**Blank width directly under a function's box is only ever the samples that end at that box.** This
is tested, and not proved.

- A gray, hatched **mark** fills the width of places that are too thin or too many to draw, directly
  under their caller or in the top row. Pointing at it says how many samples it stands for, and
  clicking it selects no function. The outline has those places, and zooming in may draw them.
- A place is too thin if it has under 1/2,000 of the graph's width. Past about 8,000 boxes, the
  narrowest branches are cut short, and end in a mark.
- The lit function's 2,000 heaviest places are drawn however thin they are, even under a mark.
  Nothing else is, so a blank under a mark means nothing.
- A double click selects and zooms in on the box that was under the pointer at its first click.
  Anywhere else, even on a mark, it deselects and zooms out.

### What the functions that you searched for cost together

While the search under **Functions** has a word in it and finds something, one line stays in view
above the rows. It says how many functions were found, and gives their figures together. It isn't a
function, and can't be selected.

- **Self** is the samples in which one of them was running.
- **Total** is the samples that have any of them. A sample counts once, even if one of them calls
  another, so this can be less than the sum of the rows.
- **Places** is the sum of the rows' places.
- In a comparison, **Before** is their total in the baseline, counted in the same way, and **Change**
  is the difference. A function that's only in the baseline counts as found.

These must always hold, and are tested:

- The line is for exactly the functions that the search finds, even those that are out of view.
- Searching never changes the steps, the tree or the excluded count.

### Gathering a function that goes by many names

The last three steps rename functions, and are under **Add a step**. Functions that end up with one
name are one function, and later steps see the new names. Each moves the samples in which it changed
a name.

- `trim offsets` drops every ending that's `+0x` and hex digits, or ` [clone …]`.
- `trim names` drops those too. It also drops each `<…>` and `(…)`, any `const`, `volatile`, `&` or
  `&&` after a parameter list, and the return type of a function that had `<…>(…)`, though not a
  module in front. Brackets stay whole if they begin the name, or follow a space, `::`, `!` or a
  backtick. An operator keeps its signs, and loses its template arguments even after a space. A name
  whose brackets don't pair up loses only its endings. Neither trim leaves a name empty.
- `merge *alloc* into Memory` renames every function that matches the pattern. That has to match the
  whole name, with the same capitals, and only `*` is special: it stands for any characters, or none.
  The new name is what follows the last ` into `, and may be a function that's already there. The
  pattern and the name can't be empty, and the name can't have a semicolon. As you type it, the page
  says how many of the tree's functions match.

**Made from** comes after Called by and Time goes to. It lists the names that the selected function
had in the capture, unless that's only its own. Each sample of its total is charged to the captured
name of its outermost call that the steps left, and a collapsed frame counts as the call that
entered the library.

**Worth a look** suggests Trim names first, whenever that would join two or more of the tree's
functions into one with at least 3% of the tree. It names the one that joins the most. A tie goes to
the heaviest, and then by name.

Where that doesn't settle a name:

- Only `<>` and `()` are brackets. Each `<` and `>` counts unless it's an operator's sign, so
  `f<(1>2)>()` and a name with a bare `->` don't pair up.
- A return type is all that's before the last space ahead of the function's name, with any `*` or `&`
  just after it. Spaces in an operator's name, in `{…}` and in `` `anonymous namespace' `` don't
  count. A function that isn't a template keeps its return type, as in `void Map::Find`.
- A module runs to the first `!` or backtick, and may have spaces. So `void game!Load<int>()` keeps
  its `void`. A sign doesn't count in brackets or in an operator, at the start, or after a space or
  `::`.
- Brackets that stay aren't a parameter list or template arguments, so `f (int) const` is unchanged.
- The rules are for C++. Go's `main.(*Server).Run` becomes `main..Run`, so use Trim offsets there.
- A trim also drops any ending that it uncovers, and any space that it leaves at either end.
- Spaces around a merge's pattern and its name are dropped, and ` into ` is in small letters.

These must always hold, and are proved, as the next section says:

- Renaming changes only names. It never excludes a sample, or adds, drops or reorders a call.
- A function's Made from list adds up to exactly its total, after any steps.
- A sample counts once in a joined function's total, however many of its old names the sample had.

## The rules

These three are proved, for every capture and every list of steps. The files that hold the claims are
named in brackets, and are in site/src/rules. A *place* is one row of the outline: a function, reached
by one chain of calls.

1. **Every sample is in the tree exactly once, or in a stated excluded count,** whichever way up
   the tree is. A place's self count is exactly the samples that the steps put there, and its total
   adds those under it. No place is repeated or empty. "In the tree" and "Excluded" add up to
   "Captured". Each step is charged with just the samples that it moved or excluded, and the steps'
   exclusions and "No stack" add up to "Excluded" (`accounting`, `replay`, `tree`, `shape`, `recipe`).
2. **A recursive function is charged once per sample.** A function's total is exactly the samples
   that it appears in after the steps, and its self time those in which it's running. Called by
   charges each of them to the caller of its outermost call, or to the top of the tree. Time goes to
   charges each to the callee of its innermost call, or to its own code. So both lists add up to the
   total. The table has one row for each function, with that function's figures (`costs`, `ranking`).
3. **Removing a step gives the same tree as never having applied it.** So does switching it off
   (`recipe`).

It's also proved that:

- The tree has each place once, under its own caller, heaviest first. The order that the outline is
  drawn from has each place once, under its caller, and no row can be given another's figures. A
  function's list of places has them all, once each and heaviest first (`tree`, `atlas`).
- Collapsing, folding and absorbing never exclude a sample, and hoisting excludes just the samples
  without the function. Taking a step twice in a row gives the same tree as taking it once (`steps`).
- Folding never makes up a call. Folding all recursion leaves no run of calls twice in a row, leaves
  a stack with no recursion alone, and changes no function's total or self time (`steps`).
- A renaming step leaves each call where it was, so it excludes no sample, and neither trim makes a
  name empty. A joined function has each sample once (`steps`, `trimming`, `costs`).
- After any steps, a function's Made from list adds up to its total. Each name in it has just the
  samples in which that was the captured name of the outermost call that the steps left (`costs`).
- For any functions that a search finds, their line's Self is exactly the samples in which one of
  them was running, and its Total and Before exactly those that have any of them. So its Total is
  never more than the tree, or less than its Self or any of the rows' totals. Its Places is the sum
  of theirs, and its Change is Total less Before (`ranking`, `costs`). Which functions the search
  finds, and how many the line says they are, is only tested.
- A branch that you opened or closed stays so through any step that leaves its chain of calls in the
  tree. The zoom and the selection stay on their chains too, unless you go back to a list of steps
  that had others (`bookmarks`, `shape`). It's only tested that a click records the right place, where
  a moved place goes, and that the order of the lines decides nothing.
- The stacks that are read are in the order of their lines, and have at most 10^15 samples
  (`folded`).

The proofs stop in four places:

- **They start from the stacks that were read.** That no line is missed, and that each is read as the
  right stack, is only tested. A comment, or a line that couldn't be read, is in none of the counts,
  not even "Captured".
- **They take trimming and matching on trust.** What a name is trimmed to, and whether it matches a
  pattern, is only tested. Apart from those, what each step does to a stack is written out in
  meaning.stet, which shares no code with the steps.
- **They end at counts of samples.** The percentages are only tested. So is that the page gives the
  proved functions the right capture and steps, works the tree out again after each change, and
  draws what they return.
- **They don't rule out a panic or running out of memory,** which a very large capture can cause.
  Indexes and sums are checked as the page runs, and so is that no two saved steps have the same id.

The rest is only tested:

- On generated captures: reading and writing stacks, the outline's rows and the order of siblings
  in them, and the flame graph's boxes, marks and blanks. A plain model of all ten steps and of Made
  from is a second opinion on meaning.stet, and another checks the line for the found functions.
- By examples and on generated names: what each trim makes of a name, and which library it's in.
  Against a plain model, on every short pattern and name: what a pattern matches.
- On generated names and edits: that typing a step's title takes that step, and that no edit, Undo
  or Redo gives one step's id to another.
- On drawn runs of edits, reloads and new tabs: that each of three tabs has the steps, the Undo and
  the Redo that a plain model gives it.
- On drawn runs of adding, choosing, comparing, deleting, reloads and new tabs: that a tab asks
  about just the large captures that it should.
- On drawn runs of opening, selecting, zooming, searching and sorting: that the panels show the same
  after each kind of detour.
- On generated captures and steps: that a step keeps each place that's still there, and does the same
  with the lines reversed.
- On drawn double clicks: that each selects and zooms in on the box that the caption named.
- By examples: steps as text, the count of a merge's matches, pasting, the suggestions, comparing
  captures, saving and the keyboard.
- All that's drawn. Page tests read back the outline, the tables, the counts and the graph's pixels,
  and check after each event that the tree and the excluded count add up to the capture.

### Tabs

**A tab's steps change only by what's done in that tab.** This is tested, and not proved.

- Each tab has its own steps, its own Undo and Redo, and its own capture open. The captures
  themselves are saved in the browser, and shared by all tabs.
- A reload keeps the tab's steps, though not its Undo and Redo.
- A new tab starts with a copy of the list that was last changed in any tab, even a closed one. The
  copy is then its own, whether or not it's edited. A duplicated tab may have its original's list.
- Undo and Redo are changes. Opening or reloading a tab isn't one, and nor is an edit that leaves
  the steps as they were.
- **Only the list that was last changed is sure to outlive its tab.** To keep another, copy it from
  Steps as text.

### Large captures

**A saved capture that's too large to open never keeps you from your other captures.** This is
tested, and not proved.

- **A tab asks before it opens a saved capture of over 5 MB** (5,000,000 bytes), or compares with one.
  It names the capture, and you can open it anyway, delete it or open another. Nothing is deleted
  unasked, and your steps are kept.
- It doesn't ask about a capture that you've added or agreed to in that tab, until it's reloaded.
- No capture is refused for its size, so one that you add or agree to can still crash its tab.
- Every saved capture takes memory in every tab, two or three times its size, even if it's never
  opened.
- A deleted capture can be brought back for only about ten seconds.
- A huge paste that isn't a capture stalls the page, for about 20 seconds at 20 MB. As a file, it's
  refused at once.

### Keeping your place

**Looking at something else, or resizing the window, never changes a figure or loses your place.**
This is tested, and only the part about a step that's listed above is proved.

- The branches that you opened or closed, and the flame graph's zoom, stay as you left them. Each
  way up has its own. They last through a visit to Functions, turning over and back, any change of
  the window's size, and a step that excludes everything and is then undone.
- The selected place, and the search and the sorting under Functions, last through the same things.
- **A place whose chain of calls is still there after a step keeps its branch, zoom and selection.**
  The order of a capture's lines never decides whether a step keeps your place.
- A place that a step moves, as Dissolve does to the function's callees, takes those three to
  wherever most of its samples went. But it doesn't open or close a place that was there already, or
  one that it makes up no more than half of.
- If the selected place goes, the function's heaviest stands in, or on a tie the first in the
  capture. Going back to an earlier list of steps brings back the zoom and the selected place that
  it had, unless you've chosen others since.
- A branch with a tenth of the tree opens by itself, unless you closed it. If you never opened or
  closed it, it also closes when a step leaves it less.
- Selecting a function opens the way to it, even through a branch that you closed. When a step,
  turning over or another capture puts the selection somewhere new, the way opens too, but your
  closed branches stay closed. Opening the one that hides the selection scrolls to it.
- Opening another capture starts the branches and the zoom afresh. Starting or ending a comparison
  gives the table its usual order, and clears its search. A reload keeps none of this.
- How far a panel is scrolled isn't kept, and nor is where a divider was dragged to. The outline
  comes back scrolled to the selection.

### Where the brief was silent

- Hoisting excludes the samples that never reach the function, and starts at its outermost call.
- Dissolving a function that has no caller excludes its self time, which has nowhere to go.
- Folding one function drops what lay between its calls.
- Folding all recursion reads a chain from the outermost call in. When a function is entered again,
  the chain so far is cut back to that function's latest call, but only if each function that would
  be cut off is also above that call. So `a;b;a;b;a;b` becomes `a;b`. It also takes out a cycle
  that's made only once, so `scope;update;lock;scope;lock` becomes `scope;update;lock`. But
  `scope;update;scope;think` stays, since a wrapper that's used at two levels would otherwise hide
  real work.
- Upside down is a way of looking and not a step, so "callers" always means callers.
- Every share is out of the whole capture, so excluding samples never inflates one.
- A library is a prefix: a module such as `physx!` or ``libc` ``, as trimming reads one, or else the
  outermost namespace. A name that begins with a template or with `` `anonymous namespace' `` has no
  such namespace. As text, a step can collapse any prefix.
- Where names have return types, Trim names has to come before Collapse. Collapse `std::*` leaves
  `void std::sort<int*>(int*, int*)` as it is.
- A count with no names is excluded as "No stack". A line with no whole count can't be counted at
  all, so the page says how many there were, and quotes the first few. A capture may have up to
  10^15 samples.
- Only a line's last number is its count, so `main;Draw 10 25` is 25 samples of `Draw 10`.
- A line that begins with `# ` is a comment, even if it ends in a number.
- A line ends in LF, CR LF or CR, and byte order marks are dropped, so files can be joined.
- A paste on the page replaces stacks that were left in the closed dialog. Escape discards a script,
  and a reload discards both.
- A paste of over 500 KB is added at once, with any stacks that are around it in the dialog's field.
- A downloaded line that would begin with `# ` has a tab for that space, so it isn't a comment. The
  name has the tab when it's read back.
- Where the table of functions is too narrow for Function, Self and Total, as on a phone, it shows
  shares without their counts. Later columns may still have to be scrolled to.
- The outline indents 25 levels, and numbers the levels from there down.
- As text, `fold` and `fold all recursion` are the same step. `fold all recursion;` is for a function
  of that name.
- A function that a step renames is no longer selected, and its branches open or close afresh.
- The suggestion to trim needs 3% of the tree, but gives its share of the capture, as all shares do.
- Picking a merge that has no name yet fills in the field, and takes no step.
- A comparison is in samples, so both captures should cover as much time.

The work is done on the page's own thread. A 25 MB capture of 30,000 stacks takes 3 to 4 seconds
to open, 1.5 to 3 for each step and about 4 to turn over. A renaming step takes about as long as
any other. A key in the search takes under 0.1 seconds on a 22 MB capture with a few thousand
functions, and up to 0.25 on one with 100,000.

## The code

In site/src, rules/ has the plain functions and their claims, with the longer proofs in
rules/proofs/. state/ has what the page remembers, views/ has what it draws, and examples/ makes up
the three captures.

It uses Stet's look, tree_view, data_table, sortable, panes, undo, uploads, icons and widgets. Three
parts were left out. extra/zoomable scales a picture, while a flame graph has to be laid out again
for the box that's zoomed into. extra/diff_view compares text and not counts. And extra/code_view's
field keeps Tab until Escape is pressed, which closes a dialog, so captures and steps are typed in
plain fields.
