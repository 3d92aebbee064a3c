# Reviews

The five bugs below have since been fixed, and the owner has settled the questions. README.md says
what holds today.

## 2027-01-09, of daabbed

Two bugs. No figure was found to be wrong.

### What was tried

All of it was on the built page, in Chromium.

- 25 drawn pairs of captures with odd names, against a model written for this review. All ten steps
  were drawn, and then removed, switched and turned over. The counts of samples, the table's rows and
  the search's line agreed, with and without a comparison.
- Trim names on 36,582 real C++ symbols, against `c++filt -p` with the brackets taken out. Only one
  differed, a conversion to a member pointer, and there it follows README.md.
- The ticket's cases 1, 2 and 5, odd searches, phone sizes, and a step's key typed in the search, a
  dialog or a menu. Double clicks, dragging steps, Undo, and deleting a baseline in another tab.
- Large pastes, the same file twice, a folder, UTF-16, a stray byte and full storage.
- 10^15 samples, a stack 20,000 deep, 200,000 functions, and captures of 22 to 300 MB. README.md's
  times for 25 MB hold, and with 21 steps a step takes about 4 seconds.

### Bug 1: a capture that's too large can lock a person out of the page for good

This needs a very large capture, and a step that shrinks it while it's added.

**Input.** Add any small capture, and take `absorb main`. Drop the 150 MB file that this writes,
which opens in 7 seconds. Wait 15 seconds, and remove the step.

```python
import random
r = random.Random(3)
callees = [[r.randrange(3000) for _ in range(6)] for _ in range(3000)]
size = 0
with open("large.txt", "w") as file:
    while size < 150e6:
        at, chain = 0, ["main"]
        for _ in range(r.randrange(15, 50)):
            at = callees[at][min(5, int(r.expovariate(2.0)))]
            chain.append(f"f{at}")
        size += file.write(f"{';'.join(chain)} {r.randrange(1, 9)}\n")
```

**Right answer.** The tree, or else a refusal. README.md's only limit is 10^15 samples, and this has
3.6 million. Even if this tab runs out of memory, the next should open, so that the large capture can
be deleted and the other saved ones reached.

**What it did.** The tab crashed after 65 seconds. Two new tabs each opened on that capture and
crashed after about 68, and so did a third after the browser was restarted. The small capture was
then out of reach, and clearing the site's data would delete it.

### Bug 2: excluding one small function closes branches, and loses the zoom and the selected place

**Input.** Add this capture. Open `small` and `inner` in the outline, zoom in on `small`, deselect,
and take Exclude `wait`.

    main;small;wait 1
    main;small;inner;leaf 4
    main;big 95

**Right answer.** The rows are `main`, `big`, `small`, `inner` and `leaf`, and the graph is still on
`small`. README.md says that the branches and the zoom "stay as you left them". Its exceptions are
another capture, a reload and a renamed function, and here `main;small` is still there. The page
gives just this answer if the first two lines are swapped, which is the same capture.

**What it did.** The rows were `main`, `big` and `small`, and the graph zoomed out. Undo brought both
back. Two more forms of it:

- On that capture, close `main` and take Exclude `wait`. `main` opens again.
- Add `main;small;hash;wait 1`, `main;small;hash 4` and `main;big;hash 95`. Select `hash`, go to its
  second place, and take Exclude `wait`. The selection jumps to the first, though the second is
  still there with 4 samples.

### For the owner to decide

Each was seen, and could be meant.

- **Should the page refuse a capture that's too large?** It states no limit on size. A 300 MB capture
  crashed the tab as it opened, and a 60 MB one with short names did when it was turned over. A new
  tab worked after both. At 22 MB, short names take 11 seconds to open and 15 to turn over.
- **Should a line that ends in two numbers get a warning?** `main;Draw 10 25`, as a differential flame
  graph's file has it, is read as 25 samples of a function `Draw 10`. `main;Draw 1 200` is 200 samples
  of `Draw 1`. Nothing says so, though `1,200` is reported.
- **Should Collapse see past a return type?** Collapse `std::*` leaves `void std::sort<int*>(int*, int*)`
  and `void std::swap<int>(int&, int&)` as they are, so `std::*` is charged too little. Trim names
  has to come first, and nothing says so.
- **Should a deleted capture be kept for longer?** One click deletes it, and "Bring it back" had gone
  when I looked 30 seconds later. A pasted capture may have no other copy.
- **Should "Use these steps" do nothing if the text is unchanged?** It discards Redo, and adds an Undo
  that changes nothing.

## 2027-01-09, of 1b7a98d

Three more bugs: two in the flame graph, and one in the Collapse that's offered. No figure was found
to be wrong. The code is as it was for the review above, so its two bugs are still open.

### What was tried

All of it was on the built page, in Chromium, at 1500 by 950 pixels unless another size is given.

- 30 drawn captures with odd names and up to four steps, against a model written for this review.
  Called by, Time goes to, Made from, each step's counts, the downloaded stacks, the steps as text
  and the table's sorting all agreed. The trims and Fold all recursion weren't drawn.
- About 10,000 random clicks, keys, scrolls and resizes, down to a phone's width. Nothing panicked,
  and the samples always added up.
- The flame graph: hovering, clicking and double-clicking, either way up, scrolled, and with many
  boxes.
- The ticket's cases 3, 4 and 6, MSVC's names, the right-click menu, and keys in the list of captures.
- Reloading or closing the tab just after adding 22 MB, which lost nothing. A large paste between
  non-ASCII lines, a large paste that isn't a capture, and 93 saved captures.

### Bug 1: the flame graph leaves out a third of a capture, and doesn't say so

**Input.** Add this capture, which is the spec's case of one function that's called from two hundred
places. Its stacks are 31 deep.

```python
for i in range(1, 201):
    print(f"main;System{i};{'call;' * 28}hash 10")
```

**Right answer.** 200 boxes under `main`, each 4 pixels wide, which fill its width. `main` has no self
time, and the outline lists all 200 at 0.5%. If the graph can't draw them all, it should show that
some are left out. Neither README.md nor the help gives a limit.

**What it did.** It drew 134 of them. The left third of the graph was blank from `main` down, which in
a flame graph says that `main` spends a third of the time in its own code. The 66 that were missing
were as wide as the others, and pointing at their places found nothing. It doesn't take a tie: with
counts of `100 + i`, the right 22% was blank.

### Bug 2: a double click in the flame graph can select and zoom in on another function

**Input.** Add this capture, and double-click the middle of the wide `Solve` box, in the fourth row.

    main;Update;Physics;Solve;hash 6000
    main;Draw 3999
    main;Draw;walk;walk;walk;walk;walk;walk;walk;walk;walk;walk;walk;walk;walk;walk;Solve 1

**Right answer.** `Solve` is selected and zoomed in on. The caption names it under the pointer, and
the page says "Click a box to select it, or double-click to zoom."

**What it did.** With the pointer still, and 150 ms between the clicks, it selected `hash` and zoomed
in on that. So a step's key would then act on `hash`. With 20 calls of `walk`, nothing was selected
and nothing zoomed. I didn't see it on the two examples that I tried, "slow frame" and "raw C++ names".

### Bug 3: Collapse offers the wrong library for a name with MSVC's backtick in it

**Input.** Add this capture, select the function that ends in `solve`, and press `c`.

    main;physx::Scene::simulate;physx::`anonymous namespace'::solve;physx::dot 10

**Right answer.** Collapse `physx::*`, which leaves `main;physx::*`. README.md says that a library is
a module, "or else the outermost namespace", and this name has no module.

**What it did.** It took Collapse ``physx::`*``, which only renamed that one frame. The rows were
`main`, `physx::Scene::simulate`, ``physx::`*`` and `physx::dot`. In the same way,
``Mesh::`scalar deleting destructor'`` is offered ``Mesh::`*``. And no Collapse at all is offered for
`Cooperator::Run`, or for `My Game.exe!Tick`, though trimming lets a module have spaces. Steps as text
is a way round it.

### For the owner to decide

Each was seen, and could be meant.

- **Should a large paste that isn't a capture be refused?** Pasting 20 MB of raw `perf script` output
  froze the page for over 20 seconds. The text is kept, so the next "Add a capture" froze it for 18
  more. As a file, the same text was refused in a quarter of a second.
- **Should the page limit how much is saved?** Each saved 22 MB capture costs a tab about 44 MB, even
  if it's never opened. With 93 of them, adding another crashed the tab every time, and it wasn't
  saved. A new tab still opened.
- **Should a comparison show when the open capture is all excluded?** Hoist a function that a fix
  removed, and compare the capture after the fix with the one before. The page says only "Every sample
  is excluded", so Before and Change can't be seen.
- **Should a tab say when another tab deletes its capture?** It moves to the newest capture without a
  word, and stays there after "Bring it back".
