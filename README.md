# Topiary

A profile viewer for finding the small function that's called from two hundred places. Paste
sampled call stacks, and reshape their tree until the scattered cost gathers in one spot. It runs
in the browser, with no server, and captures never leave it.

It's written in Stet, whose pages are experimental. It has only been tried in Chromium.

    stet run --watch    # serves it at http://127.0.0.1:8080, and needs Node 22.15 or later
    stet prove          # proves the claims
    stet test           # runs the tests, some of them in Chromium

## Using it

The page opens on a made-up capture. Press **Hoist** on the right to see the idea.

For your own, press **Add a capture**, paste anywhere, or drop a file. It reads folded stacks, one
to a line, such as `main;Game::Update;AI::Think 42`. Select a function in the flame graph, the
outline or the table of functions, and take a step on it. `?` lists the keys.

| Step | Before | After |
|-|-|-|
| Dissolve `wrap` | `main;wrap;draw` | `main;draw` |
| Collapse `px!*` | `main;px!step;px!solve;hit` | `main;px!*;hit` |
| Fold `walk` | `main;walk;visit;walk;hash` | `main;walk;hash` |
| Fold all recursion | `a;b;a;b;a;b;hash` | `a;b;hash` |
| Hoist `hash` | `main;draw;hash;strlen` | `hash;strlen` |
| Absorb `hash` | `main;hash;strlen` | `main;hash` |
| Exclude `wait` | `main;wait;futex` | excluded |

Steps can be switched off, reordered, removed, undone, and shared as text. They're replayed on
whichever capture is open. **Upside down** starts the tree at what was running, and **Compare
with** takes a second capture through the same steps and shows what changed.

## The rules

These three are proved, for every capture and every list of steps, on calls that return.

1. **Every sample is in the tree exactly once, or in a stated excluded count,** whichever way up
   the tree is. No chain of calls has two nodes. A node's self count is exactly the samples with
   its chain, and its total is exactly those that begin with it (`accounting`, `tree`, `shape`).
2. **A recursive function is charged once per sample.** A function's total is exactly the samples
   that it appears in. Its callers' counts add up to that, and so do its callees' with its self
   time (`costs`).
3. **Removing a step gives the same tree as never having applied it.** Removing an entry leaves
   just the others, in order, and replaying them gives the same stacks and counts (`recipe`). The
   page builds the tree afresh from those, which is tested.

It's also proved that collapsing, folding and absorbing never exclude a sample, that hoisting
excludes just the samples without the function, and that folding all recursion keeps each stack's
set of functions and the one that was running (`steps`).

The rest is only tested:

- Reading and writing text, so the rules above start from the stacks that were read.
- That each sample ends up with just the chain that its steps describe. That's compared with a
  plain model on generated captures.
- Listing a node's children, naming callers and callees, laying out the flame graph, comparing
  captures, the suggestions, Undo and saving.
- All that's drawn. Page tests read back the outline, the tables, the counts and the graph's pixels.

## Where the brief was silent

- Hoisting excludes the samples that never reach the function, and starts at its outermost call.
- Dissolving a function that has no caller excludes its self time, which has nowhere to go.
- Folding one function drops what lay between its calls.
- Folding all recursion reads a chain from the outermost call in. When a function is entered again,
  the chain so far is cut back to that function's latest call, but only if each function that would
  be cut off is also above that call. So `a;b;a;b;a;b` becomes `a;b`. A cycle needn't repeat to go:
  `scope;update;lock;scope;lock` becomes `scope;update;lock`. But `scope;update;scope;think` stays,
  since a wrapper that's used at two levels would otherwise hide real work.
- Upside down is a way of looking and not a step, so "callers" always means callers.
- Every share is out of the whole capture, so excluding samples never inflates one.
- A library is a prefix: a module such as `physx!` or ``libc` ``, or else the outermost namespace.
  As text, a step can collapse any prefix.
- A count with no names is excluded as "No stack". A line with no whole count can't be counted at
  all, so the page says how many there were, and quotes the first few. `# ` begins a comment. A
  capture may have up to 10^15 samples.
- A comparison is in samples, so both captures should cover as much time.
- Captures and steps are saved in the browser. Tabs share them, but each has its own capture open.

The work is done on the page's own thread. On the machine that it was built on, a 25 MB capture
of 30,000 stacks took about 3 seconds to open, 1.5 for each step and 4 to turn over.

## The code

In site/src, rules/ has the plain functions and their claims, state/ has what the page remembers,
views/ has what it draws, and examples/ makes up the two captures.

It uses Stet's look, tree_view, data_table, sortable, panes, undo, code_view, uploads, icons and
widgets. Three parts were left out. extra/zoomable scales a picture, while a flame graph has to be
laid out again for the box that's zoomed into. extra/diff_view compares text and not counts. And
captures are pasted into a plain field and not code_view's, since they're long and aren't code.
