// Says where every sample of the capture is.
import browser
import icons
import ../rules/figures
import ../rules/folded
import ../state/captures
import ../state/editor
import ../state/profile
import ./parts { IconButton }
import ./paste { BadLines }

pub view Ledger() {
  // This is read from the tree itself, and isn't just what's left when the others are taken away.
  in_tree = profile.tree.samples()
  bad_lines = captures.reading.bad_lines

  <section class="ledger" aria-label="Samples">
    <header>
      <h2>"Samples"</h2>
      <IconButton icon={icons.download} label="Download the reshaped stacks" on.click={download()}/>
    </header>
    <div class="meter" aria-hidden="true">
      <div style.width="{figures.percent(in_tree, profile.captured)}%"></div>
    </div>
    <dl>
      <Line label="In the tree" count={in_tree} class="kept"/>
      <Line label="Excluded" count={profile.reshaped.excluded()}/>
      if profile.reshaped.stackless > 0 {
        <Line label="No stack" class="reason" count={profile.reshaped.stackless}/>
      }
      for entry in editor.recipe.entries {
        excluded = profile.effects.get(entry.id)?.excluded else 0
        if excluded > 0 {
          <Line label={entry.step.title()} class="reason" count={excluded}/>
        }
      }
      <Line label="Captured" count={profile.captured} class="sum"/>
    </dl>
    if not bad_lines.is_empty() {
      <details>
        <summary class="warning">{figures.unread(bad_lines.size)}</summary>
        <BadLines lines={bad_lines}/>
      </details>
    }
  </section>
}

view Line(label: Str, count: Int, ...div) {
  <div ...><dt title={label}>{label}</dt><dd class="figure">{count.with_commas()}</dd></div>
}

// The comment ends in a full stop, so that no other tool takes its number for a count.
fn download() {
  comment = "# Samples excluded by reshaping: {profile.reshaped.excluded()}.\n"
  Files.download(
    File([comment, folded.write(profile.reshaped.stacks)], "{captures.current.name} reshaped.txt")
  )
}
