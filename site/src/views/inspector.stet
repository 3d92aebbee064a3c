// All about the selected function: what it costs, what can be done to it, and who it deals with.
import icons
import widgets/shortcuts { KeyCaps }
import ../rules/breakdowns
import ../rules/figures
import ../rules/offers
import ../rules/ranking
import ../rules/steps { Step }
import ../state/captures
import ../state/commands
import ../state/editor
import ../state/profile
import ../state/selection
import ./parts { Change, FunctionName, IconButton, Share, StepIcon }

const most_shares = 6

pub view Inspector(function: Text) {
  live callers = breakdowns.callers(profile.reshaped.stacks, function)
  live callees = breakdowns.callees(profile.reshaped.stacks, function)

  <header>
    <h2>{function}</h2>
    <IconButton icon={icons.x} label="Deselect" on.click={selection.clear()}/>
  </header>
  <dl class="costs">
    <Cost label="Total" count={profile.totals.get(function) else 0}/>
    <Cost label="Self" count={profile.self_times.get(function) else 0}/>
  </dl>
  <Comparison function={function}/>
  <Places/>
  <div class="actions" role="group" aria-label="Steps for this function">
    for step in offers.for_function(function) key step { <StepButton step={step}/> }
  </div>
  <Neighbors key={function} title="Called by" counts={@callers} nobody="Top of the tree"/>
  <Neighbors key={function} title="Time goes to" counts={@callees} nobody="Its own code"/>
  <MadeFrom key={function} function={function}/>
}

view Cost(label: Str, count: Int) {
  <div>
    <dt>{label}</dt>
    <dd class="large">{figures.share(count, profile.captured)}</dd>
    <dd class="muted">{figures.samples(count)}</dd>
  </div>
}

view Comparison(function: Text) {
  baseline = captures.baseline else return
  compared = ranking.compare(function, profile.totals, profile.baseline_totals)

  <p class="comparison">
    <b><Change count={compared.change}/></b>
    " against {baseline.name}, where its total is {compared.baseline_total.with_commas()} "
    "({figures.share(compared.baseline_total, profile.baseline_captured)})."
  </p>
}

view Places() {
  node = selection.node else return
  number = (selection.places.find(node) else return) + 1
  count = selection.places.size

  <div class="places">
    if count == 1 {
      <span>"It's in one place."</span>
    } else {
      <span>
        "Place {number.with_commas()} of " <b>{count.with_commas()}</b>
        " has {figures.share(profile.tree.total[node], profile.captured)}."
      </span>
      <IconButton
        icon={icons.chevron_left}
        label="Previous place"
        on.click={selection.move_by(-1)}
      />
      <IconButton icon={icons.chevron_right} label="Next place" on.click={selection.move_by(1)}/>
    }
  </div>
}

view StepButton(step: Step) {
  <button class="plain action" aria-label={step.title()} on.click={editor.add(step)}>
    <StepIcon step={step}/>
    <b>
      {step.verb} if step is :collapse(_) { " " <code>{step.target()}</code> }
    </b>
    if commands.key_for(step) is some(keys) { <KeyCaps keys={keys}/> }
    <small>{step.purpose}</small>
  </button>
}

// These names may not be in the tree any more, so they can't be selected. They wrap, since they
// often differ only at the end.
view MadeFrom(function: Text) {
  live counts = breakdowns.made_from(profile.reshaped, function)
  live heaviest =
    @counts.map((name, count) => (name, count)).sorted_by(((name, count)) => (-count, name[..]))

  if @counts.all((name, _) => name == function) { return }

  <Shares title="Made from" heaviest={@heaviest}>
    view label(name) { <span class="function-name captured">{name}</span> }
  </Shares>
}

// `nobody` is the label for the samples that have no function on that side.
view Neighbors(title: Str, counts: Map<Text?, Int>, nobody: Str) {
  // A tie goes by name, and nobody comes first.
  live heaviest =
    counts.map((name, count) => (name, count)).sorted_by(((name, count)) => (-count, name else ""))

  <Shares title={title} heaviest={@heaviest}>
    view label(neighbor) {
      if neighbor is some(name) {
        <button class="plain" on.click={selection.select_function(name)}>
          <FunctionName name={name}/>
        </button>
      } else {
        <span class="muted">{nobody}</span>
      }
    }
  </Shares>
}

view Shares<Name: Key + Copy + Owned>(title: Str, heaviest: [(Name, Int)], label: view(Name)) {
  var limit = most_shares

  <section class="shares" aria-label={title}>
    <h3>{title}</h3>
    <ul>
      for (name, count) in heaviest.first_items(@limit) key name {
        <li>label(name) <Share part={count} whole={profile.captured}/></li>
      }
    </ul>
    if heaviest.size > @limit {
      <button class="link" on.click={@limit = heaviest.size}>
        "Show {(heaviest.size - @limit).with_commas()} more"
      </button>
    }
  </section>
}
