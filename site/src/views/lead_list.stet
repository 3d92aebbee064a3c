// Suggests steps, for while no function is selected.
import ../rules/figures
import ../rules/leads { Joining, Lead, Suspect }
import ../state/editor
import ../state/profile
import ../state/selection
import ./parts { StepIcon }

pub view LeadList() {
  <h2>"Worth a look"</h2>
  if profile.leads.is_empty() {
    <p class="muted">"Nothing here looks scattered, wrapped or recursive."</p>
  } else {
    <ul>
      for lead in profile.leads key lead.step() { <LeadCard lead={lead}/> }
    </ul>
  }
  <p class="muted">
    "Select any function to see who calls it, and all the steps that you can take on it."
  </p>
}

view LeadCard(lead: Lead) {
  step = lead.step()

  <li class="lead" class.scattered={lead is :scattered(_)}>
    <div>
      match lead {
        :many_names(joining) => <ManyNames joining={joining}/>
        :scattered(suspect) => <Scattered suspect={suspect}/>
        :wrapper(suspect) => {
          <Name name={suspect.name}/>
          <p>"Wraps calls in {suspect.places.with_commas()} places."</p>
        }
        :recursion(samples) => {
          <b>"Recursion"</b>
          <p>"Calls repeat in {figures.share(samples, profile.captured)} of samples."</p>
        }
        :library(_, inner_calls) => {
          <b class="code">{step.target()}</b>
          <p>"Has {inner_calls.with_commas()} calls inside it."</p>
        }
      }
    </div>
    <button class="small" aria-label={step.title()} data-tip={step.purpose} on.click={follow(lead)}>
      <StepIcon step={step}/>{if lead is :many_names(_) { step.title() } else { step.verb }}
    </button>
  </li>
}

// The function may not be in the tree yet, so it can't be selected.
view ManyNames(joining: Joining) {
  <b class="code" title={joining.function}>{joining.function}</b>
  <p>
    "Takes "
    <b>{figures.share(joining.total, profile.captured)}</b>
    " of the capture, under "
    <b>"{joining.names.with_commas()} names"</b>
    "."
  </p>
}

view Scattered(suspect: Suspect) {
  <Name name={suspect.name}/>
  <p>
    "Takes "
    <b>{figures.share(suspect.total, profile.captured)}</b>
    " of the capture, scattered over "
    <b>"{suspect.places.with_commas()} places"</b>
    ". The largest has only {figures.share(suspect.heaviest, profile.captured)}."
  </p>
}

view Name(name: Str) {
  <button class="plain code" title={name} on.click={selection.select_function(name)}>{name}</button>
}

// A function that has been gathered is no longer scattered, so it's selected to keep it lit.
fn follow(lead: Lead) {
  editor.add(lead.step())
  if lead is :scattered(suspect) { selection.select_function(suspect.name) }
}
