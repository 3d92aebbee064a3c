// Asks before a capture is opened that may be too large for the tab.
import ../state/captures { Listing }

pub view LargeCapture(listing: Listing) {
  <main class="question">
    <div class="stack">
      <h2>"“{listing.name}” is large"</h2>
      <p class="muted">
        "It has {(F64(listing.bytes) / 1e6).to_fixed(1)} MB. Opening it may take a while, or crash this "
        "tab. Whatever you choose, your steps and your other captures are kept."
      </p>
      <div class="row">
        <button on.click={captures.allow(listing.id)}>"Open it anyway"</button>
        <button class="danger" on.click={captures.remove(listing.id)}>"Delete it"</button>
        if listing.id != captures.current.id {
          <button on.click={captures.compare_with("")}>"Don't compare with it"</button>
        }
      </div>
      if listing.id == captures.current.id {
        <h3>"Or open another"</h3>
        <ul>
          for other in captures.others {
            <li><button class="link" on.click={captures.open(other.id)}>{other.name}</button></li>
          }
        </ul>
      }
    </div>
  </main>
}
