// The bar along the top, where captures are chosen.
import icons { Icon }
import ../state/captures { Listing }
import ./paste

pub view TopBar() {
  <header class="top-bar">
    <h1><Icon name={icons.shrub}/>"Topiary"</h1>
    <div class="row choice">
      <select aria-label="Capture" value={captures.current.id} on.change={captures.open(value)}>
        <Options listings={captures.all}/>
      </select>
      if not captures.current.is_example {
        // The key keeps a double click from deleting the next capture too.
        <button
          key={captures.current.id}
          class="ghost icon"
          aria-label="Delete this capture"
          data-tip="Delete this capture"
          on.click={captures.remove(captures.current.id)}
        >
          <Icon name={icons.trash_2}/>
        </button>
      }
    </div>
    <label class="baseline">
      "Compare with"
      <select value={captures.baseline?.id else ""} on.change={captures.compare_with(value)}>
        <option value="">"Nothing"</option>
        <Options listings={captures.others}/>
      </select>
    </label>
    <button class="primary end" on.click={paste.begin()}>
      <Icon name={icons.clipboard_paste}/>"Add a capture"
    </button>
  </header>
}

view Options(listings: [Listing]) {
  for listing in listings {
    <option value={listing.id}>
      {listing.name} if listing.is_example { " (example)" }
    </option>
  }
}
