// The bar along the top, where captures are chosen.
import icons { Icon }
import ../state/captures { Listing }
import ../state/commands
import ./parts { IconButton }
import ./paste

pub view TopBar() {
  <header class="top-bar">
    <h1><Icon name={icons.shrub}/>"Topiary"</h1>
    <div class="choices"><CaptureChoice/><BaselineChoice/></div>
    <IconButton
      icon={icons.circle_help}
      label="Help"
      class="end"
      on.click={commands.set_help(true)}
    />
    <button class="primary" on.click={paste.begin()}>
      <Icon name={icons.clipboard_paste}/>"Add a capture"
    </button>
  </header>
}

view CaptureChoice() {
  <div class="row choice">
    <select aria-label="Capture" value={captures.current.id} on.change={captures.open(value)}>
      <Options listings={captures.all}/>
    </select>
    if not captures.current.is_example {
      // The key keeps a double click from deleting the next capture too.
      <IconButton
        key={captures.current.id}
        icon={icons.trash_2}
        label="Delete this capture"
        on.click={captures.remove(captures.current.id)}
      />
    }
  </div>
}

view BaselineChoice() {
  <label class="baseline">
    "Compare with"
    <select value={captures.baseline?.id else ""} on.change={captures.compare_with(value)}>
      <option value="">"Nothing"</option>
      <Options listings={captures.others}/>
    </select>
  </label>
}

view Options(listings: [Listing]) {
  for listing in listings {
    <option value={listing.id}>
      {listing.name} if listing.is_example { " (example)" }
    </option>
  }
}
