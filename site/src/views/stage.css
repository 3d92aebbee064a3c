.stage { display: grid; grid-template: auto minmax(0, 1fr) / minmax(0, 1fr); height: 100% }

header { display: flex; gap: 0.9rem; align-items: center; padding: 0.6rem 0.6rem 0 }
header p { margin: 0; font-size: 0.8rem; line-height: 1.25 }
.segmented { flex: none }
.empty { align-self: center }

.lists { position: relative; display: grid; grid-template: auto minmax(0, 1fr) / minmax(0, 1fr); height: 100% }
.sheets { margin: 0; padding-inline: 0.75rem }
.sheet { margin: 0; padding: 0 }
