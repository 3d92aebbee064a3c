import uploads
import widgets/toasts
import widgets/tooltips
import ./state/captures
import ./state/commands
import ./views/help { Help }
import ./views/large_capture { LargeCapture }
import ./views/paste { PasteDialog }
import ./views/script_dialog { ScriptDialog }
import ./views/step_menu { StepMenu }
import ./views/top_bar { TopBar }
import ./views/workspace { Workspace }

view Page() {
  <uploads.DropZone
    class="app"
    on.keydown={commands.press(event)}
    on.files={paste.add_files(value)}
    on.paste={paste.receive(event)}
  >
    <TopBar/>
    if captures.in_question is some(listing) {
      // The key keeps a double click from answering for the next capture too.
      <LargeCapture key={listing.id} listing={listing}/>
    } else if not captures.is_loading {
      <Workspace/>
    }
    <PasteDialog/>
    <ScriptDialog/>
    <StepMenu/>
    <Help/>
    <toasts.ToastList/>
    <tooltips.Tooltips/>
  </uploads.DropZone>
}
