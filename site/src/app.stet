import uploads
import widgets/toasts
import widgets/tooltips
import ./state/captures
import ./views/outline { Outline }
import ./views/paste { PasteDialog }
import ./views/top_bar { TopBar }

view Page() {
  <uploads.DropZone
    class="app"
    on.files={paste.add_files(value)}
    on.paste={
      if not event.in_text_field and not event.text.is_blank() { paste.begin_with(event.text) }
    }
  >
    <TopBar/>
    if not captures.is_loading { <main key={captures.current.id}><Outline/></main> }
    <PasteDialog/>
    <toasts.ToastList/>
    <tooltips.Tooltips/>
  </uploads.DropZone>
}
