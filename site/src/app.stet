// The page. Its rules are in rules/, its creatures in life/, its shaders in paint/, and its state
// and panels in page/.
import widgets/shortcuts
import widgets/toasts
import widgets/tooltips
import ./page/guide { Title }
import ./page/inspector { Inspector }
import ./page/ledger { Ledger, News }
import ./page/session
import ./page/stage { Stage }
import ./page/toolbar { Toolbar }
import ./page/ward_panel { WardPanel }

view Page() {
  var listener = shortcuts.Listener()

  <main
    class="dark"
    on.keydown={
      if @listener.press(event, toolbar.commands) is some(action) { toolbar.perform(action) }
    }
  >
    <Stage/>
    <WardPanel/>
    <Title/>
    <Toolbar/>
    <Ledger/>
    <News/>
    if session.subject is some(subject) { <Inspector subject={subject}/> }
    <toasts.ToastList/>
    <tooltips.Tooltips/>
  </main>
}
