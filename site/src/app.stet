import widgets/toasts
import widgets/tooltips
import ./state/commands
import ./state/job
import ./views/board { Board }
import ./views/carpet { CarpetPanel }
import ./views/checks { Traffic, Warnings }
import ./views/cut_list { CutList }
import ./views/inspector { Inspector }
import ./views/order { Order }
import ./views/roll { RollDiagram }
import ./views/set_aside { SetAside }
import ./views/top_bar { TopBar }

view Page() {
  <div class="planner" on.keydown={commands.press(event)}>
    <TopBar/>
    if job.is_unreadable { <SetAside/> }
    <main>
      <div class="drawings">
        <Board/>
        <RollDiagram/>
        <CutList/>
      </div>
      <div class="sidebar">
        <Order/>
        <Inspector/>
        <Traffic/>
        <CarpetPanel/>
        <Warnings/>
      </div>
    </main>
    <toasts.ToastList/>
    <tooltips.Tooltips/>
  </div>
}
