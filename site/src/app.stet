import widgets/toasts
import widgets/tooltips
import ./views/board { Board }
import ./views/cut_list { CutList }
import ./views/order { Order }
import ./views/roll { RollDiagram }
import ./views/top_bar { TopBar }

view Page() {
  <div class="planner">
    <TopBar/>
    <main>
      <div class="drawings">
        <Board/>
        <RollDiagram/>
        <CutList/>
      </div>
      <div class="sidebar"><Order/></div>
    </main>
    <toasts.ToastList/>
    <tooltips.Tooltips/>
  </div>
}
