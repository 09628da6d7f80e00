import ./views/board { Board }
import ./views/cut_list { CutList }
import ./views/order { Order }
import ./views/roll { RollDiagram }

view Page() {
  <div class="planner">
    <main>
      <div class="drawings">
        <Board/>
        <RollDiagram/>
        <CutList/>
      </div>
      <div class="sidebar"><Order/></div>
    </main>
  </div>
}
