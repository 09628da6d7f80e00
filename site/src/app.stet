import ./views/board { Board }

view Page() {
  <div class="planner">
    <main>
      <div class="drawings"><Board/></div>
    </main>
  </div>
}
