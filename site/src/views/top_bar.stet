// The page's title, and the commands that aren't about one part of the plan.
import icons { Icon }
import ../state/job

pub view TopBar() {
  <header class="top-bar">
    <svg class="logo" viewBox="0 0 32 32" aria-hidden="true">
      <rect width="32" height="32" rx="8" fill="#1c4f4a"/>
      <path d="M26 24H13a8 8 0 1 1 8-8 5 5 0 0 1-10 0 2.5 2.5 0 0 1 5 0"/>
    </svg>
    <h1>"Carpet Seam Planner"</h1>
    <div class="commands screen-only">
      <button
        class="ghost icon"
        aria-label="Undo"
        data-tip="Undo"
        disabled={not job.can_undo}
        on.click={job.go_back()}
      >
        <Icon name={icons.undo_2}/>
      </button>
      <button
        class="ghost icon"
        aria-label="Redo"
        data-tip="Redo"
        disabled={not job.can_redo}
        on.click={job.go_forward()}
      >
        <Icon name={icons.redo_2}/>
      </button>
    </div>
  </header>
}
