// The page's title, and the commands that aren't about one part of the plan.
import icons { Icon }
import uploads
import widgets/menus
import ../rules/examples
import ../rules/plan { Plan }
import ../state/files
import ../state/job
import ./help { Help }

pub view TopBar() {
  var shows_help = false

  <header class="top-bar">
    <img class="logo" src="/icon.svg" alt="" width="30" height="30"/>
    <h1>"Carpet Seam Planner"</h1>
    <div class="commands screen-only">
      <button
        class="ghost icon"
        aria-label="Undo"
        data-tip="Undo"
        disabled={not job.can_undo}
        on.click={job.go_back()}
      >
        <Icon name={icons.undo_2}/>
      </button>
      <button
        class="ghost icon"
        aria-label="Redo"
        data-tip="Redo"
        disabled={not job.can_redo}
        on.click={job.go_forward()}
      >
        <Icon name={icons.redo_2}/>
      </button>
      <FileButtons/>
      <button
        class="ghost icon"
        aria-label="How it works"
        data-tip="How it works"
        on.click={@shows_help = true}
      >
        <Icon name={icons.circle_question_mark}/>
      </button>
    </div>
    if @shows_help { <Help on.close={@shows_help = false}/> }
  </header>
}

view FileButtons() {
  <menus.Menu class="ghost">
    view label() {
      <Icon name={icons.file_plus}/><span class="word">"New"</span>
    }
    <menus.MenuItem on.click={files.start(Plan(:imperial))}>"Empty plan, in feet"</menus.MenuItem>
    <menus.MenuItem on.click={files.start(Plan(:metric))}>"Empty plan, in meters"</menus.MenuItem>
    <menus.MenuItem on.click={files.start(examples.upstairs())}>
      "Example: upstairs, in feet"
    </menus.MenuItem>
    <menus.MenuItem on.click={files.start(examples.apartment())}>
      "Example: apartment, in meters"
    </menus.MenuItem>
    for index, plan in files.replaced_plans key index {
      first = plan.areas.first() else continue
      <menus.MenuItem on.click={files.start(plan)}>
        "Bring back “{first.name}”, {plan.areas.size.with_noun("area", "areas")}"
      </menus.MenuItem>
    }
  </menus.Menu>
  <uploads.FileButton
    class="ghost"
    accept=".json,application/json"
    multiple={false}
    on.files={for file in value { files.open(file) }}
  >
    <Icon name={icons.folder_open}/><span class="word">"Open"</span>
  </uploads.FileButton>
  <button class="ghost" on.click={files.download()}>
    <Icon name={icons.download}/><span class="word">"Download"</span>
  </button>
  <button class="ghost" on.click={files.print()}>
    <Icon name={icons.printer}/><span class="word">"Print"</span>
  </button>
}
