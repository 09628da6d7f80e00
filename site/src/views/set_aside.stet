// The notice for a saved plan that the page can't open.
import json
import ../rules/piece_limit { max_pieces }
import ../rules/plan { Plan }
import ../state/files
import ../state/job

pub view SetAside() {
  var is_damaged = json.try_decode<Plan>(job.saved_text()) is none

  flaw = if @is_damaged { "couldn't be read" } else { "has over {max_pieces.with_commas()} pieces" }

  <p class="alert warning" role="alert">
    <span>
      "The plan that was saved in this browser {flaw}, so this is an example. "
      <button class="link" on.click={files.download_text(job.saved_text())}>
        "Download what was saved"
      </button>
      " before you change anything."
    </span>
  </p>
}
