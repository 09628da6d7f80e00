// The seams on the floor plan.
import ../state/job
import ./shapes { line_path }

pub view Seams() {
  for index, stretch in job.estimate.crossings.flat_map(crossing => crossing.stretches) key index {
    <path class="busy" d={line_path(stretch)}/>
  }
  for index, seam in job.estimate.seams key index {
    <path class="seam" class.forced={seam.pin is none} d={line_path(seam.line)}/>
  }
}
