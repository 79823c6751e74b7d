// The small labels that several screens share.
import ../../share/grades { Grade }
import ../../src/laptops { Stage }

pub view GradeBadge(grade: Grade) {
  <span class="grade grade-{grade.name}" title="Grade {grade.letter}">{grade.letter}</span>
}

pub view StageBadge(stage: Stage) {
  match stage {
    :in_repair => <span class="badge">"In repair"</span>
    :finished => <span class="badge success">"Finished"</span>
    :scrapped => <span class="badge">"Scrapped"</span>
    :handed_over => <span class="badge primary">"Handed over"</span>
  }
}
