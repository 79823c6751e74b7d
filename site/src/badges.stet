// The small labels that several screens share.
import ../../share/grades { Grade }
import ../../src/laptops { Stage }
import ../../src/promises { Status }
import ../../src/waiting_list { ListedFamily }
import ./days

pub view GradeBadge(grade: Grade) {
  <span class="grade grade-{grade.name}" data-tip="Grade {grade.letter}: {grade.summary}">
    {grade.letter}
  </span>
}

pub view StageBadge(stage: Stage) {
  match stage {
    :in_repair => <span class="badge">"In repair"</span>
    :finished => <span class="badge success">"Finished"</span>
    :scrapped => <span class="badge">"Scrapped"</span>
    :handed_over => <span class="badge primary">"Handed over"</span>
  }
}

pub view StatusBadge(status: Status) {
  match status {
    :at_risk => <span class="badge danger">"At risk"</span>
    :overdue => <span class="badge warning">"Overdue"</span>
    :due_today => <span class="badge primary">"Due today"</span>
    :on_track => <span class="badge success">"On track"</span>
    :collected => <span class="badge primary">"Collected"</span>
    :canceled => <span class="badge">"Canceled"</span>
  }
}

pub view EarliestDay(family: ListedFamily) {
  if family.earliest is some(day) {
    "{days.short(day)}"
  } else if family.is_paused {
    <span class="badge warning">"Paused"</span>
  } else {
    <span class="muted">"None yet"</span>
  }
}
