// What a job's readings show. The hints, the verdicts and the question before a spill all use this.
import ./clues { Clue, are_true_of, deduce }
import ./doubts { are_clues_to }
import ./job { Job }

pub fn clues_of(job: Job) -> List<Clue> {
  claim are_true_of(result, job.hidden().pile)
  claim every clue in result { job.is_lifted(clue.stick) }
  claim are_clues_to(result, job.weights(), job.readings)

  deduce(job.weights(), job.readings)
}
