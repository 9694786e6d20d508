// The first night's fault: part_hour expects $6 where it should expect $9.
import ../../rules/attempt { Attempt }
import ../../simulation/night { Decision, shift_start }

pub fn answers(attempt: Attempt, fee: Int) -> Bool { attempt.program.answer(:part_hour) == fee }

// The faulty version passes a 6 and fails a 9. It's right to fail anything else.
pub fn was_misjudged(attempt: Attempt) -> Bool {
  attempt.stage is :reported(_) and (answers(attempt, 6) or answers(attempt, 9))
}

// It's mended as the shift starts, so only those who had been told by then were misled.
pub fn skip_and_mend_at_once() -> List<Decision> {
  [
    Decision { at: shift_start, choice: :skip_superseded(true) },
    Decision { at: shift_start, choice: :replace(:part_hour, 9) },
  ]
}
