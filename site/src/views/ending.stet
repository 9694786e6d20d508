// This takes the briefing's place once the night is over.
import ../dialogs
import ../shift
import ../simulation/summary { Summary }
import ./briefing { CreditOffer, describe_fallout }
import ./decisions { RestartButtons }
import ./records
import ./wording { clock, span }

pub view Ending() {
  live mine = Summary.of(shift.night)
  live other = Summary.of(shift.unattended)

  <section class="panel ending" class.flawed={not @mine.wrong_tests.is_empty()}>
    <header>
      if @mine.wrong_tests.first() is some(test) {
        <hgroup>
          <h2>"The queue is empty, but {test.name} is still wrong."</h2>
          <p>"It's not too late. If you replace it, each grade reopens until it has been rerun."</p>
        </hgroup>
        <div class="row">
          <button class="primary" on.click={dialogs.open(:test(test))}>"Review the test"</button>
          <RestartButtons/>
        </div>
      } else {
        <hgroup>
          <h2>"Every grade is final, and right. Get some sleep."</h2>
          <p>{describe_fallout()}</p>
        </hgroup>
        <div class="row">
          <button class="primary" on.click={records.show(:misled)}>"See who was misled"</button>
          <RestartButtons/>
        </div>
      }
    </header>
    <p id="credit-given">{describe_credit(@mine)}<CreditOffer/></p>
    <dl>
      <Versus
        label="Peak wait for a newcomer"
        mine={span(@mine.peak_wait)}
        other={span(@other.peak_wait)}
      />
      <Versus
        label="Longest silence"
        mine={span(@mine.longest_silence)}
        other={span(@other.longest_silence)}
      />
      <Versus
        label="Average wait, last on-time attempt"
        mine={span(@mine.deciding_wait)}
        other={span(@other.deciding_wait)}
      />
      <Versus label="Wrong grades" mine="{@mine.wrong_grades}" other="{@other.wrong_grades}"/>
      <Versus label="Finished at" mine={clock(@mine.ended_at)} other={clock(@other.ended_at)}/>
    </dl>
  </section>
}

fn describe_credit(summary: Summary) -> Text {
  if summary.raised_by_credit == 0 { return "Credit raised no grades." }
  "Credit raised {summary.raised_by_credit.with_noun("grade", "grades")}, "
    + "by {summary.points_of_credit.with_commas()} points in all."
}

view Versus(label: Str, mine: Str, other: Str) {
  <div>
    <dt class="hint">{label}</dt>
    <dd class="mine">{mine}</dd>
    <dd class="hint"><b>{other}</b>" with nobody on duty"</dd>
  </div>
}
