// This takes the briefing's place once the night is over.
import ../dialogs
import ../shift
import ../simulation/summary { Summary }
import ./decisions { RestartButtons }
import ./fallout { CreditOffer, describe_fallout }
import ./records
import ./wording { clock, span }

pub view Ending() {
  live mine = Summary.of(shift.night)
  live other = Summary.of(shift.unattended)

  <section class="panel ending" class.flawed={not @mine.wrong_tests.is_empty()}>
    <header>
      if @mine.wrong_tests.first() is some(test) {
        <hgroup>
          <h2>"The queue is empty, but {test.name} is still wrong."</h2>
          <p>"It's not too late. If you replace it, each grade reopens until it has been rerun."</p>
        </hgroup>
        <div class="row">
          <button class="primary" on.click={dialogs.open(:test(test))}>"Review the test"</button>
          <RestartButtons/>
        </div>
      } else {
        <hgroup>
          <h2>"Every grade is final, and right. Get some sleep."</h2>
          <p>{describe_fallout()}</p>
        </hgroup>
        <div class="row">
          <button class="primary" on.click={records.show(:misled)}>"See who was misled"</button>
          <RestartButtons/>
        </div>
      }
    </header>
    <p id="credit-given">{describe_credit(@mine)}<CreditOffer/></p>
    <dl>
      <Versus
        label="Peak wait for a newcomer"
        unit={:wait}
        mine={@mine.peak_wait}
        other={@other.peak_wait}
      />
      <Versus
        label="Longest silence"
        unit={:wait}
        mine={@mine.longest_silence}
        other={@other.longest_silence}
      />
      <Versus
        label="Average wait, last on-time attempt"
        unit={:wait}
        mine={@mine.deciding_wait}
        other={@other.deciding_wait}
      />
      <Versus
        label="Wrong grades"
        unit={:count}
        mine={@mine.wrong_grades}
        other={@other.wrong_grades}
      />
      <Versus label="Finished at" unit={:time} mine={@mine.ended_at} other={@other.ended_at}/>
    </dl>
  </section>
}

fn describe_credit(summary: Summary) -> Text {
  if summary.raised_by_credit == 0 { return "Credit raised no grades." }
  "Credit raised {summary.raised_by_credit.with_noun("grade", "grades")}, "
    + "by {summary.points_of_credit.with_commas()} points in all."
}

type Unit = wait | count | time

fn describe(figure: Int, unit: Unit) -> Text {
  match unit {
    :wait => span(figure)
    :count => "{figure}"
    :time => clock(figure)
  }
}

// Less is better in every figure. Two that read the same are a tie, whatever was rounded away.
view Versus(label: Str, unit: Unit, mine: Int, other: Int) {
  is_tie = describe(mine, unit) == describe(other, unit)

  <div>
    <dt class="hint">{label}</dt>
    <dd
      class="mine"
      class.better={mine < other and not is_tie}
      class.worse={mine > other and not is_tie}
    >
      {describe(mine, unit)}
    </dd>
    <dd class="hint"><b>{describe(other, unit)}</b>" with nobody on duty"</dd>
  </div>
}
