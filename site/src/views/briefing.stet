// The line at the top, which says what's going on and offers the obvious next step.
import ../dialogs
import ../rules/turns { hold_length }
import ../shift
import ../simulation/advice { advise }
import ./fallout { CreditOffer, describe_fallout }
import ./records
import ./wording { clock, span }

pub view Briefing() {
  live advice = advise(shift.night, shift.plan, shift.flooders.size)

  <section class="briefing" class.alarm={@advice is :review(_, _)} aria-label="What's going on">
    match @advice {
      :welcome => {
        <News title="You're tonight's teaching assistant.">
          "300 students share six grading machines. Keep their waits short and their grades right."
        </News>
        <button on.click={shift.play_or_pause()}>"Start the shift"</button>
      }
      :review(test, disputes) => {
        <News title="{disputes} students say that {test.name} is wrong.">
          "If it is, every result that it has given is suspect."
        </News>
        <button on.click={dialogs.open(:test(test))}>"Review the test"</button>
      }
      :regrading(left, until) => {
        <News title="{left.with_noun("regrade", "regrades")} to go, ending at {clock(until)}.">
          "They're in amber below. Only obsolete results are run again."
        </News>
        if shift.is_playing {
          <button on.click={records.show(:changes)}>"See changed grades"</button>
        } else {
          <button on.click={shift.play_or_pause()}>"Let them run"</button>
        }
      }
      :skip(superseded) => {
        <News title="{superseded} attempts in the queue are superseded.">
          "Their students have already sent newer ones."
        </News>
        <button on.click={shift.decide(:skip_superseded(true))}>"Start skipping"</button>
      }
      :limit => {
        <News title="{shift.flooders.size} students are flooding the queue.">
          "A limit holds them back for {span(hold_length)} after each turn, and refuses nothing."
        </News>
        <button on.click={shift.decide(:limit(shift.flooders, true))}>"Limit the flood"</button>
      }
      :past_deadline(on_time) => {
        <News title="The deadline has passed.">
          "The queue still has {on_time.with_noun("on-time attempt", "on-time attempts")}, "
          "and no wait can make one late."
        </News>
        <button on.click={records.show(:queue)}>"See the queue"</button>
      }
      :see_fallout => {
        <News title="The regrades are done.">{describe_fallout()}</News>
        <button on.click={records.show(:misled)}>"See who was misled"</button>
      }
      :carry_on => {
        <News title="Nothing needs you just now.">
          "It might be a good time to look over the tests."
        </News>
        <button on.click={records.show(:tests)}>"See the tests"</button>
      }
    }
  </section>
}

view News(title: Str, children: view()) {
  <p><b>{title}</b>" "<span>children()</span><CreditOffer/></p>
}
