// Shows what would go wrong with an unavailable option, and what she could trade to have it. It has
// drawings of its own, so that those above the sheet never show anything but the sheet's setup.
import widgets/dialog
import ../drawings/drawings { Drawings }
import ../job
import ../prose { Prose }
import ../rules/choices { Choices, Option, Part, option_in }
import ../rules/diagnosis { Diagnosis }
import ../rules/layout { Layout }
import ../rules/plan { Plan }
import ../wording
import ./kit_form
import ./ways_out { WaysOut }

var asked_about: Option? = none

pub fn explain(option: Option) { @asked_about = option }

fn leave_for_kit() {
  @asked_about = none
  kit_form.open()
}

// Any change ends the question, whether it's an offer that she took or comes from elsewhere.
task close_after_change {
  restart on job.plan

  @asked_about = none
}

pub view WhyNot() {
  option = @asked_about else return

  <dialog.Dialog class="why-not" aria-labelledby="why-not-heading" on.close={@asked_about = none}>
    <header>
      <h2 id="why-not-heading"><Prose text="Why not {wording.name(option, job.shown_in)}?"/></h2>
      <button autofocus on.click={@asked_about = none}>"Change nothing"</button>
    </header>
    <Explanation option={option}/>
  </dialog.Dialog>
}

view Explanation(option: Option) {
  live name = wording.name(option, job.shown_in)
  live wished = Plan { ..job.plan, choices: job.plan.choices.choosing(option) }
  live diagnosis = Diagnosis.of(@wished, kept: Choices {}.choosing(option))
  live setup = @wished.shown_setup()
  live shown_options = Part.all.map(part => wording.name(option_in(@setup, part), job.shown_in))

  <div>
    for absent in @diagnosis.objections.missing key absent.part() {
      <p class="reason">
        <strong class="danger"><Prose text="{wording.absence(absent, job.shown_in)}."/></strong>
      </p>
    }
    for problem in @diagnosis.objections.problems {
      <p class="reason">
        <strong class="danger"><Prose text="{wording.complaint(problem, job.shown_in)}. "/></strong>
        {wording.consequence(problem.reason, @setup)}
      </p>
    }
    <p class="muted">
      <Prose text="This is how it would look with {wording.listed(@shown_options)}."/>
    </p>
  </div>
  <Drawings setup={@setup} layout={Layout.of(@setup)} room={@wished.room} units={job.shown_in}/>
  if @diagnosis.is_hopeless {
    <p>{wording.hopeless}</p>
  } else {
    if @diagnosis.offers.is_empty() {
      <p><Prose text="Nothing with {@name} fits this room against either wall."/></p>
    }
    <h3><Prose text="To have {@name} anyway"/></h3>
  }
  <WaysOut diagnosis={@diagnosis} on.open_kit={leave_for_kit()}/>
}
