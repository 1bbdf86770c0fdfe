// Between the plan and the sheet, this says how things stand and what to do next.
import ../job
import ../prose { Prose }
import ../rules/choices { Choices, Part, option_in }
import ../rules/diagnosis { Diagnosis }
import ../wording
import ./kit_form
import ./ways_out { WaysOut }

pub view Verdict() {
  <section id="verdict" class="verdict-{job.status.name}" aria-label="Next step" tabindex="-1">
    match job.status {
      :draft => <Draft/>
      :ready => <p>
        <strong>"It fits, with space for you to stand."</strong>"The sheet below is ready to tape."
      </p>
      :conflict => <Conflict/>
    }
  </section>
}

view Draft() {
  open_parts = Part.all.filter(part => job.plan.choices.get(part) is none)
  suggestions = open_parts.map(part => wording.name(option_in(job.setup, part), job.shown_in))

  <p>
    <strong>"{open_parts.size.with_noun("choice", "choices")} still to make."</strong>
    <Prose text="For now, the plan shows {wording.listed(suggestions)}."/>
  </p>
  <button class="primary" on.click={job.accept_suggestions()}>"Use what's suggested"</button>
}

view Conflict() {
  live diagnosis = Diagnosis.of(job.plan, kept: Choices {})
  live complaints = wording.complaints(@diagnosis.objections, job.shown_in)

  <p>
    <strong class="danger"><Prose text={@complaints}/></strong>
    if @diagnosis.is_hopeless {
      {wording.hopeless}
    } else if @diagnosis.offers.is_empty() {
      "Your choices are as you left them. Nothing fits this room against either wall."
    } else {
      "Your choices are as you left them. Any one of these would make it fit:"
    }
  </p>
  <WaysOut diagnosis={@diagnosis} on.open_kit={kit_form.open()}/>
}
