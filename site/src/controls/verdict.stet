// Between the plan and the sheet, this says how things stand and what to do next.
import ../job
import ../prose { Prose }
import ../rules/advice { advice }
import ../rules/choices { Choices, Part, option_in }
import ../rules/offers { offers }
import ../rules/search
import ../wording
import ./kit_form
import ./ways_out { Offers, OpenKit }

pub view Verdict() {
  <section id="verdict" class="verdict-{job.status.name}" aria-label="Next step" tabindex="-1">
    match job.status {
      :draft => <Draft/>
      :ready => <p>
        <strong>"It fits, with space for you to stand."</strong>"The sheet below is ready to tape."
      </p>
      :conflict => <Conflict/>
    }
  </section>
}

view Draft() {
  open_parts = Part.all.filter(part => job.plan.choices.get(part) is none)
  suggestions = open_parts.map(part => wording.name(option_in(job.setup, part), job.shown_in))

  <p>
    <strong>"{open_parts.size.with_noun("choice", "choices")} still to make."</strong>
    <Prose text="For now, the plan shows {wording.listed(suggestions)}."/>
  </p>
  <button class="primary" on.click={job.accept_suggestions()}>"Use what's suggested"</button>
}

view Conflict() {
  live conflicts = search.conflicts(job.plan.choices, job.plan.room, job.plan.kit)
  live is_hopeless = search.is_hopeless(job.plan.kit, kept: Choices {})
  live ways = offers(job.plan, kept: Choices {})
  live advised = advice(job.plan, kept: Choices {})

  <p>
    <strong class="danger"><Prose text={wording.complaints(@conflicts, job.shown_in)}/></strong>
    if @is_hopeless {
      {wording.hopeless}
    } else if @ways.is_empty() {
      "Your choices are as you left them. Nothing fits this room against either wall."
    } else {
      "Your choices are as you left them. Any one of these would make it fit:"
    }
  </p>
  if @is_hopeless {
    <OpenKit on.press={kit_form.open()}/>
  } else {
    <Offers stuck={job.plan} ways={@ways} advice={@advised} on.accept={job.take_offer(value)}/>
  }
}
