import icons { Icon }
import ../job
import ../rules/choices { Option, Part, option_in }
import ../rules/search
import ../wording
import ./why_not

pub view OptionGroup(part: Part) {
  <section id="options-{part.name}" aria-labelledby="heading-{part.name}">
    <header>
      <h2 id="heading-{part.name}">{part.label}</h2>
      if job.plan.choices.get(part) is not none {
        <button
          class="ghost small"
          aria-label="Leave open: {part.label}"
          on.click={job.reopen(part)}
        >
          "Leave open"
        </button>
      }
    </header>
    <div class="options">
      for option in part.options(job.plan.choices, job.plan.kit) key wording.name(option, :metric) {
        <OptionTile option={option}/>
      }
    </div>
  </section>
}

view OptionTile(option: Option) {
  live objections = search.objections(option, job.plan.choices, job.plan.room, job.plan.kit)
  live is_available = @objections.is_empty()
  live chosen = job.plan.choices.get(option.part())
  live is_chosen = @chosen == option
  live is_suggested =
    @chosen is none and @is_available and option_in(job.setup, option.part()) == option
  live hint = wording.hint(option, job.plan.kit.camera)
  live name = wording.name(option, job.shown_in)

  <button
    class="plain option"
    class.unavailable={not @is_available}
    class.suggested={@is_suggested}
    aria-label={@name}
    aria-description={
      if @is_available {
        @hint
      } else {
        "Unavailable. {wording.complaints(@objections, job.shown_in)}"
      }
    }
    aria-pressed={@is_chosen}
    aria-haspopup={if not @is_available { "dialog" }}
    on.click={if @is_available { job.choose(option) } else { why_not.explain(option) }}
  >
    <strong>
      {@name}
      if @is_chosen {
        <Icon name={if @is_available { icons.check } else { icons.triangle_alert }}/>
      }
    </strong>
    if @is_available { <span>{@hint}</span> }
    if @is_suggested { <em>"Suggested"</em> }
    for reason in wording.reasons(@objections, job.shown_in) {
      <span class="complaint">{reason}</span>
    }
  </button>
}
