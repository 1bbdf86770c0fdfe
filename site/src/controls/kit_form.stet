// My kit, which stays folded away until she opens it.
import icons { Icon }
import ../job
import ../prose { Prose }
import ../rules/kit { Kit, KitChange }
import ../rules/length_entry { LengthMistake, read_roll }
import ../rules/lens_entry { LensMistake, read_lens }
import ../rules/setup { Camera }
import ../rules/units { Units }
import ../wording

var is_open = false

// A dialog that's closing has to go before the focus can leave it.
pub action open() {
  restart if running

  @is_open = true
  await next_draw()
  Window.focus("kit-toggle")
  Window.scroll_to("kit")
}

pub view KitForm() {
  live hers = job.plan.kit

  <section id="kit" aria-labelledby="kit-heading">
    <header>
      <h2 id="kit-heading">
        <button
          id="kit-toggle"
          class="plain toggle"
          aria-expanded={@is_open}
          on.click={@is_open = not @is_open}
        >
          "My kit"<Icon name={if @is_open { icons.chevron_up } else { icons.chevron_down }}/>
        </button>
      </h2>
      <small class="muted">
        "{@hers.camera.label}, {@hers.lenses.size.with_noun("lens", "lenses")}, "
        {@hers.rolls.size.with_noun("roll", "rolls")}
      </small>
    </header>
    if @is_open {
      <div class="shelves"><Cameras/><Lenses/><Rolls/></div>
    }
  </section>
}

view Cameras() {
  <fieldset class="cameras">
    <legend>"Camera"</legend>
    for camera in Camera.all {
      <button
        aria-pressed={job.plan.kit.camera == camera}
        on.click={_ = job.edit_kit(:pick(camera))}
      >
        {camera.label}
      </button>
    }
  </fieldset>
}

data Item { key id: Text, name: Text, removal: KitChange }

view Lenses() {
  live items = job.plan.kit.lenses.map(lens => {
    name = wording.lens_name(lens)
    Item { id: name, name, removal: :remove_lens(lens) }
  })

  <Shelf kind={:lens} items={@items} example="85 or 70-200"/>
}

view Rolls() {
  live items = job.plan.kit.backdrops().map(roll => Item {
    id: "{roll.width}",
    name: "{job.shown_in.length(roll.width)} roll",
    removal: :remove_roll(roll),
  })

  <Shelf kind={:roll} items={@items} example={wording.roll_example}/>
}

table Kind | legend: Str {
  lens     | "Lenses"
  roll     | "Rolls"
}

fn addition(kind: Kind, typed: Str, units: Units) -> KitChange {
  match kind {
    :lens => :add_lens(read_lens(typed))
    :roll => :add_roll(read_roll(typed, units))
  }
}

view Shelf(kind: Kind, items: [Item], example: Str) {
  var draft = ""
  var mistake: Text? = none
  var last_tried_on: Kit? = none

  // Another tab's kit can arrive along with the refusal that it caused, which has to stay.
  task forget_mistake {
    restart on job.plan.kit

    if @last_tried_on.take() != job.plan.kit { @mistake = none }
  }

  fn make(change: KitChange) {
    @mistake = job.edit_kit(change).map(refusal => wording.refusal(refusal, job.shown_in))
    @last_tried_on = job.plan.kit
  }

  fn add() {
    change = addition(kind, @draft, job.shown_in) catch failure {
      @mistake = match failure {
        LensMistake(it) => wording.lens_mistake(it)
        LengthMistake(it) => wording.roll_mistake(it, job.shown_in)
      }

      return
    }

    make(change)
    if @mistake is none { @draft = "" }
  }

  <fieldset id="kit-{kind.name}">
    <legend>{kind.legend}</legend>
    <ul tabindex="-1">
      for item in items {
        <li>
          {item.name}
          <button
            class="ghost icon small"
            aria-label="Remove {item.name}"
            on.click={make(item.removal)}
          >
            <Icon name={icons.x}/>
          </button>
        </li>
      }
    </ul>
    <form on.submit={add()}>
      <input
        autocomplete="off"
        aria-label="New {kind.name}"
        aria-describedby="mistake-{kind.name}"
        placeholder={example}
        value={edit @draft}
      />
      <button>"Add {kind.name}"</button>
    </form>
    <small id="mistake-{kind.name}" class="danger mistake" role="alert">
      <Prose text={@mistake else ""}/>
    </small>
  </fieldset>
}
