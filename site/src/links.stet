// A link carries the whole job, so that a sheet made at home can be opened on a phone in the room.
// It's in the fragment, which a browser doesn't send to the host.
import browser
import codec
import json
import router
import widgets/dialog
import widgets/toasts
import ./job
import ./rules/kit { sample_kit }
import ./rules/saved_job { Job }
import ./warnings

const prefix = "job="

fn encode(shared: Job) -> Text { codec.base64_url(json.encode(shared)) }

fn decode(text: Str) -> Job? {
  bytes = try codec.from_base64_exact(text, codec.base64_url_safe)
  json.try_decode<Job>(try bytes.utf8())
}

pub action copy_link() {
  skip if running

  address = "{window.origin}{router.url}"
  if await Clipboard.write("{address.cut('#').0}#{prefix}{encode(job.whole_job)}") {
    toasts.show("Link copied. It opens this sheet as it is now.", kind: :success)
  } else {
    warnings.show("This browser wouldn't copy the link.")
  }
}

task open_link {
  restart on router.fragment()

  fragment = router.fragment()
  text = fragment.strip_prefix(prefix) else return
  if decode(text) is some(linked) {
    job.open_if_blank(linked)
    if job.whole_job != linked and await agrees_to_replace(linked) { job.open(linked) }
  } else {
    warnings.show("That link is damaged, so nothing was changed.")
  }

  // A reload shouldn't open the link again, over whatever she has done since.
  router.replace("#")
}

fn agrees_to_replace(linked: Job) -> Bool {
  // A link that's pasted into an open tab is announced as Back is, which would decline the
  // question.
  _ = await Window.next_frame()
  var detail = "It replaces the whole sheet that's saved in this browser, including the job's name."
  if job.plan.kit != sample_kit and job.plan.kit != linked.plan.kit {
    detail.add(" Your kit would be replaced too.")
  }

  await dialog.confirm(
    "Open the linked sheet?",
    detail: detail,
    accept: "Open it",
    decline: "Keep mine",
  )
}
